// shatter SCENE [-o FILE] [--seed N] [--at SECONDS]
// shatter SCENE --frames DIR [--fps N] [--seed N]
//
// Only this module reads or writes anything. The rest turns a scene into the text of an SVG.
import cli
import io
import system
import ./fitting
import ./geometry
import ./grid
import ./scene
import ./sequence
import ./shards
import ./svg
import ./timing { FrameRate, Timing }

const usual_frame_rate = 25

// What's drawn is the shards that this scene's plates broke into, flown as they were planned.
claim before svg.draw(given, film, debris, planned, _) {
  any shards.break_plates(broken) returned pieces {
    identical(broken, given) and identical(pieces, debris)
  }
    and any sequence.plan(staged, directed, flown, _) returned flights {
      identical(staged, given)
        and identical(directed, film)
        and identical(flown, debris)
        and identical(flights, planned)
    }
}

// Breaks patterned plates and flies the shards into a mosaic, as an animated SVG.
data Options {
  scene: cli.FileOrDash,  // the plates and the outline, as JSON
  out: cli.File?,         // save the SVG here instead of printing it
  seed: Int?,             // break the plates another way
  at: Seconds?,           // draw a still of this moment
  frames: cli.File?,      // save a still for each frame in this folder
  fps: FrameRate?,        // frames per second, 25 by default
}
  where fps is none or frames is not none, "--fps needs --frames",
    frames is none or at is none, "--frames can't be used with --at",
    frames is none or out is none, "--frames can't be used with -o"

type Seconds = F64 where 0.0 <= it < F64.infinity(), "must be a finite number, 0 or more"

Options is cli.Cli {
  scene as "SCENE", out as "-o --out FILE", at as "--at SECONDS", frames as "--frames DIR"
}

data Failure { exit_code: u8, message: Text }

fn read_scene(options: Options) -> List<u8> {
  // Standard input has no file if it's a pipe or a terminal.
  if options.scene.path() is some(path) {
    refuse_to_overwrite(io.stat(path), options.out)
  } else if io.open_stdin() is some(file) {
    refuse_to_overwrite(file.stat(), options.out)
    return file.read_all()
  }

  io.reader_or_stdin(options.scene.path()).read_all()
}

fn refuse_to_overwrite(input: io.Stat?, out: cli.File?) {
  if input is some(source) and out is some(file) and io.stat(file.path()) is some(target) {
    if source.is_same_file(target) {
      fail Failure { exit_code: 2, message: "--out would overwrite the scene" }
    }
  }
}

fn run(options: Options) {
  contents = read_scene(options) catch io.Error(e) { fail Failure { exit_code: 2, message: "{e}" } }
  script = scene.read(contents) catch e { fail Failure { exit_code: 1, message: e.message } }
  var given = script.scene
  if options.seed is some(seed) { given.seed = seed }

  debris = shards.break_plates(given)
  laid = fitting.fit(given, debris.shards) catch grid.OutlineTooLarge(_) {
    fail Failure { exit_code: 1, message: "the outline is too large for shards this small" }
  }

  planned = sequence.plan(given, script.film, debris, laid.mosaic)
  frame_count = write_pictures(options, planned.timing, still_at => {
    svg.draw(given, script.film, debris, planned, still_at)
  })

  placed = laid.mosaic.tiles.size
  left_over = debris.shards.size - placed
  io.print_error("{debris.shards.size} shards: {placed} in the mosaic, {left_over} on the pile")
  if laid.bare_at is some(progress) {
    io.print_error(
      "The shards that fit ran out {how_far(progress)}. Add plates, or lower shard_size."
    )
  }

  if laid.ran_out_at is some(progress) {
    io.print_error("The shards ran out {how_far(progress)}. Add plates to finish it.")
  }

  if frame_count is some(count) { io.print_error("{count} frames") }
}

// Returns how many frames were saved, if they were asked for.
fn write_pictures(options: Options, times: Timing, draw: fn(F64?) -> Text) -> Int? {
  if options.frames is some(folder) {
    per_second: FrameRate = options.fps else usual_frame_rate
    count = times.frame_count(per_second)
    save_frames(folder, count, frame => {
      draw(timing.from_seconds(F64(frame) / F64(per_second)))
    }) catch io.Error(e) {
      fail Failure { exit_code: 3, message: "couldn't write the frames: {e}" }
    }

    return count
  }

  picture = draw(options.at.map(seconds => timing.from_seconds(seconds)))
  io.save_or_print(options.out?.path(), add => add(picture)) catch e {
    fail Failure { exit_code: 3, message: "couldn't write the SVG: {e}" }
  }

  none
}

fn save_frames(folder: cli.File, count: Int, draw: fn(Int) -> Text) {
  path = folder.path()
  io.make_folders(path)

  // Without the lock, two runs at once could both find the folder empty.
  _lock = io.lock("{path}/")
  if not io.list_names(path).is_empty() {
    fail Failure { exit_code: 3, message: "\"{folder.text()}\" is not empty" }
  }

  for frame in 0..count {
    io.save("{path}/{frame.zero_pad(5)}.svg", draw(frame), durable: false)
  }
}

fn how_far(progress: F64) -> Text {
  "{geometry.whole((progress * 100.0).floor())}% of the way to the tail"
}

fn main() -> u8 {
  options = cli.read<Options>("shatter") catch e { return cli.report(e) }
  run(options) catch e {
    return io.report(e.exit_code, "shatter: {system.unquoted_line(e.message)}")
  }

  0
}
