// These tests run the real main on a simulated machine.
import server/scenarios { CommandResult, read_file, run_command }
import ./shapes

const small_scene: Str = `
  {
    "plates": [{"pattern": "delft", "diameter": 70, "impacts": [[5, 5]]}],
    "outline": "M0 0 H90 V35 H0"
  }
  `

const bar: Str = "M0 0H150V40H0Z"

// A scene of one delft plate.
fn delft(outline: Str, diameter: Int = 100, impacts: Str = "[10, 5]", film: Str = `{}`) -> Text {
  """
    \{
      "plates": [\{"pattern": "delft", "diameter": {diameter}, "impacts": [{impacts}]}],
      "outline": "{outline.replace("\n", " ")}", "film": {film}
    }
    """
}

fn with_tool(scene: fn()) {
  scenarios.run(main, autostart: false, files: [("scene.json", small_scene)], scene)
}

fn saved(name: Str) -> Text { read_file(name) else panic("it was saved") }

// The number that follows the first of these words.
fn number_after(picture: Str, words: Str) -> F64 {
  rest = picture.cut_text(words).1 else panic("the words are there")
  rest[..rest.bytes.skip(0, ascii_set("-.0123456789"))].to_float() else panic("it's a number")
}

// ---- The command, and what it refuses

test "the same scene gives the same SVG, printed or saved, until the seed changes" with scenarios {
  with_tool(() => {
    printed = run_command("scene.json")
    expect printed.exit_code == 0
    expect printed.stdout.starts_with("<svg ") and printed.stdout.ends_with("</svg>\n")
    expect run_command("- -o out.svg", input: small_scene).stdout == ""
    expect read_file("out.svg") == printed.stdout
    expect run_command("scene.json --seed 2").stdout != printed.stdout
  })
}

test "--seed does just what the scene's own seed does" with scenarios {
  with_tool(() => {
    expect run_command("- --seed 7 -o out.svg", input: delft(bar))
      == CommandResult { stderr: "29 shards: 12 in the mosaic, 17 on the pile\n" }
    seeded = delft(bar).replace(`"outline"`, `"seed": 7, "outline"`)
    expect saved("out.svg") == run_command("-", input: seeded).stdout
  })
}

test "each kind of failure has its message and exit code" with scenarios {
  with_tool(() => {
    expect run_command("- -o out.svg", input: small_scene.replace("[5, 5]", "[50, 5]"))
      == CommandResult {
        exit_code: 1,
        stderr: "shatter: \"plates[0].impacts[0]\": misses the plate\n",
      }

    expect read_file("out.svg") is none
    expect run_command("-", input: small_scene.replace("H90 V35", "H99999 V99999"))
      == CommandResult {
        exit_code: 1,
        stderr: "shatter: the outline is too large for shards this small\n",
      }

    expect run_command("x")
      == CommandResult { exit_code: 2, stderr: "shatter: \"x\": no such file or folder\n" }
    expect run_command("scene.json -o ./scene.json")
      == CommandResult { exit_code: 2, stderr: "shatter: --out would overwrite the scene\n" }
    expect read_file("scene.json") == small_scene
    expect run_command("scene.json -o nowhere/out.svg").exit_code == 3
    expect run_command("--help").stdout.contains("usage")
  })
}

test "a later impact that misses, or a huge outline, is refused before anything is saved"
    with scenarios {
  (scene, reason) = each(
    (delft(bar, impacts: "[30, -40], [30, -41]"), `"plates[0].impacts[1]": misses the plate`),
    (delft("M0 0H99999V99999H0Z"), "the outline is too large for shards this small"),
  )
  with_tool(() => {
    expect run_command("- -o out.svg", input: scene)
      == CommandResult { exit_code: 1, stderr: "shatter: {reason}\n" }
    expect read_file("out.svg") is none
  })
}

test "a scene with too many shards is refused, and nothing is printed or saved" with scenarios {
  plate = `{"pattern": "jade", "diameter": 320, "impacts": [[0, 0]]}`
  plates = each(plate.replace("320", "10000"), "{plate}, {plate.replace("jade", "imari")}")
  scene = `{"outline": "M0 0H900V200H0Z", "shard_size": 2, "plates": [` + plates + "]}"
  with_tool(() => {
    expect run_command(each("-", "- -o out.svg"), input: scene) == CommandResult {
      exit_code: 1,
      stderr: "shatter: \"plates\": would make too many shards. "
        + "Use a larger shard_size, or fewer plates\n",
    }

    expect read_file("out.svg") is none
  })
}

// ---- The summary and its warnings

test "the summary counts the shards that are drawn, and says if they ran out" with scenarios {
  with_tool(() => {
    unplaced = run_command("-", input: small_scene.replace("V35", "V2"))
    count = unplaced.stdout.count(`class="shard"`)
    expect unplaced.stderr == "{count} shards: 0 in the mosaic, {count} on the pile\n"

    too_few = run_command("-", input: small_scene.replace("H90", "H400"))
    expect too_few.exit_code == 0 and too_few.stdout.count(`class="shard"`) == count
    expect too_few.stderr.starts_with(
      "{count} shards: {count} in the mosaic, 0 on the pile\nThe shards ran out "
    )
  })
}

test "a bare tail is reported, even if a shard that's too wide for it is left over" with scenarios {
  with_tool(() => {
    narrow = run_command("-", input: small_scene.replace("H90 V35", "H600 V22"))
    expect narrow.exit_code == 0 and not narrow.stderr.contains(" 0 on the pile")
    expect narrow.stderr.contains("% of the way to the tail")
  })
}

test "a bare limb is reported, though a wide stretch beside it is being filled" with scenarios {
  with_tool(() => {
    limbed = run_command("- -o out.svg", input: delft("M0 0H500V100H40V120H450V132H0Z", 300))
    expect limbed.exit_code == 0 and limbed.stderr.contains("The shards that fit ran out")
  })
}

// ---- Where shards are laid

// The summary, and where the mosaic's shards land in turn, in millimetres.
data Laying { summary: Text, centers: List<(F64, F64)> }

fn laying(outline: Str, diameter: Int, impacts: Str = "[1, 2]") -> Laying {
  Laying(run_command("-", input: delft(outline, diameter, impacts)))
}

fn Laying.new(drawn: CommandResult) -> Laying {
  expect drawn.exit_code == 0

  placed = geometry.whole(number_after(drawn.stderr, ": "))
  groups = drawn.stdout.lines().filter(line => line.contains(`class="shard"`))
  centers = groups[..placed].map(group => {
    x = number_after(group, "(")
    (x / 100.0, number_after(group, "({x} ") / 100.0)
  })

  Laying { summary: drawn.stderr, centers }
}

test "a body that crosses itself is tiled" with scenarios {
  with_tool(() => {
    coiled = laying("M0 100H400V-100H200V300H260V-40H340V40H0Z", 280, "[10, 5]")
    expect coiled.summary.starts_with("120 shards: 77 in the mosaic, 43 on the pile")
    expect coiled.centers.any(((x, y)) => 200.0 < x < 260.0 and 40.0 < y < 100.0)  // the crossing
  })
}

test "an overlap is tiled, and a loop that's within the body so far is a hole" with scenarios {
  (outline, counts) = each(
    ("M0 0H400V400H0V2H398V398H2V0Z", "29 in the mosaic, 0 on the pile"),
    ("M0 0H400V400H0Z M2 2V402H402V2Z", "29 in the mosaic, 0 on the pile"),
    ("M2 2H398V398H2Z M0 0H400V400H0Z", "0 in the mosaic, 29 on the pile"),
    ("M0 0H400V400H0Z M2 2H402V402H2Z M4 4H398V398H4Z", "0 in the mosaic, 29 on the pile"),
  )
  with_tool(() => {
    laid = run_command("- -o out.svg", input: delft(outline))
    expect laid.exit_code == 0 and laid.stderr.contains("29 shards: {counts}")
  })
}

test "an outline that's drawn twice has no ground, and every shard is on the pile" with scenarios {
  with_tool(() => {
    drawn = run_command("-", input: delft("{bar} {bar}"))
    expect drawn.exit_code == 0 and drawn.stderr == "29 shards: 0 in the mosaic, 29 on the pile\n"
    expect drawn.stdout.contains(`id="bed" fill="#2a211b" fill-rule="evenodd" d=""`)
  })
}

test "one straight line across the body is a joint" {
  given = scene.read(delft("M0 0H300V100H0Z M150 0V100", 220, "[1, 2]")).scene
  broken = shards.break_plates(given).shards
  tiles = fitting.fit(given, broken).mosaic.tiles
  left = tiles.count(tile => tile.bounds.right <= 14_800)
  right = tiles.count(tile => tile.bounds.left >= 15_200)
  expect broken.size == 79 and left > 0 and right > 0
  expect left + right == tiles.size
}

test "a third point along a line changes nothing" with scenarios {
  (line, longer) = each(
    ("M190 20H150", "M190 20H160H150"),
    ("M70 0V40", "M70 0V9V40"),
    ("M40-20 130 70", "M40-20 70 10 130 70"),
  )
  with_tool(() => {
    expect laying("{line} {bar}", 100) == laying("{longer} {bar}", 100)
  })
}

// ---- The order of laying

// Whether each of these regions has shards, which land before the next one's. They're numbered from
// 1, and `region_of` gives 0 for anywhere else.
fn Laying.is_in_order(self, regions: Int, region_of: fn(F64, F64) -> Int) -> Bool {
  var visited = @centers.map(((x, y)) => region_of(x, y)).filter(region => region > 0)
  visited.dedup()
  visited == List.filled_by(regions, at => at + 1)
}

test "the laying starts by a head that's off the outline, in the scene's own colors"
    with scenarios {
  scene = delft("M0 0H600V60H0Z", 130, "[1, 2]").replace(
    `"outline"`,
    `
      "patterns": {"delft": {"glaze": "#123456", "layers": [{"color": "#fff", "band": [60, 80]}]}},
      "head": [700, 30], "outline"
      `,
  )
  with_tool(() => {
    drawn = run_command("-", input: scene)
    laid = Laying(drawn)
    expect laid.summary.contains("44 in the mosaic, 0 on the pile")
    expect laid.centers[0].0 > 550.0 and laid.centers.all(((x, _)) => x >= 200.0)

    fills = drawn.stdout.split_text(`<path fill="`).list()[1..].map(rest => rest.cut('"').0)
    expect Set.of(fills) == Set.of(["#123456", "#fff", "none"])
  })
}

test "a tongue that's one straight line gives the head" with scenarios {
  with_tool(() => {
    laid = laying("M650 30H600 M0 0H600V60H0Z", 130)
    expect laid.summary.contains("44 in the mosaic, 0 on the pile")
    expect laid.centers[0].0 > 550.0 and laid.centers.all(((x, _)) => x >= 200.0)
  })
}

test "the tail is last, though a coil's turns overlap along their length" with scenarios {
  with_tool(() => {
    laid = laying(shapes.double_coil, 400)
    expect laid.summary.starts_with("206 shards")
    expect laid.is_in_order(2, (x, y) => if x > 380.0 { 2 } else { Int(x < 150.0 and y > 100.0) })
  })
}

test "a hole on a fold is no shortcut" with scenarios {
  with_tool(() => {
    laid = laying("M0 0H600V120H0V60H540H0Z M50 50h20v20h-20Z", 400)
    expect laid.summary.starts_with("206 shards")
    expect laid.is_in_order(3, (x, y) => {
      if x > 540.0 { 2 } else if y < 60.0 { Int(150.0 < x < 450.0) } else { 3 * Int(x < 400.0) }
    })
  })
}

test "beyond a hole that cuts right through, the laying keeps to its own stretch" with scenarios {
  with_tool(() => {
    laid = laying("M0 0H600V125H0V65H540V60H0Z M200 0h40v60h-40Z", 400)
    expect laid.summary.starts_with("206 shards: 89 in the mosaic, 117 on the pile")
    expect laid.is_in_order(4, (x, y) => {
      if x > 540.0 { return 3 }
      if y > 65.0 { 4 * Int(x < 400.0) } else if x < 200.0 { 1 } else { 2 * Int(240.0 < x < 450.0) }
    })
  })
}

test "a hole that just fits a crossing is no shortcut" with scenarios {
  with_tool(() => {
    laid = laying(
      "M0 100H400V-100H200V300H260V-40H340V40H0Z M200 70a30 30 0 0 0 60 0a30 30 0 0 0-60 0Z",
      400,
    )
    expect laid.summary.starts_with("206 shards")
    expect laid.is_in_order(2, (x, y) => if y > 100.0 { 2 } else { Int(x > 340.0 and y < -40.0) })
  })
}

test "the eye's pupil is laid before a rattle beyond the tail" with scenarios {
  with_tool(() => {
    laid = laying("M0 0H600V120H0Z M20 20h80v80h-80Z M35 35h50v50h-50Z M605 0h100v120h-100Z", 400)
    expect laid.summary.starts_with("206 shards")
    expect laid.is_in_order(3, (x, y) => {
      if x > 605.0 { 3 } else if 35.0 < x < 85.0 and 35.0 < y < 85.0 { 2 } else { 1 }
    })
  })
}

// Numbers five segments round a U.
fn segment_of(x: F64, y: F64) -> Int {
  column = Int(x > 205.0) + Int(x > 415.0)
  if y < 70.0 { 1 + column } else { 5 - column }
}

test "separate segments are laid along their chain" with scenarios {
  with_tool(() => {
    laid = laying(
      `
        M0 0h200v60h-200Z M210 0h200v60h-200Z M420 0h60v140h-60Z
        M210 80h200v60h-200Z M0 80h200v60h-200Z
        `,
      400,
    )
    expect laid.summary.starts_with("206 shards")
    expect laid.is_in_order(5, segment_of)
  })
}

// ---- The picture and the film

test "the line around a shard is the least of 0.4 mm, the grout and a 25th of it" with scenarios {
  (shard_size, grout, hundredths) = each(
    (2.0, 0.5, 8),
    (2.1, 2.0, 8),
    (2.125, 2.0, 9),
    (9.8, 2.0, 39),
    (25.0, 2.0, 40),
    (25.0, 0.3, 30),
    (5.0, 0.1, 10),
  )
  with_tool(() => {
    drawn = run_command("-", input: """
      \{
        "plates": [\{"pattern": "delft", "diameter": 10, "impacts": [[1, 1]]}],
        "outline": "M0 0H9V9H0Z", "shard_size": {shard_size}, "grout": {grout}
      }
      """)
    expect drawn.stdout.lines()[0].contains(" stroke-width=\"{hundredths}\" ")
  })
}

const upright: Str = `
  {
    "seconds": {"break": 3, "scatter": 1, "settle": 4, "hold": 2},
    "frame": [1080, 1920],
    "colors": {"wall": "#14202b", "shelf": "#3b2f26", "grout": "#d9d2c3"},
    "title": {"path": "M55 60H95V70H80V110H70V70H55Z", "color": "#f4b728"}
  }
  `

const brief: Str = `{"seconds": {"break": 1.1, "scatter": 2.2, "settle": 0.6, "hold": 0.5}}`

const bar_summary: Str = "29 shards: 13 in the mosaic, 16 on the pile\n"

test "a film has its size and its times, and ends on its title" with scenarios {
  with_tool(() => {
    expect run_command("- -o out.svg", input: delft(bar, film: upright))
      == CommandResult { stderr: bar_summary }
    picture = saved("out.svg")
    expect picture.lines()[0].contains(` width="1080" height="1920" `)
    expect picture.contains(`to="inline" dur="3000ms"`)
    expect picture.contains(`from="0" to="1" begin="8000ms" dur="1000ms"`)
  })
}

test "a title may be in a hole, with no wall behind it" with scenarios {
  scene = delft("M0 0H400V400H0Z M100 100H300V300H100Z", film: `
    {
      "colors": {"wall": "none"},
      "title": {"path": "M150 150H250V170H210V250H190V170H150Z", "color": "#2b59a8"}
    }
    `)
  with_tool(() => {
    drawn = run_command("-", input: scene)
    expect drawn.exit_code == 0 and drawn.stderr.contains("29 in the mosaic, 0 on the pile")
    expect drawn.stdout.contains(`id="title"`) and not drawn.stdout.contains("wall")
  })
}

test "a bad film is a mistake in the scene, and nothing is written" with scenarios {
  (film, field) = each(
    (copy `{"title": {"path": "M70 -20H80V60H70Z", "color": "#2b59a8"}}`, "title"),
    (brief.replace("0.6", "0.4"), "settle"),
    (copy `{"close_up": 0.4}`, "close_up"),
    (copy `{"close_up": true}`, "close_up"),
  )
  with_tool(() => {
    refused = run_command(each("- --frames take", "- -o out.svg"), input: delft(bar, film: film))
    expect refused.exit_code == 1 and refused.stdout == "" and refused.stderr.contains(field)
    expect read_file("out.svg") is none and read_file("take/00000.svg") is none
  })
}

// ---- Stills and frames

test "a still has no animation, and may have the title partly faded in" with scenarios {
  with_tool(() => {
    expect run_command("- --at 8.5 -o still.svg", input: delft(bar, film: upright))
      == CommandResult { stderr: bar_summary }
    still = saved("still.svg")
    expect not still.contains("<animate") and not still.contains("<set")
    expect still.contains(`id="title" fill="#f4b728" opacity="0.5"`)
    expect run_command("- --at {each("9", "11", "1e308")}", input: delft(bar, film: upright)).stdout
      == still.replace(`opacity="0.5"`, `opacity="1"`)
  })
}

test "at the instant of a burst, the shards show and their plate doesn't" with scenarios {
  (time, plates, pieces) = each(("1.0009999", 1, 0), ("1.001", 0, 29))
  with_tool(() => {
    still = run_command(
      "- --at {time}",
      input: delft(bar, film: upright.replace(" 3,", " 1.001,")),
    ).stdout
    expect still.count(`class="plate"`) == plates and still.count(`class="shard"`) == pieces
  })
}

test "a time that's negative or not a finite number is a wrong option" with scenarios {
  with_tool(() => {
    wrong = run_command("scene.json --at {each("-1", "-1e-12", "nan", "inf", "1e999", "soon")}")
    expect wrong.exit_code == 2 and wrong.stdout == "" and wrong.stderr.contains("--at")
  })
}

test "each frame before the film's end is saved, and a second take is refused" with scenarios {
  scene = delft(bar, film: brief)
  with_tool(() => {
    expect run_command("- --frames take", input: scene)
      == CommandResult { stderr: bar_summary + "110 frames\n" }
    expect read_file("take/00110.svg") is none
    frames = List.filled_by(110, frame => saved("take/{frame.zero_pad(5)}.svg"))
    expect frames[50] == run_command("- --at 2", input: scene).stdout

    expect run_command("- --frames take --fps 10", input: scene)
      == CommandResult { exit_code: 3, stderr: "shatter: \"take\" is not empty\n" }
    for frame, still in frames { expect saved("take/{frame.zero_pad(5)}.svg") == still }
  })
}

test "a bad --fps, and options that don't go together, are wrong" with scenarios {
  (options, name) = each(
    ("--fps 30 -o out.svg", "--fps"),
    ("--fps 25", "--fps"),
    ("--frames take --fps 9", "--fps"),
    ("--frames take --fps 61", "--fps"),
    ("--frames take --fps 29.97", "--fps"),
    ("--frames take --at 0", "--at"),
    ("--frames take -o out.svg", "-o"),
  )
  with_tool(() => {
    wrong = run_command("scene.json {options}")
    expect wrong.exit_code == 2 and wrong.stdout == "" and wrong.stderr.lines()[0].contains(name)
    expect read_file("out.svg") is none and read_file("take/00000.svg") is none
  })
}

// ---- The close-up

// The square holds all of the plate's shards.
fn roomy(film: Str) -> Text { delft("M0 0H400V400H0Z", film: film) }

const roomy_summary: Str = """
  29 shards: 29 in the mosaic, 0 on the pile
  The shards ran out 6% of the way to the tail. Add plates to finish it.

  """

test "a close-up needs no other field, and ends on time" with scenarios {
  with_tool(() => {
    expect run_command("- -o out.svg", input: roomy(`{"close_up": 2}`))
      == CommandResult { stderr: roomy_summary }
    expect saved("out.svg").contains(`;1" keyTimes="0;1" begin="1500ms" dur="500ms"`)
  })
}

test "a still of a close-up shows the plate cracking, on 90% of the frame's width" with scenarios {
  scene = roomy(`
    {
      "close_up": 2.5,
      "seconds": {"break": 3, "scatter": 1, "settle": 4, "hold": 2},
      "frame": [1080, 1920]
    }
    `)
  with_tool(() => {
    expect run_command("- --at 1.5 -o still.svg", input: scene)
      == CommandResult { stderr: roomy_summary }
    still = saved("still.svg")
    wall_width = number_after(still.lines()[1], "width=\"")
    pixels = 10_000.0 * number_after(still, "scale(") * 1080.0 / wall_width
    expect (pixels - 972.0).abs() < 1e-6 and still.contains("<path stroke-dasharray")
  })
}

test "frames show the plate large, then shrinking, and then as they usually do" with scenarios {
  with_tool(() => {
    scene = roomy(brief.replace(`{"seconds"`, `{"close_up": 1, "seconds"`))
    expect run_command("- --frames take", input: scene)
      == CommandResult { stderr: roomy_summary + "110 frames\n" }
    scales = List.filled_by(25, frame => {
      number_after(saved("take/{frame.zero_pad(5)}.svg"), "scale(")
    })

    for frame in 1..=12 { expect scales[frame] == scales[0] }
    for frame in 13..=24 { expect 1.0 < scales[frame] < scales[frame - 1] }

    expect run_command("- --frames usual", input: roomy(brief)).exit_code == 0
    for frame in 25..110 {
      expect saved("take/{frame.zero_pad(5)}.svg") == saved("usual/{frame.zero_pad(5)}.svg")
    }
  })
}

test "in the shortest close-up, the plates shrink from the start" with scenarios {
  scene = `
    {
      "plates": [
        {"pattern": "delft", "diameter": 100, "impacts": [[10, 5]]},
        {"pattern": "imari", "diameter": 140, "impacts": [[-20, 15]]}
      ],
      "outline": "M0 0H600V400H0Z",
      "film": {"close_up": 0.5, "frame": [1080, 1080], "colors": {"wall": "none"}}
    }
    `
  with_tool(() => {
    drawn = run_command("- -o out.svg", input: scene)
    expect drawn.exit_code == 0 and drawn.stderr.contains("in the mosaic, 0 on the pile")
    expect saved("out.svg").contains(`;1" keyTimes="0;1" begin="0ms" dur="500ms"`)
  })
}
