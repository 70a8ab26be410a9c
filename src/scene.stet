// Reads the file that describes a sequence, and checks it. Its lengths are in millimetres.
import json { Json }
import ./body { Body }
import ./decoration { Coat, Color, Decoration }
import ./film { Colors, Film, Frame, Milliseconds, Phases, Pixels }
import ./geometry { Point, units_per_mm, vec }
import ./path_data
import ./pattern { Pattern }
import ./title

// The most that (diameter / shard_size)² may add up to over a scene's plates.
const max_shards = 50_000

data SceneFile {
  plates: List<PlateFile>,
  outline: Text,
  head: Place?,
  patterns: Map<Text, Pattern> = Map(),
  grout: Grout = 2.0,
  shard_size: ShardSize = 25.0,
  stripes: Stripes = 2,
  seed: Int = 1,
  film: FilmFile = FilmFile {},
}

data PlateFile { pattern: Text, diameter: Diameter, impacts: List<Place> }

data FilmFile {
  seconds: SecondsFile? = none,
  frame: (Pixels, Pixels)? = none,
  colors: Colors = Colors {},
  title: TitleFile? = none,
  close_up: Seconds? = none,
}

data TitleFile { path: Text, color: Color }

data SecondsFile { breaking: Seconds, scatter: Seconds, settle: Seconds, hold: Seconds }

SceneFile is Json
SecondsFile is Json { breaking as "break" }

type Seconds = F64 where 0.5 <= it <= 60.0, "must be 0.5 to 60"

// The low ends keep everything well above the geometry's unit, and the high ends far from overflow.
type Grout = F64 where 0.1 <= it <= 100.0, "must be 0.1 to 100"
type ShardSize = F64 where 2.0 <= it <= 10_000.0, "must be 2 to 10000"
type Diameter = F64 where 10.0 <= it <= 10_000.0, "must be 10 to 10000"
type Stripes = Int where it >= 1
type Coordinate = F64 where -100_000.0 <= it <= 100_000.0, "must be -100000 to 100000"
type Place = (Coordinate, Coordinate)

// From here on, lengths are in the geometry's units.
pub data Scene {
  plates: List<Plate>,
  body: Body,
  head: Point,
  grout: Size,
  shard_size: F64,
  stripes: Int,
  seed: Int,
}

// A plate is centered on its own origin.
pub data Plate { radius: F64, decoration: Decoration, impacts: List<Point> }

// What happens, and how it's shown.
pub data Script { scene: Scene, film: Film }

pub data BadScene { message: Text }

pub fn read(contents: [u8]) -> Script {
  file = json.decode_strict<SceneFile>(contents) catch e { fail BadScene { message: "{e}" } }
  if file.plates.is_empty() { refuse("plates", "needs at least one plate") }

  var patterns = pattern.built_in()
  for name, own in file.patterns { patterns[name] = own }

  var plates = List<Plate>()
  for index, plate in file.plates { plates.push(read_plate(plate, "plates[{index}]", patterns)) }

  outline = path_data.parse_with_lines(file.outline) catch e { refuse("outline", "{e}") }
  if outline.all(corners => geometry.is_flat(corners)) { refuse("outline", "encloses nothing") }
  if has_too_many_shards(file) {
    refuse("plates", "would make too many shards. Use a larger shard_size, or fewer plates")
  }

  blur = path_data.blur(file.outline)
  scene = Scene {
    plates,
    body: Body(outline, blur),
    head: file.head.map(place => to_point(place)) else outline[0][0],
    grout: geometry.whole(file.grout * units_per_mm),
    shard_size: file.shard_size * units_per_mm,
    stripes: file.stripes,
    seed: file.seed,
  }

  Script { film: read_film(file.film, scene.body, blur), scene }
}

fn read_film(file: FilmFile, body: Body, outline_blur: F64) -> Film {
  phases = file.seconds.map(seconds => {
    Phases {
      breaking: to_milliseconds(seconds.breaking),
      scatter: to_milliseconds(seconds.scatter),
      settle: to_milliseconds(seconds.settle),
      hold: to_milliseconds(seconds.hold),
    }
  })

  frame = file.frame.map(((width, height)) => Frame { width, height })
  lettering = file.title.map(given => read_title(given, body, outline_blur))
  close_up = file.close_up.map(seconds => to_milliseconds(seconds))
  Film { phases, frame, colors: file.colors, title: lettering, close_up }
}

fn read_title(file: TitleFile, body: Body, outline_blur: F64) -> Coat {
  loops = path_data.parse(file.path) catch e { refuse("film.title.path", "{e}") }
  if title.fault(loops, body, max(outline_blur, path_data.blur(file.path))) is some(fault) {
    refuse("film.title.path", fault.reason)
  }

  Coat { color: file.color, loops }
}

// By way of nanoseconds, since in floats 0.5005 * 1000 is under 500.5.
fn to_milliseconds(seconds: Seconds) -> Milliseconds {
  (geometry.whole(seconds * 1e9) + 500_000) / 1_000_000
}

fn has_too_many_shards(file: SceneFile) -> Bool {
  file.plates.sum(plate => exact_square(plate.diameter))
    > max_shards * exact_square(file.shard_size)
}

// In whole picometres, since in floats 230 / 2.3 is over 100, and a scene may be just at the limit.
fn exact_square(millimetres: F64) -> i128 {
  length = i128(geometry.whole(millimetres * 1e9))
  length * length
}

fn read_plate(plate: PlateFile, field: Str, patterns: Map<Text, Pattern>) -> Plate {
  if plate.impacts.is_empty() { refuse("{field}.impacts", "needs at least one impact") }
  for index, (x, y) in plate.impacts {
    if x.hypot(y) > plate.diameter / 2.0 { refuse("{field}.impacts[{index}]", "misses the plate") }
  }

  chosen = patterns.get(plate.pattern) else {
    refuse("{field}.pattern", "must be one of {patterns.keys().join(", ")}")
  }

  radius = plate.diameter / 2.0 * units_per_mm
  decoration = chosen.paint(radius) catch e {
    refuse("patterns.{plate.pattern}.layers[{e.index}]", e.reason)
  }

  Plate { radius, decoration, impacts: plate.impacts.map(place => to_point(place)) }
}

fn to_point(place: Place) -> Point { Point.near(vec(place.0, place.1) * units_per_mm) }

fn refuse(field: Str, reason: Str) -> never { fail BadScene { message: "\"{field}\": {reason}" } }
