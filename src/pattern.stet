// Plate patterns as a designer writes them. They're drawn on a plate of radius 100 that's centered
// on the origin, and scaled to fit the real one.
import json { Json }
import ./decoration { Coat, Color, Decoration }
import ./geometry { Point, direction, units_per_mm, vec }
import ./path_data

pub data Pattern { glaze: Color, layers: List<Layer> = [] }

// A shape in one color, turned clockwise by `turn` degrees and repeated evenly around the plate.
pub data Layer {
  color: Color,
  band: (Radius, Radius)?,  // inner and outer radius
  dot: (Radius, Radius)?,   // distance above the center, and radius
  path: Text?,
  repeat: Repeat = 1,
  turn: Degrees = 0.0,
}

pub type Repeat = Int where 1 <= it <= 360
pub type Degrees = F64 where -360.0 <= it <= 360.0, "must be -360 to 360"
pub type Radius = F64 where 0.0 <= it <= 200.0, "must be 0 to 200"

pub Pattern is Json

pub data BadLayer { index: Size, reason: Text }

const built_in_json: Str = embed "patterns.json"

pub fn built_in() -> Map<Text, Pattern> {
  json.decode_strict<Map<Text, Pattern>>(built_in_json) catch e { panic("patterns.json: {e}") }
}

// Paints the pattern on a plate whose radius is this many units. Each copy of a shape is a coat of
// its own, since loops that run opposite ways in one coat cancel where they overlap.
pub fn Pattern.paint(self, plate_radius: F64) -> Decoration {
  scale = plate_radius / (100.0 * units_per_mm)
  var coats = List<Coat>()
  for index, layer in @layers {
    motif = layer.motif(index)
    for copy_number in 0..layer.repeat {
      degrees = layer.turn + 360.0 * F64(copy_number) / F64(layer.repeat)
      placing = direction(degrees.to_radians()) * scale
      loops = motif.map(corners => corners.map(corner => Point.near(corner.vec().rotate(placing))))
      coats.push(Coat { color: layer.color, loops })
    }
  }

  Decoration { glaze: @glaze, coats }
}

fn Layer.motif(self, index: Size) -> List<List<Point>> {
  match (@band, @dot, @path) {
    (some((inner, outer)), none, none) => {
      if inner >= outer {
        fail BadLayer { index, reason: "a band's inner radius comes first" }
      }

      [disc(0.0, outer), disc(0.0, inner).reversed()]
    }
    (none, some((distance, radius)), none) => [disc(distance, radius)]
    (none, none, some(text)) => path_data.parse(text) catch e {
      fail BadLayer { index, reason: "{e}" }
    }
    else => fail BadLayer { index, reason: "a layer needs just one of band, dot and path" }
  }
}

fn disc(distance: F64, radius: F64) -> List<Point> {
  // This many corners keep within 0.04 of the true circle.
  corner_count = 3 + geometry.whole(11.0 * radius.sqrt())
  geometry.circle(vec(0.0, -distance * units_per_mm), radius * units_per_mm, corner_count)
}
