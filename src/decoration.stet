// What's painted on a plate, and how it's cut along a shard's edge.
import ./geometry { Bounds, Edge, Point, turn, winding }

const hex_digits = ascii_set("0123456789abcdefABCDEF")

pub type Color = Text where is_color(it), "must be a color such as #1d4e9e"

pub fn is_color(text: Str) -> Bool {
  (text.size == 4 or text.size == 7)
    and text.starts_with("#")
    and text.skip(1, hex_digits) == text.size
}

// Paint covers each point that its loops wind around, as with SVG's nonzero fill rule.
pub data Coat { color: Color, loops: List<List<Point>> }

// The glaze covers everything, and the coats go over it in order.
pub data Decoration { glaze: Color, coats: List<Coat> }

// The part of the decoration that's on a shard, which has to be solid.
pub fn Decoration.cut(self, shard: [Point]) -> Decoration {
  bounds = Bounds.around(shard)
  inner = geometry.inner_point(shard)
  coats = @coats.map(coat => {
    Coat { color: coat.color, loops: cut_loops(coat.loops, shard, bounds, inner) }
  })

  Decoration { glaze: @glaze, coats: coats.filter(coat => not coat.loops.is_empty()) }
}

// Returns loops that wind around each point in the shard as often as these do, and around no other.
//
// Each stretch of a loop that's outside the shard is replaced by a walk along the shard's edge. The
// stretch and the walk both stay out of the shard, so that changes the winding by the same amount
// all over it. One inner point shows how much, and copies of the shard's own loop make it up.
fn cut_loops(
  loops: [List<Point>],
  shard: [Point],
  bounds: Bounds,
  inner: Point,
) -> List<List<Point>> {
  var pieces = List<List<Point>>(), lost_turns = 0
  for corners in loops {
    if not Bounds.around(corners).meets(bounds) { continue }
    Traced { whole, kept } = trace_loop(corners, shard, bounds)
    lost_turns += winding(whole, inner) - winding(kept, inner)
    if kept.size >= 3 { pieces.push(kept) }
  }

  for _ in 0..lost_turns.abs() {
    pieces.push(if lost_turns > 0 { copy shard } else { shard.reversed() })
  }

  pieces
}

// `whole` is the loop with its rounded crossings added, so that inside the shard it's the same line
// as `kept`, however near that passes to the inner point.
data Traced { whole: List<Point>, kept: List<Point> }

fn trace_loop(corners: [Point], shard: [Point], bounds: Bounds) -> Traced {
  var whole = List<Point>(), kept = List<Point>()
  var is_inside = winding(shard, corners[0]) != 0
  var first_entry: Size? = none, last_exit: Size? = none
  for edge in geometry.edges(corners) {
    whole.push(edge.from)
    if is_inside { kept.push(edge.from) }
    if not edge.bounds().meets(bounds) { continue }

    for Crossing { side, fraction } in crossings(edge, shard) {
      if is_inside {
        last_exit = side
      } else if last_exit is some(exit) {
        kept.append(walk(shard, exit, side))
      } else {
        first_entry = side
      }

      place = Point.near(edge.from.vec().mix(edge.to.vec(), fraction))
      whole.push(place)
      kept.push(place)
      is_inside = not is_inside
    }
  }

  if last_exit is some(exit) and first_entry is some(entry) {
    kept.append(walk(shard, exit, entry))
  }

  Traced { whole, kept }
}

data Crossing { side: Size, fraction: F64 }

// The sides of the shard that an edge crosses, in order along the edge. Ties are broken as
// `winding` breaks them, by nudging the edge, so it never just grazes a side.
fn crossings(edge: Edge, shard: [Point]) -> List<Crossing> {
  var found = List<Crossing>()
  for at in 0..shard.size {
    side = geometry.edge_at(shard, at)
    if hand(side, edge.from, 1) != hand(side, edge.to, 1)
        and hand(edge, side.from, -1) != hand(edge, side.to, -1) {
      found.push(Crossing { side: at, fraction: edge.fraction_to(side) })
    }
  }

  found.sorted_by(crossing => crossing.fraction)
}

// Which side of a line a point is on, as 1 or -1, after the point is nudged a hair to the right
// and a finer hair down, or with a `nudge` of -1 the other way.
fn hand(line: Edge, point: Point, nudge: Int) -> Int {
  exact = turn(line.from, line.to, point).sign()
  if exact != 0 { return exact }
  along = line.to.minus(line.from)
  nudge * if along.y != 0 { -along.y.sign() } else { along.x.sign() }
}

// The corners on the shorter way around the shard from one of its sides to another.
fn walk(shard: [Point], from: Size, to: Size) -> List<Point> {
  forward = (to - from).floor_mod(shard.size)
  if 2 * forward <= shard.size {
    List.filled_by(forward, step => shard[(from + 1 + step) % shard.size])
  } else {
    List.filled_by(shard.size - forward, step => shard[(from - step).floor_mod(shard.size)])
  }
}
