// Works out which of an outline's loops add to the serpent's body, and which are holes in it.
import ./geometry { Point, Vec, vec, winding }
import ./ground
import ./layers { Layers }
import ./plane { Place, depth, is_in_body, place_of }
import ./trapezoids { Trapezoid }

// Areas are added up in floats. So they're equal if they differ by less than this share, of their
// own size or else of a square millimetre.
const area_noise = 1e-9
const square_mm = geometry.units_per_mm * geometry.units_per_mm

// A line is too thin to be a solid or a hole, such as a stroke that's drawn there and back. It may
// still cover a sliver, which it adds to the body if it clearly pokes out, and otherwise takes
// away.
pub type Kind = solid | hole | line(adds: Bool)

// A loop covers each place that it winds around, as with SVG's nonzero fill rule. It's known by its
// `rank`, which is its index in the body's loops.
pub data Loop { corners: List<Point>, kind: Kind, rank: Size }

// `ranks` are those of the loops that cover it.
pub data Overlap { corners: List<Point>, ranks: List<Size> }

pub type Body {
  pub readonly outline: List<List<Point>>,  // as it was written
  pub readonly loops: List<Loop>,           // the same ones, from the largest to the smallest
  written_ranks: List<Size>,                // for each loop of the outline
  pub readonly blur: Int,                   // lines that are nearer than this were drawn to touch
  pub readonly ground: List<List<Point>>,   // the body is what's inside an odd number of these
  pub readonly overlaps: List<Overlap>,     // where it's more than one layer deep, in trapezoids
}
  claim every each in @loops { @outline.has(each.corners) }
  claim every corners in @outline {
    any each in @loops { each.corners == corners }
  }
  // A loop that's wholly within the body so far takes body away.
  claim adds_only_what_pokes_out(@loops)

spec fn adds_only_what_pokes_out(loops: [Loop]) -> Bool {
  every at, each in loops { not plane.adds(each) or pokes_out(each.corners, loops[..at]) }
}

spec fn pokes_out(corners: [Point], loops: [Loop]) -> Bool {
  any place: Place { depth(corners, place) != 0 and not is_in_body(loops, place) }
}

// The outline may be `blur` units from what was drawn. A loop that pokes out of the body by less
// than that only touches its edge.
pub fn Body.new(outline: [List<Point>], blur: F64 = 1.0) -> Body {
  claim result.outline == outline

  var layers = Layers(outline)
  order = largest_first(List.filled_by(outline.size, index => layers.area_of(index)))
  loops = lay_down(outline, order, edit layers, blur)

  var written_ranks = List.filled(outline.size, Size(0))
  for rank, index in order { written_ranks[index] = rank }

  Body {
    outline: copy outline,
    loops,
    blur: geometry.whole(blur),
    ground: ground.border(outline, layers.at_least(1)),
    overlaps: layers.at_least(2).map(trapezoid => Overlap(trapezoid, written_ranks)),
    written_ranks,
  }
}

// Takes the outline's loops in this order. Each one's kind depends on the layers of those before
// it.
fn lay_down(outline: [List<Point>], order: [Size], edit layers: Layers, blur: F64) -> List<Loop> {
  claim result.size == order.size
  claim every at in 0..order.size {
    order[at] < outline.size and result[at].corners == outline[order[at]]
  }

  claim adds_only_what_pokes_out(result)

  var loops = List<Loop>()
  for rank, index in order {
    corners = outline[index]
    adds = layers.bare_under(index).any(bare => is_clearly_out(bare, corners, loops, blur))
    kind: Kind = if is_line(corners, layers.area_of(index), blur) {
      :line(adds)
    } else if adds {
      :solid
    } else {
      :hole
    }

    // The sliver that a line takes away would be a seam in the ground.
    if kind is not :line(false) { layers.lay(index, adds) }
    loops.push(Loop { corners, kind, rank })
  }

  loops
}

fn Overlap.new(trapezoid: Trapezoid, written_ranks: [Size]) -> Overlap {
  Overlap {
    corners: trapezoid.corners(),
    ranks: trapezoid.covers.map(cover => written_ranks[cover.index]),
  }
}

fn Loop.adds(self) -> Bool { @kind is :solid | :line(true) }

// Whether a loop covers no more than rounding may give a line that's drawn there and back.
fn is_line(corners: [Point], area: F64, blur: F64) -> Bool {
  area <= 0.75 * blur * geometry.perimeter(corners) / 2.0
}

pub fn Body.covers(self, point: Point) -> Bool {
  claim result == is_in_body(@loops, place_of(point))

  leave_covered(@loops, point)
}

// Whether the place would be in the body without this loop, and without the holes that follow it.
pub fn Body.others_cover(self, own: Loop, place: Vec) -> Bool {
  point = Point.near(place)
  leave_covered(@loops[..own.rank], point)
    or @loops[own.rank + 1..].any(each => each.adds() and winding(each.corners, point) != 0)
}

// The loops in the order that they were written.
pub fn Body.as_written(self) -> List<read Loop> {
  var written = List<read Loop>()
  for rank in @written_ranks { written.push(@loops[rank]) }
  written
}

// The corners of the loops of these kinds.
pub fn Body.loops_of(self, kinds: [Kind]) -> List<List<Point>> {
  @loops.filter_map(each => if kinds.has(each.kind) { copy each.corners } else { none })
}

// What `covers` holds for, in trapezoids. A Body can't keep those that it was made from, since they
// have floats, and it has to equal itself in the proofs. Nor would they do: where edges are in
// line, the loops' order changes the rounding, and so whether a title that's just `blur` away
// touches.
pub fn Body.trapezoids(self) -> List<Trapezoid> {
  var layers = Layers(@loops.map(each => copy each.corners))
  for each in @loops { layers.lay(each.rank, each.adds()) }
  layers.at_least(1)
}

// The last of the loops that covers the point decides.
fn leave_covered(loops: [Loop], point: Point) -> Bool {
  claim result == is_in_body(loops, place_of(point))

  var is_covered = false
  for each in loops {
    if winding(each.corners, point) != 0 { is_covered = each.adds() }
  }

  is_covered
}

// The indexes of these areas. Equal ones stay in order.
fn largest_first(areas: [F64]) -> List<Size> {
  claim every index in 0..areas.size { result.has(index) }

  var order = List.filled_by(areas.size, index => Size(index))
  order.sort_with((a, b) => areas[a] - areas[b] > area_noise * max(areas[b], square_mm))
  order
}

// Whether the loop covers the middle of this trapezoid, where the earlier ones leave no body, and
// that's more than a sliver between their edges.
fn is_clearly_out(trapezoid: Trapezoid, corners: [Point], earlier: [Loop], blur: F64) -> Bool {
  claim if result { pokes_out(corners, earlier) }

  middle = trapezoid.middle()

  // A point on an edge counts as being to the right of it and below it, so this rounds down.
  point = Point.near(vec(middle.x.floor(), middle.y.floor()))
  is_clear_of(trapezoid, corners, blur / 2.0)
    and earlier.all(each => is_clear_of(trapezoid, each.corners, blur / 2.0))
    and winding(corners, point) != 0
    and not leave_covered(earlier, point)
}

// Whether the trapezoid's middle is this far from a loop. Level edges that run through it don't
// count, since they have the same on both sides.
fn is_clear_of(trapezoid: Trapezoid, corners: [Point], gap: F64) -> Bool {
  middle = trapezoid.middle()
  geometry.edges(corners).all(edge => {
    is_through = edge.from.y == edge.to.y and trapezoid.top < F64(edge.from.y) < trapezoid.bottom
    is_through or edge.distance(middle) >= gap
  })
}
