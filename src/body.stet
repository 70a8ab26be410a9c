// Works out which of an outline's loops add to the serpent's body, and which are holes in it.
import ./geometry { Point, Vec, vec, winding }
import ./ground
import ./plane { Place, depth, is_in_body, place_of }
import ./trapezoids { Trapezoid }

// Areas are added up in floats. So they're equal if they differ by less than this share, of their
// own size or else of a square millimetre.
const area_noise = 1e-9
const square_mm = geometry.units_per_mm * geometry.units_per_mm

// A loop covers each place that it winds around, as with SVG's nonzero fill rule.
pub data Loop { corners: List<Point>, is_hole: Bool }

// A line covers nothing.
pub type Kind = solid | hole | line

// `rank` is the loop's place in order of size.
pub data Role { kind: Kind, rank: Size }

// `loops` are those that cover it, by their indexes in the outline.
pub data Overlap { corners: List<Point>, loops: List<Size> }

pub type Body {
  pub readonly outline: List<List<Point>>,  // as it was written
  pub readonly loops: List<Loop>,           // the same ones, from the largest to the smallest
  pub readonly roles: List<Role>,           // for each, as it was written
  pub readonly blur: Int,                   // lines that are nearer than this were drawn to touch
  pub readonly ground: List<List<Point>>,   // the body is what's inside an odd number of these
  pub readonly overlaps: List<Overlap>,     // where it's more than one layer deep, in trapezoids
}
  claim every each in @loops { @outline.has(each.corners) }
  claim every corners in @outline {
    any each in @loops { each.corners == corners }
  }
  // A loop that's wholly within the body so far is a hole.
  claim every at, each in @loops { each.is_hole or pokes_out(each.corners, @loops[..at]) }

spec fn pokes_out(corners: [Point], loops: [Loop]) -> Bool {
  any place: Place { depth(corners, place) != 0 and not is_in_body(loops, place) }
}

// The outline may be `blur` units from what was drawn. A loop that pokes out of the body by less
// than that only touches its edge.
pub fn Body.new(outline: [List<Point>], blur: F64 = 1.0) -> Body {
  claim result.outline == outline

  cut = trapezoids.of_loops(outline)
  var covered = List.filled(outline.size, List<(Size, Int)>())  // each loop's trapezoids and depths
  for at, trapezoid in cut {
    for cover in trapezoid.covers { covered[cover.index].push((at, cover.depth.abs())) }
  }

  var loops = List<Loop>(), layers = List.filled(cut.size, 0)
  var roles = List.filled(outline.size, Role { kind: :line, rank: 0 })
  areas = covered.map(own => own.sum(((at, _)) => cut[at].area()))
  order = largest_first(areas)
  for done, index in order {
    invariant loops.size == done
    invariant every at in 0..done { loops[at].corners == outline[order[at]] }

    corners = outline[index]
    is_hole = not covered[index].any(((at, _)) => {
      layers[at] == 0 and is_clearly_out(cut[at], corners, loops, blur)
    })

    kind: Kind = if is_line(corners, areas[index], blur) {
      :line
    } else if is_hole {
      :hole
    } else {
      :solid
    }

    roles[index] = Role { kind, rank: done }
    if not (is_hole and kind is :line) {
      for (at, count) in covered[index] {
        layers[at] = if is_hole { 0 } else { layers[at] + count }
      }
    }

    loops.push(Loop { corners, is_hole })
  }

  prove every index in 0..outline.size {
    any each in loops { each.corners == outline[index] }
  } by {
    prove order.has(index)
  }

  var filled = List<Trapezoid>(), overlaps = List<Overlap>()
  for at, trapezoid in cut {
    if layers[at] > 0 { filled.push(trapezoid) }
    if layers[at] > 1 {
      overlaps.push(Overlap {
        corners: trapezoid.corners(),
        loops: trapezoid.covers.map(cover => cover.index),
      })
    }
  }

  Body {
    outline: copy outline,
    loops,
    roles,
    blur: geometry.whole(blur),
    ground: ground.border(outline, filled),
    overlaps,
  }
}

// Whether a loop covers no more than rounding may give a line that's drawn there and back.
fn is_line(corners: [Point], area: F64, blur: F64) -> Bool {
  area <= 0.75 * blur * geometry.perimeter(corners) / 2.0
}

pub fn Body.covers(self, point: Point) -> Bool {
  claim result == is_in_body(@loops, place_of(point))

  leave_covered(@loops, point)
}

// Whether the place would be in the body without this loop, and without the holes that follow it.
pub fn Body.others_cover(self, own: Role, place: Vec) -> Bool {
  var is_covered = false
  for rank, each in @loops {
    if rank == own.rank or (each.is_hole and rank > own.rank) { continue }
    if winding(each.corners, Point.near(place)) != 0 { is_covered = not each.is_hole }
  }

  is_covered
}

// The outline's loops of these kinds.
pub fn Body.loops_of(self, kinds: [Kind]) -> List<List<Point>> {
  @roles.filter(role => kinds.has(role.kind)).map(role => copy @loops[role.rank].corners)
}

// The body, cut into trapezoids.
pub fn Body.trapezoids(self) -> List<Trapezoid> {
  trapezoids.of_loops(@loops.map(each => copy each.corners)).filter(trapezoid => {
    not @loops[trapezoid.covers[trapezoid.covers.size - 1].index].is_hole
  })
}

// The last of the loops that covers the point decides.
fn leave_covered(loops: [Loop], point: Point) -> Bool {
  claim result == is_in_body(loops, place_of(point))

  var is_covered = false
  for each in loops {
    if winding(each.corners, point) != 0 { is_covered = not each.is_hole }
  }

  is_covered
}

// The indexes of these areas. Equal ones stay in order.
fn largest_first(areas: [F64]) -> List<Size> {
  claim every index in 0..areas.size { result.has(index) }

  var order = List.filled_by(areas.size, index => Size(index))
  order.sort_with((a, b) => areas[a] - areas[b] > area_noise * max(areas[b], square_mm))
  order
}

// Whether the loop covers the middle of this trapezoid, where the earlier ones leave no body, and
// that's more than a sliver between their edges.
fn is_clearly_out(trapezoid: Trapezoid, corners: [Point], earlier: [Loop], blur: F64) -> Bool {
  claim if result { pokes_out(corners, earlier) }

  middle = trapezoid.middle()

  // A point on an edge counts as being to the right of it and below it, so this rounds down.
  point = Point.near(vec(middle.x.floor(), middle.y.floor()))
  is_clear_of(trapezoid, corners, blur / 2.0)
    and earlier.all(each => is_clear_of(trapezoid, each.corners, blur / 2.0))
    and winding(corners, point) != 0
    and not leave_covered(earlier, point)
}

// Whether the trapezoid's middle is this far from a loop. Level edges that run through it don't
// count, since they have the same on both sides.
fn is_clear_of(trapezoid: Trapezoid, corners: [Point], gap: F64) -> Bool {
  middle = trapezoid.middle()
  geometry.edges(corners).all(edge => {
    is_through = edge.from.y == edge.to.y and trapezoid.top < F64(edge.from.y) < trapezoid.bottom
    is_through or edge.distance(middle) >= gap
  })
}
