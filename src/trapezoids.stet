// Cuts what some loops cover into trapezoids, in each of which every loop is equally deep all over.
// No edge runs through a trapezoid, except level ones that cancel out.
import ./geometry { Edge, Point, Vec, turn, vec }

// One of the loops, by its index, and how many times it winds around a place. That's never 0.
pub data Cover { index: Size, depth: Int }

// What lies between two edges, from one level down to another. `covers` is in order of index.
pub data Trapezoid { left: Edge, right: Edge, top: F64, bottom: F64, covers: List<Cover> }

pub fn Trapezoid.area(self) -> F64 {
  y = (@top + @bottom) / 2.0
  (@right.x_at(y) - @left.x_at(y)) * (@bottom - @top)
}

pub fn Trapezoid.middle(self) -> Vec {
  y = (@top + @bottom) / 2.0
  vec((@left.x_at(y) + @right.x_at(y)) / 2.0, y)
}

// Its corners are rounded, and two may be the same.
pub fn Trapezoid.corners(self) -> List<Point> { @exact_corners().map(corner => Point.near(corner)) }

fn Trapezoid.exact_corners(self) -> List<Vec> {
  [(@left, @top), (@right, @top), (@right, @bottom), (@left, @bottom)][..].map(
    ((edge, y)) => vec(edge.x_at(y), y)
  )
}

// This is 0 if they overlap.
pub fn Trapezoid.distance(self, other: Trapezoid) -> F64 {
  if not (@is_left_of(other) or other.is_left_of(self)) { return 0.0 }
  min(@distance_from_corners(other), other.distance_from_corners(self))
}

// Whether that's so at each level that both reach, if there's any.
fn Trapezoid.is_left_of(self, other: Trapezoid) -> Bool {
  (top, bottom) = (max(@top, other.top), min(@bottom, other.bottom))
  top > bottom or [top, bottom].all(y => @right.x_at(y) < other.left.x_at(y))
}

// How near its corners come to the other's sides.
fn Trapezoid.distance_from_corners(self, other: Trapezoid) -> F64 {
  ends = other.exact_corners()
  var nearest = F64.infinity()
  for corner in @exact_corners() {
    for at, end in ends {
      nearest = min(nearest, geometry.distance_to_segment(end, ends[(at + 1) % 4], corner))
    }
  }

  nearest
}

// An edge of the loop with this index.
data Side { index: Size, edge: Edge, top: F64, bottom: F64 }

// A level line moves down the plane, and stops wherever an edge starts, ends or crosses another.
pub fn of_loops(loops: [List<Point>]) -> List<Trapezoid> {
  sides = sides_from_top(loops)
  var levels = sides.flat_map(side => [side.top, side.bottom]).sorted_by(y => -y)
  levels.dedup()

  var cut = Cut {}, row = List<Side>(), started = 0
  while levels.size > 1 {
    (top, bottom) = (levels[levels.size - 1], levels[levels.size - 2])
    row.retain(side => side.bottom > top)
    while started < sides.size and sides[started].top <= top {
      row.push(sides[started])
      started += 1
    }

    row.sort_by(side => side.edge.x_at((top + bottom) / 2.0))
    _ = levels.pop()
    if first_crossing(row, top, bottom) is some(y) {
      levels.extend([y, top])
    } else {
      cut.add_row(row, top, bottom)
    }
  }

  cut.trapezoids
}

// Level edges are left out, since they're only ever a trapezoid's top or bottom.
fn sides_from_top(loops: [List<Point>]) -> List<Side> {
  var sides = List<Side>()
  for index, corners in loops {
    for edge in geometry.edges(corners) {
      bounds = edge.bounds()
      if bounds.height() == 0 { continue }
      sides.push(Side { index, edge, top: F64(bounds.top), bottom: F64(bounds.bottom) })
    }
  }

  sides.sorted_by(side => side.top)
}

// The highest level between these at which neighbors in the row cross. If none do, no others can.
fn first_crossing(row: [Side], top: F64, bottom: F64) -> F64? {
  var first: F64? = none
  for at in 1..row.size {
    (a, b) = (row[at - 1].edge, row[at].edge)
    if turn(b.from, b.to, a.from) == turn(b.from, b.to, a.to) { continue }  // They're parallel.
    y = F64(a.from.y) + F64(a.to.y - a.from.y) * a.fraction_to(b)
    if top < y < (first else bottom) { first = y }
  }

  first
}

// `latest` says where the lowest trapezoid between each pair of edges is in the list.
type Cut { trapezoids: List<Trapezoid> = [], latest: Map<(Edge, Edge), Size> = Map() }

// The row's sides run from left to right, and none crosses another between these levels.
fn Cut.add_row(edit self, row: [Side], top: F64, bottom: F64) {
  var covers = List<Cover>()
  for at in 1..row.size {
    pass(edit covers, row[at - 1])
    (left, right) = (row[at - 1].edge, row[at].edge)
    if covers.is_empty() or geometry.is_flat([left.from, left.to, right.from, right.to]) {
      continue
    }

    if @latest.get((left, right)) is some(above)
        and @trapezoids[above].bottom == top
        and @trapezoids[above].covers == covers {
      @trapezoids[above].bottom = bottom
    } else {
      @latest[(left, right)] = @trapezoids.size
      @trapezoids.push(Trapezoid { left, right, top, bottom, covers })
    }
  }
}

// Changes what covers the place on the left of a side to what covers the place on its right.
fn pass(edit covers: List<Cover>, side: Side) {
  at = covers.partition_point(cover => cover.index < side.index)
  if covers.get(at)?.index != side.index {
    covers.insert(at, Cover { index: side.index, depth: 0 })
  }

  covers[at].depth += (side.edge.from.y - side.edge.to.y).sign()
  if covers[at].depth == 0 { _ = covers.remove(at) }
}
