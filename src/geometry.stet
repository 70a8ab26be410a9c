// Plane geometry on whole numbers, so that "touches" and "is inside" have exact answers.
//
// A unit is a hundredth of a millimetre, and y points down, as in SVG. A *loop* is a list of points
// whose last one is joined to its first.
import math { tau }
import vectors
import ./plane
import ./proofs/distance

pub const units_per_mm = 100.0

// Rounding moves a corner by up to 0.71 units. So two edges that were drawn to touch, or a corner
// and the line that it was drawn on, end up less than this far apart.
pub const rounding_drift = 1.5

pub data Point { x: Int, y: Int }

// Searches and curves work in floats, and round to a Point when they're done.
pub type Vec = vectors.Vec2<F64>

pub fn vec(x: F64, y: F64) -> Vec { vectors.vec2(x, y) }

// The unit vector at this angle, in radians clockwise from the x axis.
pub fn direction(angle: F64) -> Vec { vec(angle.cos(), angle.sin()) }

pub fn whole(length: F64) -> Int { length.round().to_int() else panic("a length is finite") }

pub fn Point.near(place: Vec) -> Point { Point { x: whole(place.x), y: whole(place.y) } }

pub fn Point.vec(self) -> Vec { vec(F64(@x), F64(@y)) }

pub fn Point.plus(self, other: Point) -> Point { Point { x: @x + other.x, y: @y + other.y } }

pub fn Point.minus(self, other: Point) -> Point { Point { x: @x - other.x, y: @y - other.y } }

pub fn Point.distance(self, other: Point) -> F64 { @minus(other).vec().length() }

// Positive if going from a to b to c turns clockwise, and 0 if they're in line.
pub fn turn(a: Point, b: Point, c: Point) -> Int {
  (b.x - a.x) * (c.y - a.y) - (b.y - a.y) * (c.x - a.x)
}

// An upright rectangle, including its edges.
pub data Bounds { left: Int, top: Int, right: Int, bottom: Int }

pub fn Bounds.at(point: Point) -> Bounds {
  Bounds { left: point.x, top: point.y, right: point.x, bottom: point.y }
}

pub fn Bounds.between(a: Point, b: Point) -> Bounds { Bounds.at(a).joined(Bounds.at(b)) }

pub fn Bounds.around(points: [Point]) -> Bounds {
  claim result.holds(points)

  var bounds = Bounds.at(points[0])
  for point in points { bounds = bounds.joined(Bounds.at(point)) }
  bounds
}

pub spec fn Bounds.holds(self, points: [Point]) -> Bool {
  every point in points { @left <= point.x <= @right and @top <= point.y <= @bottom }
}

pub fn Bounds.joined(self, other: Bounds) -> Bounds {
  Bounds {
    left: min(@left, other.left),
    top: min(@top, other.top),
    right: max(@right, other.right),
    bottom: max(@bottom, other.bottom),
  }
}

pub fn Bounds.grown(self, margin: Int) -> Bounds {
  Bounds {
    left: @left - margin,
    top: @top - margin,
    right: @right + margin,
    bottom: @bottom + margin,
  }
}

pub fn Bounds.meets(self, other: Bounds) -> Bool {
  @left <= other.right and other.left <= @right and @top <= other.bottom and other.top <= @bottom
}

pub fn Bounds.width(self) -> Int { @right - @left }

pub fn Bounds.height(self) -> Int { @bottom - @top }

pub fn Bounds.center(self) -> Point { Point { x: (@left + @right) / 2, y: (@top + @bottom) / 2 } }

pub data Edge { from: Point, to: Point }

// The edge that leaves a loop's corner.
pub fn edge_at(corners: [Point], at: Int) -> Edge {
  claim result == plane.side(corners, at)

  Edge { from: corners[at], to: corners[if at + 1 == corners.size { 0 } else { at + 1 }] }
}

pub fn edges(corners: [Point]) -> List<Edge> {
  List.filled_by(corners.size, at => edge_at(corners, at))
}

pub fn Edge.bounds(self) -> Bounds { Bounds.between(@from, @to) }

pub fn Edge.length(self) -> F64 { @from.distance(@to) }

// Whether the edges share any point, even an end.
pub fn Edge.touches(self, other: Edge) -> Bool {
  claim result or plane.never_meet(self, other)

  proof distance.apart_by_bounds(self, other, 0)
  proof distance.apart_by_bounds(other, self, 0)
  proof distance.apart_by_line(self, other)
  proof distance.apart_by_line(other, self)  // Either edge's line may be what parts them.
  @bounds().meets(other.bounds()) and @line_meets(other) and other.line_meets(self)
}

fn Edge.line_meets(self, other: Edge) -> Bool {
  claim result != distance.is_beside(self, other)

  turn(@from, @to, other.from).sign() * turn(@from, @to, other.to).sign() <= 0
}

// How far along this edge, from 0 to 1, it meets the line through an edge that isn't parallel.
pub fn Edge.fraction_to(self, other: Edge) -> F64 {
  before = turn(other.from, other.to, @from)
  F64(before) / F64(before - turn(other.from, other.to, @to))
}

// Where the line through an edge that isn't level reaches this y.
pub fn Edge.x_at(self, y: F64) -> F64 {
  (from, to) = (@from.vec(), @to.vec())
  from.x + (to.x - from.x) * (y - from.y) / (to.y - from.y)
}

pub fn Edge.distance(self, place: Vec) -> F64 { distance_to_segment(@from.vec(), @to.vec(), place) }

pub fn distance_to_segment(from: Vec, to: Vec, place: Vec) -> F64 {
  along = to - from
  offset = place - from
  if from == to { return offset.length() }
  (offset - along * (offset.dot(along) / along.length_squared()).clamp(0.0, 1.0)).length()
}

// Like an Edge, but its ends needn't be whole numbers.
pub data Segment { from: Vec, to: Vec }

pub fn Edge.segment(self) -> Segment { Segment { from: @from.vec(), to: @to.vec() } }

pub fn Segment.length(self) -> F64 { (@to - @from).length() }

pub fn Segment.distance(self, other: Segment) -> F64 {
  if @parts_ends_of(other) and other.parts_ends_of(self) { return 0.0 }
  min(@distance_to_ends(other), other.distance_to_ends(self))
}

fn Segment.parts_ends_of(self, other: Segment) -> Bool {
  along = @to - @from
  along.cross(other.from - @from) * along.cross(other.to - @from) < -1e-6
}

fn Segment.distance_to_ends(self, other: Segment) -> F64 {
  min(distance_to_segment(@from, @to, other.from), distance_to_segment(@from, @to, other.to))
}

pub fn distance_to_loop(corners: [Point], place: Vec) -> F64 {
  var nearest = F64.infinity()
  for at in 0..corners.size { nearest = min(nearest, edge_at(corners, at).distance(place)) }
  nearest
}

// How many times the loop goes clockwise around the point. A point that's on the loop counts as
// being a hair to the right, and a finer hair lower.
pub fn winding(corners: [Point], point: Point) -> Int {
  claim result == plane.depth(corners, plane.place_of(point))

  var turns = 0
  for at in 0..corners.size { turns += edge_at(corners, at).winding(point) }
  turns
}

// What this edge adds to the winding of its loop.
pub fn Edge.winding(self, point: Point) -> Int {
  claim result == plane.crossing(self, plane.place_of(point))

  if @from.y <= point.y < @to.y and turn(@from, @to, point) > 0 { return 1 }
  if @to.y <= point.y < @from.y and turn(@from, @to, point) < 0 { return -1 }
  0
}

// Positive for a clockwise loop. Doubling keeps it a whole number.
pub fn double_area(corners: [Point]) -> Int {
  edges(corners).sum(edge => turn(corners[0], edge.from, edge.to))
}

pub fn area(corners: [Point]) -> F64 { F64(double_area(corners)) / 2.0 }

pub fn perimeter(corners: [Point]) -> F64 { edges(corners).sum(edge => edge.length()) }

// The center of mass of a loop that has some area.
pub fn centroid(corners: [Point]) -> Point {
  var moment = vec(0.0, 0.0)
  for Edge { from, to } in edges(corners) {
    moment += (corners[0].vec() + from.vec() + to.vec()) * F64(turn(corners[0], from, to))
  }

  Point.near(moment / (3.0 * F64(double_area(corners))))
}

// Whether the loop could be the edge of one solid piece: it runs clockwise, and never touches
// itself.
pub fn is_solid(corners: [Point]) -> Bool {
  if corners.size < 3 or double_area(corners) <= 0 { return false }

  // An edge that doubles back on its neighbor also touches the next one, so neighbors need no test.
  sides = edges(corners)
  for later in 2..sides.size {
    for earlier in Int(later == sides.size - 1)..later - 1 {
      if sides[earlier].touches(sides[later]) { return false }
    }
  }

  true
}

// A clockwise loop whose corners are on a circle.
pub fn circle(center: Vec, radius: F64, corner_count: Size) -> List<Point> {
  List.filled_by(corner_count, at => {
    Point.near(center + direction(tau * F64(at) / F64(corner_count)) * radius)
  })
}

// Where the loops cross the level line at `y`, from left to right. Each pair spans a stretch that's
// inside an odd number of them.
pub fn row_crossings(loops: [List<Point>], y: F64) -> List<F64> {
  var crossings = List<F64>()
  for corners in loops {
    for at in 0..corners.size {
      edge = edge_at(corners, at)
      if (F64(edge.from.y) <= y) != (F64(edge.to.y) <= y) { crossings.push(edge.x_at(y)) }
    }
  }

  crossings.sorted_by(x => x)
}

// A point that's well inside a solid loop. The centroid of a bent one may not be.
pub fn inner_point(corners: [Point]) -> Point {
  bounds = Bounds.around(corners)
  var candidates = List<Vec>()
  for row in 1..10 {
    y = F64(bounds.top) + F64(bounds.height() * row) / 10.0
    for span in row_crossings([copy corners], y).chunks(2) {
      candidates.push(vec((span[0] + span[1]) / 2.0, y))
    }
  }

  best = candidates.max_by(place => distance_to_loop(corners, place))
  Point.near(best else panic("a solid loop has an inside"))
}

// Whether all of a loop's corners are in one line. Its first two have to differ.
pub fn is_flat(corners: [Point]) -> Bool {
  corners.all(corner => turn(corners[0], corners[1], corner) == 0)
}

// Where a rigid piece lies: it's turned about its own origin, which is then moved to `at`. There's
// no way to say a change of size. The angle is in tenths of a degree, which SVG can be given
// exactly.
pub data Pose { at: Point, angle: Int = 0 }

pub const full_turn = 3600

pub fn to_angle(radians: F64) -> Int { whole(radians / tau * F64(full_turn)) }

// Each corner is rounded, so it's less than one unit from where it's drawn.
pub fn Pose.place(self, corners: [Point]) -> List<Point> {
  turning = direction(tau * F64(@angle) / F64(full_turn))
  corners.map(corner => Point.near(corner.vec().rotate(turning)).plus(@at))
}
