// Grows the cracks in a plate. Each impact sends out a star of them, and then cracks run across
// and along the wedges until the shards are small enough. A crack only ever sees the shard that it
// starts in, so it stops at the first older crack that it meets.
//
// Time is measured in length here: a crack's tip covers one unit in each unit of time.
import math { pi, tau }
import random { Rng }
import ./fracture { Fracture, Split }
import ./geometry { Edge, Point, Vec, direction, vec }

// The path of one crack's tip, from where it starts to the older crack or the rim that stops it.
pub data Crack { path: List<Point>, start: F64, end: F64 }

pub data Blow { point: Point, time: F64 }

pub data Breakage { fracture: Fracture, blows: List<Blow>, cracks: List<Crack> }

// How many straight steps a crack takes along the side of a typical shard.
const steps_per_shard = 7.0

// A shard that resists this many cracks is left as it is.
const tries_per_shard = 24

// The plate is centered on the origin, and the impacts strike it in order.
pub fn shatter(radius: F64, impacts: [Point], shard_size: F64, take rng: Rng) -> Breakage {
  require not impacts.is_empty()
  claim result.fracture.rim == rim(radius, shard_size)

  fracture = Fracture.whole(rim(radius, shard_size)) else panic("a circle is solid")
  size = min(shard_size, radius)
  var growth = Growth { fracture, size, step: step_length(radius, shard_size), rng }
  for index, impact in impacts { growth.strike(impact, F64(index) * radius * 0.8) }

  var index = 0
  while index < growth.fracture.shards.size {
    if not growth.break_down(index) { index += 1 }
  }

  Breakage { fracture: growth.fracture, blows: growth.blows, cracks: growth.cracks }
}

// The edge of a whole plate. It has a corner at each step, for a crack to end on.
pub fn rim(radius: F64, shard_size: F64) -> List<Point> {
  corner_count = geometry.whole(tau * radius / step_length(radius, shard_size))
  geometry.circle(vec(0.0, 0.0), radius, corner_count)
}

fn step_length(radius: F64, shard_size: F64) -> F64 {
  min(shard_size, radius / 2.0) / steps_per_shard
}

type Growth {
  fracture: Fracture,
  size: F64,
  step: F64,
  rng: Rng,
  blows: List<Blow> = [],
  cracks: List<Crack> = [],
  reached: Map<Point, F64> = Map(),  // When a tip passed each point. The rim's aren't listed.
}
  claim every method { @fracture.rim == old @fracture.rim }

// A crack that hasn't been committed to. It has all of its points but the last, which is a corner.
data Arm { path: List<Point>, corner: Size }

fn Growth.between(edit self, low: F64, high: F64) -> F64 { low + (high - low) * @rng.float() }

fn Growth.shard_at(self, point: Point) -> Size? {
  @fracture.shards.find_where(shard => geometry.winding(shard, point) != 0)
}

fn Growth.strike(edit self, impact: Point, time: F64) {
  origin = @weak_point(impact)
  @blows.push(Blow { point: origin, time })
  count = @rng.between(8, 11)
  first = @between(0.0, tau)
  for ray in 0..count {
    for _ in 0..4 {
      heading = first + tau * (F64(ray) + @between(-0.3, 0.3)) / F64(count)
      index = @shard_at(Point.near(origin.vec() + direction(heading) * @step)) else continue
      if @crack(index, origin, heading, 0.0, time) { break }
    }
  }
}

// A blow that lands next to an older crack or the rim breaks the plate from there. The crack comes
// first, since the rim beside it may have no room for another.
fn Growth.weak_point(self, impact: Point) -> Point {
  for corners in [@cracks.flat_map(crack => copy crack.path), @fracture.rim] {
    nearest = corners.min_by(corner => corner.distance(impact)) else continue
    if nearest.distance(impact) < 1.5 * @step { return nearest }
  }

  impact
}

// Cracks a shard in two if it's too large or too long. Shards are finest near a blow.
fn Growth.break_down(edit self, index: Size) -> Bool {
  shard = copy @fracture.shards[index]
  center = geometry.centroid(shard)
  blow =
    copy (@blows.min_by(blow => blow.point.distance(center)) else panic("the plate was struck"))
  distance = max(blow.point.distance(center), @step)
  largest = @size * min(0.6 + 0.2 * distance / @size, 1.35) * @between(0.8, 1.2)

  offset = center.minus(blow.point).vec()
  outward = offset.y.atan2(offset.x)
  length = extent(shard, outward)
  width = extent(shard, outward + pi / 2.0)
  if geometry.area(shard).sqrt() < largest and max(length, width) < 1.8 * largest { return false }

  for attempt in 0..tries_per_shard {
    // A ring crack curves around the blow. If the better way keeps failing, try both.
    is_ring = (length > width) == (attempt < tries_per_shard / 2 or attempt % 2 == 0)
    across = if is_ring { outward } else { outward + pi / 2.0 }
    seed = Point.near(center.vec() + direction(across) * max(length, width) * @between(-0.17, 0.17))
    if geometry.winding(shard, seed) == 0 { continue }

    heading = across + pi / 2.0 + @between(-0.3, 0.3)
    bend = if is_ring { 0.5 * @step / max(distance, @size) } else { 0.0 }
    if @crack(index, seed, heading, bend, blow.time + distance * @between(1.5, 2.5)) { return true }
  }

  false
}

// The shard's size when it's measured in this direction.
fn extent(shard: [Point], angle: F64) -> F64 {
  reaches = shard.map(corner => corner.vec().dot(direction(angle)))
  (reaches.max() else panic("a shard has corners")) - (reaches.min() else panic("so it has"))
}

// Tries to split a shard. From a corner a crack runs one way, and from inside it runs both ways.
fn Growth.crack(edit self, index: Size, origin: Point, heading: F64, bend: F64, time: F64) -> Bool {
  shard = copy @fracture.shards[index]
  ahead = @grow(shard, origin, heading, bend) else return false
  behind = if shard.find(origin) is some(corner) {
    Arm { path: [], corner }
  } else {
    @grow(shard, origin, heading + pi, -bend) else return false
  }

  if ahead.corner == behind.corner { return false }
  through = behind.path.reversed() + ahead.path[1..]
  split = if behind.corner < ahead.corner {
    Split { from: behind.corner, through, to: ahead.corner }
  } else {
    Split { from: ahead.corner, through: through.reversed(), to: behind.corner }
  }

  thinnest = 0.7 * @step
  if not @fracture.split(index, split, half => thickness(half) >= thinnest) { return false }

  arms = [ahead, behind].filter(arm => not arm.path.is_empty())
  @record(arms.map(arm => arm.path + [shard[arm.corner]]), time)
  true
}

// The radius of the largest circle that fits, for a triangle or a square, and near it for others.
fn thickness(shard: [Point]) -> F64 { 2.0 * geometry.area(shard) / geometry.perimeter(shard) }

// Moves a tip forward, wandering a little and turning by `bend` at each step, until it meets the
// shard's edge.
fn Growth.grow(edit self, shard: [Point], origin: Point, heading: F64, bend: F64) -> Arm? {
  sides = geometry.edges(shard).filter(side => side.from != origin and side.to != origin)
  var path: List<Point> = [origin], wander = 0.0
  for count in 0..shard.size {
    wander = 0.8 * wander + @between(-0.11, 0.11)
    forward = direction(heading + wander + bend * F64(count))
    tip = path[count]
    probe = Edge { from: tip, to: Point.near(tip.vec() + forward * 1.5 * @step) }
    met = sides.filter(side => side.touches(probe)).flat_map(side => [side.from, side.to])
    if met.min_by(corner => probe.distance(corner.vec())) is some(end) {
      corner = shard.find(end) else panic("a side ends at corners")
      return Arm { path: steered(path, forward, end), corner }
    }

    path.push(Point.near(tip.vec() + forward * @step))
  }

  none
}

// A crack ends on a corner, so that both sides of the older crack keep the same points. This
// spreads the sideways step to that corner over the whole path, where it doesn't show.
fn steered(path: [Point], forward: Vec, end: Point) -> List<Point> {
  sideways = forward.perpendicular()
  miss = sideways * sideways.dot(end.minus(path[path.size - 1]).vec())
  List.filled_by(path.size, at => Point.near(path[at].vec() + miss * (F64(at) / F64(path.size))))
}

// Starts the tips together, late enough that whatever they start on or stop at is there before
// them.
fn Growth.record(edit self, paths: [List<Point>], earliest: F64) {
  var start = earliest
  for path in paths {
    if @reached.get(path[0]) is some(time) { start = max(start, time) }
    if @reached.get(path[path.size - 1]) is some(time) {
      start = max(start, time + @step - path_length(path))
    }
  }

  for path in paths {
    var time = start
    for at in 1..path.size {
      _ = @reached.get_or_insert(path[at - 1], time)
      time += path[at - 1].distance(path[at])
    }

    @cracks.push(Crack { path, start, end: time })
  }
}

pub fn path_length(path: [Point]) -> F64 {
  var length = 0.0
  for at in 1..path.size { length += path[at - 1].distance(path[at]) }
  length
}
