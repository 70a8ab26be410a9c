// A plate in pieces. The only way to change it is to split a shard between two of its corners, so
// no point is ever rounded, and the shards always fit back together exactly.
import ./geometry { Point, is_solid }

pub type Fracture { pub readonly rim: List<Point>, pub readonly shards: List<List<Point>> }
  // At every point of the plane, the shards are as many layers deep as the whole plate was.
  claim every point: Point {
    @shards.sum(shard => depth(shard, point)) == depth(@rim, point)
  }
  // No shard is inside out or twisted, so none can cancel an overlap of two others.
  claim every shard in @shards { is_solid(shard) }

// A way across a shard: from one of its corners, through some new points, to a later corner.
pub data Split { from: Size, through: List<Point>, to: Size } where from < to

pub fn Fracture.whole(rim: [Point]) -> Fracture? {
  claim (result is not none) == is_solid(rim)
  claim if result is some(fracture) { fracture.rim == rim and fracture.shards.size == 1 }

  if not is_solid(rim) { return none }
  Fracture { rim: copy rim, shards: [copy rim] }
}

// Replaces a shard with its two halves, of which the second goes at the end of the list. Returns
// false, and changes nothing, if the split leaves the shard or a half isn't wanted.
pub fn Fracture.split(
  edit self,
  index: Size,
  split: Split,
  is_wanted: fn([Point]) -> Bool,
) -> Bool {
  require index < @shards.size, split.to < @shards[index].size
  claim @rim == old @rim
  claim if result { @shards.size == old @shards.size + 1 } else { @shards == old @shards }

  (first, second) = halves(@shards[index], split)
  if not (is_solid(first) and is_solid(second)) { return false }
  if not (is_wanted(first) and is_wanted(second)) { return false }
  @shards[index] = first
  @shards.push(second)
  true
}

fn halves(shard: [Point], split: Split) -> (List<Point>, List<Point>) {
  require split.to < shard.size
  claim every point: Point {
    depth(result.0, point) + depth(result.1, point) == depth(shard, point)
  }

  first = shard[split.from..split.to + 1] + split.through.reversed()
  second = shard[..split.from + 1] + split.through + shard[split.to..]
  prove every point: Point {
    depth(first, point) + depth(second, point) == depth(shard, point)
  } by {
    halves_add_up(shard, split.from, split.through, split.to, point)
  }

  (first, second)
}

// How many times a loop covers a point: its winding number, counted along a ray to the right.
spec fn depth(corners: [Point], point: Point) -> Int {
  if corners.size == 0 { return 0 }
  crossings(corners, point) + crossing(corners[corners.size - 1], corners[0], point)
}

spec fn crossings(path: [Point], point: Point) -> Int {
  if path.size < 2 { return 0 }
  last = path.size - 1
  crossings(path[..last], point) + crossing(path[last - 1], path[last], point)
}

spec fn crossing(from: Point, to: Point, point: Point) -> Int {
  Int(passes_downward(from, to, point)) - Int(passes_downward(to, from, point))
}

spec fn passes_downward(top: Point, bottom: Point, point: Point) -> Bool {
  top.y <= point.y < bottom.y
    and (bottom.x - top.x) * (point.y - top.y) > (bottom.y - top.y) * (point.x - top.x)
}

proof fn joined(a: [Point], b: [Point], point: Point) {
  claim crossings(a + b, point)
    == crossings(a, point)
      + crossings(b, point)
      + if a.size > 0 and b.size > 0 { crossing(a[a.size - 1], b[0], point) } else { 0 }

  if b.size > 0 { joined(a, b[..b.size - 1], point) }
}

proof fn walked_back(path: [Point], point: Point) {
  claim crossings(path.reversed(), point) == -crossings(path, point)

  if path.size > 0 {
    last = path.size - 1
    walked_back(path[..last], point)
    joined([path[last]], path[..last].reversed(), point)
  }
}

proof fn cut_at(path: [Point], at: Int, point: Point) {
  require 0 <= at < path.size
  claim crossings(path, point) == crossings(path[..at + 1], point) + crossings(path[at..], point)
}

// The halves walk the crack in opposite directions, so it cancels, and the old edge is what's left.
proof fn halves_add_up(shard: [Point], from: Int, through: [Point], to: Int, point: Point) {
  require 0 <= from < to < shard.size
  claim depth(shard[from..to + 1] + through.reversed(), point)
      + depth(shard[..from + 1] + through + shard[to..], point)
    == depth(shard, point)

  cut_at(shard, to, point)
  cut_at(shard[..to + 1], from, point)
  walked_back(through, point)
  joined(shard[from..to + 1], through.reversed(), point)

  // The second half is three paths, joined end to end.
  joined(shard[..from + 1], through, point)
  joined(shard[..from + 1] + through, shard[to..], point)
}
