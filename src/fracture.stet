// A plate in pieces. The only way to change it is to split a shard between two of its corners, so
// no point is ever rounded, and the shards always fit back together exactly.
import ./geometry { Edge, Point, is_solid }
import ./plane { Place, depth }

pub type Fracture { pub readonly rim: List<Point>, pub readonly shards: List<List<Point>> }
  // At every point of the plane, the shards are as many layers deep as the whole plate was.
  claim every place: Place {
    @shards.sum(shard => depth(shard, place)) == depth(@rim, place)
  }
  // No shard is inside out or twisted, so none can cancel an overlap of two others.
  claim every shard in @shards { is_solid(shard) }

// A way across a shard: from one of its corners, through some new points, to a later corner.
pub data Split { from: Size, through: List<Point>, to: Size } where from < to

pub fn Fracture.whole(rim: [Point]) -> Fracture? {
  claim (result is not none) == is_solid(rim)
  claim if result is some(fracture) { fracture.rim == rim and fracture.shards.size == 1 }

  if not is_solid(rim) { return none }
  Fracture { rim: copy rim, shards: [copy rim] }
}

// Replaces a shard with its two halves, of which the second goes at the end of the list. Returns
// false, and changes nothing, if the split leaves the shard or a half isn't wanted.
pub fn Fracture.split(
  edit self,
  index: Size,
  split: Split,
  is_wanted: fn([Point]) -> Bool,
) -> Bool {
  require index < @shards.size, split.to < @shards[index].size
  claim @rim == old @rim
  claim if result { @shards.size == old @shards.size + 1 } else { @shards == old @shards }

  (first, second) = halves(@shards[index], split)
  if not (is_solid(first) and is_solid(second)) { return false }
  if not (is_wanted(first) and is_wanted(second)) { return false }
  @shards[index] = first
  @shards.push(second)
  true
}

fn halves(shard: [Point], split: Split) -> (List<Point>, List<Point>) {
  require split.to < shard.size
  claim every place: Place {
    depth(result.0, place) + depth(result.1, place) == depth(shard, place)
  }

  first = shard[split.from..split.to + 1] + split.through.reversed()
  second = shard[..split.from + 1] + split.through + shard[split.to..]
  prove every place: Place {
    depth(first, place) + depth(second, place) == depth(shard, place)
  } by {
    halves_add_up(shard, split.from, split.through, split.to, place)
  }

  (first, second)
}

// What a path that isn't closed adds to the depth of a loop that it's part of.
spec fn crossings(path: [Point], place: Place) -> Int {
  if path.size < 2 { return 0 }
  last = path.size - 1
  crossings(path[..last], place) + crossing(path[last - 1], path[last], place)
}

spec fn crossing(from: Point, to: Point, place: Place) -> Int {
  plane.crossing(Edge { from, to }, place)
}

proof fn closed(corners: [Point], place: Place) {
  require corners.size > 0
  claim depth(corners, place)
    == crossings(corners, place) + crossing(corners[corners.size - 1], corners[0], place)

  first_sides(corners, corners.size - 1, place)
}

proof fn first_sides(corners: [Point], count: Int, place: Place) {
  require 0 <= count < corners.size
  claim plane.crossings(corners, count, place) == crossings(corners[..count + 1], place)

  if count > 0 { first_sides(corners, count - 1, place) }
}

proof fn joined(a: [Point], b: [Point], place: Place) {
  claim crossings(a + b, place)
    == crossings(a, place)
      + crossings(b, place)
      + if a.size > 0 and b.size > 0 { crossing(a[a.size - 1], b[0], place) } else { 0 }

  if b.size > 0 { joined(a, b[..b.size - 1], place) }
}

proof fn walked_back(path: [Point], place: Place) {
  claim crossings(path.reversed(), place) == -crossings(path, place)

  if path.size > 0 {
    last = path.size - 1
    walked_back(path[..last], place)
    joined([path[last]], path[..last].reversed(), place)
  }
}

proof fn cut_at(path: [Point], at: Int, place: Place) {
  require 0 <= at < path.size
  claim crossings(path, place) == crossings(path[..at + 1], place) + crossings(path[at..], place)
}

// The halves walk the crack in opposite directions, so it cancels, and the old edge is what's left.
proof fn halves_add_up(shard: [Point], from: Int, through: [Point], to: Int, place: Place) {
  require 0 <= from < to < shard.size
  claim depth(shard[from..to + 1] + through.reversed(), place)
      + depth(shard[..from + 1] + through + shard[to..], place)
    == depth(shard, place)

  // Each of the three loops is a path, and a side that closes it.
  closed(shard, place)
  closed(shard[from..to + 1] + through.reversed(), place)
  closed(shard[..from + 1] + through + shard[to..], place)

  cut_at(shard, to, place)
  cut_at(shard[..to + 1], from, place)
  walked_back(through, place)
  joined(shard[from..to + 1], through.reversed(), place)

  // The second half is three paths, joined end to end.
  joined(shard[..from + 1], through, place)
  joined(shard[..from + 1] + through, shard[to..], place)
}
