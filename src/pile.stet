// Heaps up the leftover shards. Each rests on those below it without covering any, so all can be
// seen.
import ./geometry { Bounds, Point, Pose, full_turn }
import ./mosaic { Mosaic, Tile, are_apart }
import ./plane
import ./shards { Shard }

const columns_per_shard = 16.0
const angles_per_shard = 12

// How steep the sides of the heap are.
const slope = 0.5

// The shards that aren't in the mosaic, in the order that they're dropped. The heap stands on the
// line y = 0, and is centered on x = 0.
pub fn of_leftovers(shards: [Shard], mosaic: Mosaic) -> List<Tile> {
  claim every shard: Int {
    result.count(tile => tile.shard == shard)
      == Int(0 <= shard < shards.size and not mosaic.tiles.any(tile => tile.shard == shard))
  }

  claim every tile in result {
    tile.shard < shards.size and tile.edge == shards[tile.shard].edge
  }

  // None covers another. The skyline's geometry isn't proved, so this is checked as each is
  // dropped.
  claim every later in 0..result.size {
    every earlier in 0..later {
      plane.never_overlap(result[earlier].corners, result[later].corners)
    }
  }

  var heap = Skyline(shards), tiles = List<Tile>()
  for index, shard in shards {
    if not mosaic.tiles.any(tile => tile.shard == index) {
      tile = Tile(index, shard.edge, heap.drop(shard.edge))
      if not tiles.all(other => are_apart(other, tile, 0)) { panic("a shard rests on the heap") }
      tiles.push(tile)
    }
  }

  tiles
}

// The top of the heap in each column. Column 0 starts at x = 0, and is in the middle of `tops`.
type Skyline { column_width: Int, tops: List<Int> }

fn Skyline.new(shards: [Shard]) -> Skyline {
  boxes = shards.map(shard => Bounds.around(shard.edge))
  spans = boxes.map(bounds => F64(bounds.width()).hypot(F64(bounds.height())))
  column_width = geometry.whole(spans.sum() / F64(spans.size) / columns_per_shard) + 1

  // Wide enough for a heap of squares that would each hold a shard at any angle.
  half_width = geometry.whole((spans.sum(span => span * span) / slope).sqrt())
  Skyline { column_width, tops: List.filled(2 * (half_width / column_width + 4), 0) }
}

// The highest and lowest y of a shard in each column that it's over, from column `first` on.
data Profile { first: Int, tops: List<Int>, bottoms: List<Int> }

fn Skyline.profile(self, corners: [Point]) -> Profile {
  margin = @column_width / 8 + 1
  bounds = Bounds.around(corners).grown(margin)
  first = bounds.left.floor_div(@column_width)
  count = bounds.right.floor_div(@column_width) - first + 1
  var tops = List.filled(count, bounds.bottom), bottoms = List.filled(count, bounds.top)
  for edge in geometry.edges(corners) {
    near = edge.bounds().grown(margin)
    for column in near.left.floor_div(@column_width)..=near.right.floor_div(@column_width) {
      tops[column - first] = min(tops[column - first], near.top)
      bottoms[column - first] = max(bottoms[column - first], near.bottom)
    }
  }

  Profile { first, tops, bottoms }
}

// Lowers a shard onto the heap, at the place and angle where it gets lowest and nearest the middle.
fn Skyline.drop(edit self, edge: [Point]) -> Pose {
  var best: Pose? = none, least_cost = F64.infinity()
  for angle in 0..full_turn by full_turn / angles_per_shard {
    profile = @profile(Pose { at: Point { x: 0, y: 0 }, angle }.place(edge))
    for start in 0..=@tops.size - profile.tops.size {
      x = (start - @tops.size / 2 - profile.first) * @column_width

      // Most places can be ruled out by one column.
      middle = profile.tops.size / 2
      if cost(x, @tops[start + middle] - profile.bottoms[middle]) >= least_cost { continue }

      var y = Int.max_value()
      for column, bottom in profile.bottoms { y = min(y, @tops[start + column] - bottom) }
      if cost(x, y) < least_cost {
        best = Pose { at: Point { x, y }, angle }
        least_cost = cost(x, y)
      }
    }
  }

  pose = best else panic("the skyline is wider than any shard")
  placed = @profile(pose.place(edge))
  for column, top in placed.tops { @tops[@tops.size / 2 + placed.first + column] = top }
  pose
}

fn cost(x: Int, y: Int) -> F64 { slope * F64(x.abs()) - F64(y) }
