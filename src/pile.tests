import ./body { Body }
import ./scene
import ./shapes { point, rectangle }

fn broken(diameter: Int, seed: Int) -> List<Shard> {
  plate = "\{\"pattern\": \"jade\", \"diameter\": {diameter}, \"impacts\": [[2, 1]]}"
  text = "\{\"plates\": [{plate}], \"seed\": {seed}, \"outline\": \"M0 0h9v9\"}"
  shards.break_plates(scene.read(text).scene).shards
}

fn empty_mosaic() -> Mosaic { Mosaic(Body([rectangle(0, 0, 90_000, 90_000)]), 200) }

test "the pile has just the shards that weren't laid" {
  all = broken(70, 1)
  var laid = empty_mosaic()
  for index in 2..all.size {
    expect laid.lay(Tile(index, all[index].edge, Pose { at: point(index * 4000, index * 4000) }))
  }

  expect of_leftovers(all, laid).map(tile => tile.shard) == [0, 1]
}

test "no shard on the pile covers another, or sinks into the floor" {
  heap = of_leftovers(broken(each(10, 60, 150), each(1..4)), empty_mosaic())
  for index, tile in heap {
    expect tile.bounds.bottom < 0
    for earlier in heap[..index] { expect mosaic.are_apart(earlier, tile, 0) }
  }
}

test "the pile is a low, close mound" {
  heap = of_leftovers(broken(220, 1), empty_mosaic())
  bounds = Bounds.around(heap.flat_map(tile => copy tile.corners))
  expect 2 * bounds.height() < bounds.width() < 6 * bounds.height()
  expect heap.sum(tile => geometry.area(tile.corners))
    > 0.25 * F64(bounds.width() * bounds.height())
}
