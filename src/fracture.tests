import ./geometry { winding }
import ./shapes { Small, point, points, rectangle }

fn unbroken(rim: [Point]) -> Fracture { Fracture.whole(rim) else panic("the rim is solid") }

test "a split makes two halves that share the crack" {
  var plate = unbroken(rectangle(0, 0, 10, 10))
  expect plate.split(0, Split { from: 0, through: [point(6, 4)], to: 2 }, _ => true)
  expect plate.shards[0] == points([(0, 0), (10, 0), (10, 10), (6, 4)])
  expect plate.shards[1] == points([(0, 0), (6, 4), (10, 10), (0, 10)])
}

test "a split is refused if it leaves the shard, or a half isn't wanted" {
  var plate = unbroken(rectangle(0, 0, 10, 10))
  expect not plate.split(0, Split { from: 0, through: [point(16, 4)], to: 2 }, _ => true)
  expect not plate.split(0, Split { from: 0, through: [point(5, -4)], to: 1 }, _ => true)
  expect not plate.split(0, Split { from: 0, through: [], to: 1 }, _ => true)
  expect not plate.split(0, Split { from: 0, through: [], to: 2 }, _ => false)
  expect plate.shards == [plate.rim]
}

test "whatever splits are tried, each point of the plate is in one shard" (
  tries: List<(u8, u8, u8, (Small, Small)?)>,
) {
  var plate = unbroken(points([(-5, -5), (0, -2), (5, -5), (5, 0), (5, 5), (0, 5), (-5, 5)]))
  for (choice, one, other, bend) in tries {
    index = Int(choice) % plate.shards.size
    from = Int(one) % plate.shards[index].size
    to = Int(other) % plate.shards[index].size
    through: List<Point> = if bend is some((x, y)) { [point(x, y)] } else { [] }
    if from < to {
      _ = plate.split(index, Split { from, through, to }, _ => true)
    }
  }

  for x in -6..=6 {
    for y in -6..=6 {
      expect plate.shards.count(shard => winding(shard, point(x, y)) != 0)
        == winding(plate.rim, point(x, y))
    }
  }
}
