import ./shapes { Small, point }

const radius = 6000.0

// Impacts are anywhere from the center to the very rim, and often on top of each other.
fn broken(seed: u16, first: (Small, Small), others: [(Small, Small)]) -> Breakage {
  impacts = ([first] + others.first_items(3)).map(((x, y)) => point(x * 707, y * 707))
  shatter(radius, impacts, 3000.0, random.new(seed))
}

test "the shards' areas add up to the plate's exactly" (
  seed: u16,
  first: (Small, Small),
  others: List<(Small, Small)>,
) {
  plate = broken(seed, first, others).fracture
  expect plate.shards.sum(shard => geometry.double_area(shard)) == geometry.double_area(plate.rim)
  expect plate.shards.size >= 8
  for shard in plate.shards { expect 300.0 < geometry.area(shard).sqrt() < 6000.0 }
}

// When the crack's tip got to each of its points but the last.
fn arrivals(crack: Crack) -> List<(Point, F64)> {
  List.filled_by(crack.path.size - 1, at => {
    (crack.path[at], crack.start + path_length(crack.path[..at + 1]))
  })
}

test "a crack stops at the rim or at a crack that got there first, and crosses none" (
  seed: u16,
  first: (Small, Small),
  others: List<(Small, Small)>,
) {
  breakage = broken(seed, first, others)
  passed = breakage.cracks.flat_map(crack => arrivals(crack))
  var steps = List<Edge>()
  for crack in breakage.cracks {
    end = crack.path[crack.path.size - 1]
    expect breakage.fracture.rim.has(end)
      or passed.any(((place, time)) => place == end and time < crack.end)

    // Apart from its ends, it's on fresh ground.
    for place in crack.path[1..crack.path.size - 1] {
      expect not steps.any(older => older.from == place or older.to == place)
    }

    for at in 1..crack.path.size {
      step = Edge { from: crack.path[at - 1], to: crack.path[at] }
      for older in steps {
        if older.touches(step) {
          expect [older.from, older.to].any(p => p == step.from or p == step.to)
        }
      }

      steps.push(step)
    }
  }

  // The cracks that are drawn are the edges of the shards, and no others.
  expect breakage.fracture.shards.sum(shard => shard.size)
    == breakage.fracture.rim.size + 2 * steps.size
}

test "cracks spread from the impact, and the shards are finest there" {
  impact = point(3000, -2000)
  breakage = shatter(13000.0, [impact], 2500.0, random.new(each(0..5)))
  expect breakage.cracks.count(crack => crack.path[0] == impact) >= 6

  near = breakage.fracture.shards.filter(shard => shard.has(impact))
  far = breakage.fracture.shards.filter(shard => shard[0].distance(impact) > 10000.0)
  expect 2.0 * near.sum(shard => geometry.area(shard)) / F64(near.size)
    < far.sum(shard => geometry.area(shard)) / F64(far.size)
}

test "a blow on the rim, right beside an older crack, lands where the plate parts" {
  corners = rim(radius, 3000.0)
  breakage =
    shatter(radius, [point(0, 5999), corners[each(0..corners.size)]], 3000.0, random.new(1))
  expect breakage.fracture.shards.count(shard => shard.has(breakage.blows[1].point)) >= 2
}

test "a plate that's smaller than a shard still breaks" {
  expect shatter(500.0, [point(0, 0)], 50000.0, random.new(each(0..5))).fracture.shards.size >= 4
}
