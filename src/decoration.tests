import ./shapes { Small, point, points, rectangle }

fn painted(loops: [List<Point>]) -> Decoration {
  Decoration { glaze: "#fff", coats: [Coat { color: "#123456", loops: copy loops }] }
}

test "paint that misses a shard is left off it, even if it goes all around" {
  shard = rectangle(0, 0, 100, 100)
  expect painted([rectangle(200, 0, 300, 100)]).cut(shard).coats.is_empty()

  ring = [rectangle(-90, -90, 190, 190), rectangle(-50, -50, 150, 150).reversed()]
  expect painted(ring).cut(shard).coats.is_empty()
}

test "paint is cut off at the shard's edge" {
  shard = rectangle(0, 0, 100, 100)
  expect painted([rectangle(-50, -50, 150, 150)]).cut(shard) == painted([shard])
  expect painted([rectangle(10, 10, 20, 20)]).cut(shard) == painted([rectangle(10, 10, 20, 20)])
  expect painted([rectangle(60, 70, 300, 300)]).cut(shard) == painted([rectangle(60, 70, 100, 100)])
}

// The paint's corners and edges often land right on the shard's.
test "a shard has the plate's paint at each point of it, and none outside" (
  drawn: [[(Small, Small); 6]; 2],
  is_notched: Bool,
) {
  notch = if is_notched {
    [(1000, 4000), (0, -2000), (-1000, 4000)]
  } else {
    [(2000, 5000), (0, 4000), (-1000, 4000)]
  }

  shard = points([(-4000, -4000), (3000, -4000), (4000, 4000)] + notch + [(-4000, 3000)])
  loops = drawn.map(pairs => pairs.map(((x, y)) => point(x * 1000, y * 1000)))
  pieces = painted(loops).cut(shard).coats.flat_map(coat => copy coat.loops)

  for x in -6100..6100 by 730 {
    for y in -6050..6100 by 670 {
      probe = point(x, y)

      // A crossing is rounded to the nearest unit, which can move an edge that far.
      if (loops + [shard]).any(corners => geometry.distance_to_loop(corners, probe.vec()) < 1.0) {
        continue
      }

      expected = winding(shard, probe) * loops.sum(corners => winding(corners, probe))
      expect pieces.sum(corners => winding(corners, probe)) == expected
    }
  }
}

test "a color is # and three or six hex digits" {
  expect is_color("#1d4E9e") and is_color("#fff")
  expect not is_color(each("", "#", "red", "#12345", "#12345g", "1234567", "#\"/>"))
}
