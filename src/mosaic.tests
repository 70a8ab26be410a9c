import ./shapes { Small, point, rectangle }

fn block(shard: Size, left: Int, top: Int, right: Int, bottom: Int) -> Tile {
  Tile(shard, rectangle(0, 0, right - left, bottom - top), Pose { at: point(left, top) })
}

// A square body with a hole near one corner, and one tile in the middle.
fn started() -> Mosaic {
  var mosaic = Mosaic(Body([rectangle(0, 0, 1000, 1000), rectangle(100, 100, 200, 200)]), 10)
  expect mosaic.lay(block(0, 400, 400, 600, 600))
  mosaic
}

test "a tile is laid where it leaves room for grout" {
  var mosaic = started()
  expect mosaic.lay(block(1, 612, 400, 988, 600))
  expect mosaic.lay(block(2, 12, 12, 88, 988))
  expect mosaic.lay(block(3, 300, 300, 391, 391))  // Corner to corner, this is 12.7 away.
  expect mosaic.tiles.map(tile => tile.shard) == [0, 1, 2, 3]
}

test "a tile is refused anywhere else" {
  var mosaic = started()
  tile = each(
    block(1, 611, 400, 700, 600),      // too near the other tile
    block(1, 450, 450, 550, 550),      // on it
    block(1, 300, 300, 700, 700),      // over it
    block(1, 300, 480, 700, 520),      // across it
    block(1, 700, 700, 989, 800),      // too near the outline
    block(1, 900, 700, 1100, 800),     // across it
    block(1, 1100, 0, 1200, 100),      // outside it
    block(1, -100, -100, 1100, 1100),  // over the whole body
    block(1, 130, 130, 170, 170),      // in the hole
    block(1, 50, 50, 250, 250),        // over the hole
    block(0, 700, 700, 800, 800),      // already laid
  )
  expect not mosaic.lay(tile)
  expect mosaic.tiles.size == 1
}

test "a tile may lie in an overlap or a pupil, but not in an eye or across a line" {
  (neck, head) = (rectangle(-2000, 300, 800, 700), rectangle(0, 0, 1000, 1000))
  (eye, pupil) = (rectangle(300, 400, 600, 600), rectangle(450, 450, 550, 550))
  var mosaic = Mosaic(Body([neck, head, eye, pupil]), 10)
  expect not mosaic.lay(block(0, 320, 420, 400, 580))
  expect not mosaic.lay(block(0, -100, 420, 100, 580))
  expect mosaic.lay(block(0, 100, 420, 200, 580)) and mosaic.lay(block(1, 470, 470, 530, 530))
}

// The claims would let every tile be refused, so this also says which have to be laid.
test "a block is laid just when there's room for it" (blocks: List<(Small, Small, Bool, Bool)>) {
  var mosaic = Mosaic(Body([rectangle(-25, -25, 25, 25)]), 3), laid = List<Bounds>()
  for index, (x, y, is_wide, is_tall) in blocks {
    (left, top) = (4 * x, 4 * y)
    right = left + if is_wide { 19 } else { 1 }
    bottom = top + if is_tall { 19 } else { 4 }
    has_room = min(left, top) >= -20 and max(right, bottom) <= 20 and laid.all(other => {
      across = max(max(other.left - right, left - other.right), 0)
      down = max(max(other.top - bottom, top - other.bottom), 0)
      across * across + down * down >= 25
    })

    expect mosaic.lay(block(index, left, top, right, bottom)) == has_room
    if has_room { laid.push(Bounds { left, top, right, bottom }) }
  }
}

test "edges are apart just when their nearest points are" (ends: [(Small, Small); 4], gap: Small) {
  [a, b, c, d] = ends.map(((x, y)) => point(x, y)) else panic("there are four")
  first = Edge { from: a, to: b }
  second = Edge { from: c, to: d }
  var nearest = if first.touches(second) { 0.0 } else { F64.infinity() }
  for (edge, end) in [(first, c), (first, d), (second, a), (second, b)] {
    nearest = min(nearest, edge.distance(end.vec()))
  }

  expect edges_are_apart(first, second, gap.abs() + 1) == (nearest > F64(gap.abs() + 1) - 1e-9)
}

test "the longest edge that a scene allows doesn't overflow the test" {
  far = 30_000_000
  edge = Edge { from: point(-far, -far), to: point(far, far) }
  expect is_far(point(far, -far), edge, 10_002) and not is_far(point(7000, -7000), edge, 10_002)
}
