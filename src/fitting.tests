import ./geometry { winding }

// Two plates of about 3,850 square millimetres each.
fn fitted(outline: Str, settings: Str = "") -> (Fitting, List<Shard>) {
  plate = `{"pattern": "jade", "diameter": 70, "impacts": [[8, 3]]}`
  given =
    scene.read(`{"plates": [` + "{plate}, {plate}], {settings}\"outline\": \"{outline}\"}").scene
  broken = shards.break_plates(given).shards
  (fit(given, broken), broken)
}

fn covered_mm(tiles: [Tile]) -> F64 { tiles.sum(tile => geometry.area(tile.corners)) / 10_000.0 }

test "shards cover most of the body, with grout between them and around them" {
  (laid, _) = fitted("M0 0 H130 V45 H0", `"grout": 1.5, `)

  // With only two dozen shards to choose from, this is looser than a real mosaic.
  expect covered_mm(laid.mosaic.tiles) > 0.6 * 130.0 * 45.0 and laid.ran_out_at is none
  for tile in laid.mosaic.tiles {
    for corner in tile.corners {
      expect 150 <= corner.x <= 12_850 and 150 <= corner.y <= 4350
      for other in laid.mosaic.tiles {
        if other.shard == tile.shard { continue }
        expect winding(other.corners, corner) == 0
        expect geometry.distance_to_loop(other.corners, corner.vec()) >= 150.0
      }
    }
  }
}

test "tiles are laid from the head, in stripes of one plate after another" {
  (laid, broken) = fitted("M0 0 H170 V32 H0", `"head": [170, 16], "stripes": 1, `)
  var leftmost = 17_000
  for tile in laid.mosaic.tiles {
    expect tile.bounds.left < leftmost + 2500
    leftmost = min(leftmost, tile.bounds.right)
  }

  // Small shards from any plate may fill a stripe's gaps.
  front = laid.mosaic.tiles.filter(tile => tile.pose.at.x > 8500)
  back = laid.mosaic.tiles.filter(tile => tile.pose.at.x < 6500)
  for plate, stripe in [front, back] {
    own = stripe.filter(tile => broken[tile.shard].plate == plate)
    expect covered_mm(own) > 0.75 * covered_mm(stripe)
  }
}

test "when the shards run out, it's the tail that's left bare" {
  (laid, broken) = fitted("M0 0 H500 V50 H0")
  expect laid.mosaic.tiles.size == broken.size
  expect laid.ran_out_at is some(progress) and 0.35 < progress < 0.6
  expect laid.mosaic.tiles.all(tile => tile.bounds.right < 30_000)
}

test "nothing is laid in an outline that's too small, too thin, or drawn twice over" {
  (laid, _) = fitted(each("M0 0 H5 V5 H0", "M0 0 L90 90 v3", "M0 0 H50 V50 H0Z M0 0 H50 V50 H0Z"))
  expect laid.mosaic.tiles.is_empty() and laid.ran_out_at is none
}

test "tiny shards are laid even with the widest grout" {
  plate = `{"pattern": "jade", "diameter": 10, "impacts": [[1, 1]]}`
  given = scene.read(
    `{"shard_size": 2, "grout": 100, "outline": "M0 0 H900 V500 H0", "plates": [` + plate + "]}"
  ).scene
  expect fit(given, shards.break_plates(given).shards).mosaic.tiles.size >= 10
}

test "a full body isn't called bare, though one of its cells is larger than a shard" {
  plate = `{"pattern": "jade", "diameter": 20, "impacts": [[0, 0]]}`
  given = scene.read(
    `{"shard_size": 2, "grout": 100, "outline": "M0 0 H1000 V600 H0", "plates": [` + plate + "]}"
  ).scene
  expect fit(given, shards.break_plates(given).shards).bare_at is none
}

test "with any shard size and grout, every shard is laid if there's plenty of room" {
  size = each(2.0, 2.5, 4.0, 25.0, 400.0, 10_000.0)
  grout = each(0.1, 2.0, 20.0, 70.0, 100.0)
  diameter = max(size, 10.0)
  side = 3.0 * diameter + 10.0 * grout
  given = scene.read("""
    \{
      "plates": [\{"pattern": "jade", "diameter": {diameter}, "impacts": [[1, 1]]}],
      "outline": "M0 0 H{side} V{side} H0",
      "shard_size": {size}, "grout": {grout}
    }
    """).scene
  broken = shards.break_plates(given).shards
  expect fit(given, broken).mosaic.tiles.size == broken.size
}
