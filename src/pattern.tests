import ./shapes { Small, point }

fn painted(layer: Str) -> Decoration {
  pattern =
    json.decode_strict<Pattern>(`{"glaze": "#fff", "layers": [{"color": "#00f", ` + layer + "}]}")
  pattern.paint(1000.0)
}

fn Decoration.covers(self, x: Int, y: Int) -> Bool {
  @coats.any(coat => coat.loops.sum(corners => geometry.winding(corners, point(x, y))) != 0)
}

test "a band is a ring, scaled to the plate" {
  band = painted(`"band": [50, 60]`)
  expect band.covers(550, 0) and band.covers(0, -510)
  expect not band.covers(0, 0) and not band.covers(490, 0) and not band.covers(0, 610)
}

test "a shape is turned clockwise, and repeated around the plate" {
  dots = painted(`"dot": [80, 5], "repeat": 3, "turn": 90`)
  expect dots.covers(800, 0) and dots.covers(-400, 693) and dots.covers(-400, -693)
  expect not dots.covers(-800, 0) and not dots.covers(0, -800)

  wedges = painted(`"path": "M0 0 10-50-10-50", "repeat": 2`)
  expect wedges.covers(0, -400) and wedges.covers(0, 400) and not wedges.covers(400, 0)
}

test "where a leaf lies over its mirror image in the next copy, there's still paint" {
  leaves = painted(`"path": "M0-10 80-40 40-80Z M0-10-80-40-40-80Z", "repeat": 4`)
  expect leaves.covers(500, -500) and not leaves.covers(0, -500)
}

// The drawn loops run either way, and often cross themselves and each other.
test "a repeated shape paints just what its copies would, one at a time" (
  drawn: [[(Small, Small); 4]; 2],
  extra_copies: Small,
) {
  path = drawn.map(pairs => "M" + pairs.map(((x, y)) => "{x * 15} {y * 15}").join(" ")).join("")
  shape = "\"path\": \"{path}\""
  count = 1 + extra_copies.abs()
  repeated = painted("{shape}, \"repeat\": {count}")
  copies = List.filled_by(count, at => painted("{shape}, \"turn\": {360.0 * F64(at) / F64(count)}"))
  for x in -1000..1000 by 130 {
    for y in -1000..1000 by 170 {
      expect repeated.covers(x, y) == copies.any(single => single.covers(x, y))
    }
  }
}

test "a layer that can't be drawn is refused" {
  expect painted(`"band": [60, 50]`) fails BadLayer { index: 0, .. }
  expect painted(`"path": "M0 0 L"`) fails BadLayer { index: 0, .. }
  expect painted(`"repeat": 2`) fails BadLayer { index: 0, .. }
  expect painted(`"dot": [1, 2], "band": [1, 2]`) fails BadLayer { index: 0, .. }
  expect painted(`"dot": [1, 2], "repeats": 2`) fails json.Error { .. }
}

test "every built-in pattern can be painted" {
  expect built_in().keys() == ["delft", "imari", "iznik", "jade", "talavera"]
  for _, pattern in built_in() { expect pattern.paint(13000.0).coats.size >= 5 }
}
