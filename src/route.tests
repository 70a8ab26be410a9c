import ./shapes { point, points, rectangle }

fn passes_in_order(outline: [List<Point>], head: Point, stops: [(Int, Int)]) -> Bool {
  bed = Field(outline, 20.0, 100.0)
  order = from_head(bed, outline, head)
  points(stops)
    .map(stop => order.find(u32(bed.cell_at(stop.vec()))) else panic("{stop} is on the bed"))
    .is_sorted()
}

test "the route goes around a hairpin, however narrow the gap" {
  hairpin =
    points([(0, 0), (2000, 0), (2000, 601), (0, 601), (0, 301), (1700, 301), (1700, 300), (0, 300)])
  stops = [(100, 150), (1500, 150), (1850, 300), (1500, 450), (100, 450)]
  expect passes_in_order([hairpin], point(0, 100), stops)
  expect passes_in_order([hairpin], point(-5000, 500), stops.reversed())
}

test "the route goes around a hairpin whose sides touch" {
  hairpin = points([(0, 0), (2000, 0), (2000, 600), (0, 600), (0, 300), (1700, 300), (0, 300)])
  stops = [(100, 150), (1500, 150), (1850, 300), (1500, 450), (100, 450)]
  expect passes_in_order([hairpin], point(0, 0), stops)
}

test "a head that's right beside the tail is still the start" {
  // The gap is at every offset from the grid.
  y = each(300..320)
  hairpin =
    points([(0, 0), (2000, 0), (2000, 620), (0, 620), (0, y + 1), (1700, y + 1), (1700, y), (0, y)])
  stops = [(100, 150), (1500, 150), (1500, 450), (100, 450)]
  expect passes_in_order([hairpin], point(0, y), stops)
  expect passes_in_order([hairpin], point(0, y + 1), stops.reversed())
}

test "the route follows a tongue that's thinner than the grid, though the tail is nearer" {
  body = [(0, 0), (2000, 0), (2000, 1000), (0, 1000), (0, 700), (1700, 700), (1700, 300)]
  tongue = [(104, 300), (100, 680), (96, 300), (0, 300)]
  stops = [(100, 150), (1500, 150), (1500, 850), (100, 850)]
  expect passes_in_order([points(body[..] + tongue)], point(100, 680), stops)
}

test "the route follows a neck that's thinner than the grid, though the tail is nearer" {
  back = [(0, 0), (2000, 0), (2000, 650), (0, 650), (0, 350), (1700, 350), (1700, 300)]
  throat = [(900, 300), (900, 5), (300, 5), (300, 300), (0, 300)]
  stops = [(150, 150), (1000, 150), (1500, 150), (1500, 500), (100, 500)]
  expect passes_in_order([points(back[..] + throat)], point(0, 0), stops)
}

test "a head on a speck that's too small for the grid leads to the nearest part" {
  parts = [rectangle(-900, 0, -600, 300), rectangle(0, 0, 5, 5), rectangle(200, 0, 900, 300)]
  expect passes_in_order(parts, point(0, 0), [(300, 100), (800, 100), (-700, 100)])
}

test "separate humps are each finished before the next" {
  humps = [rectangle(1000, 0, 1300, 300), rectangle(0, 0, 300, 2000), rectangle(500, 0, 800, 900)]
  stops = [(150, 100), (150, 1900), (650, 800), (1150, 100)]
  expect passes_in_order(humps, point(0, 0), stops)
}

test "a bed that's too thin has no route" {
  outline = [rectangle(0, 0, 900, 9)]
  expect from_head(Field(outline, 20.0, 100.0), outline, point(0, 0)).is_empty()
}
