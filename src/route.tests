import ./shapes { point, points, rectangle }

fn passes_in_order(outline: [List<Point>], head: Point, stops: [(Int, Int)]) -> Bool {
  bed = Field(outline, 20.0, 100.0)
  order = from_head(bed, head)
  points(stops)
    .map(stop => order.find(u32(bed.cell_at(stop.vec()))) else panic("{stop} is on the bed"))
    .is_sorted()
}

test "the route goes around a hairpin, however narrow the gap" {
  hairpin =
    points([(0, 0), (2000, 0), (2000, 601), (0, 601), (0, 301), (1700, 301), (1700, 300), (0, 300)])
  stops = [(100, 150), (1500, 150), (1850, 300), (1500, 450), (100, 450)]
  expect passes_in_order([hairpin], point(0, 100), stops)
  expect passes_in_order([hairpin], point(-5000, 500), stops.reversed())
}

test "separate humps are each finished before the next" {
  humps = [rectangle(1000, 0, 1300, 300), rectangle(0, 0, 300, 2000), rectangle(500, 0, 800, 900)]
  stops = [(150, 100), (150, 1900), (650, 800), (1150, 100)]
  expect passes_in_order(humps, point(0, 0), stops)
}

test "a bed that's too thin has no route" {
  expect from_head(Field([rectangle(0, 0, 900, 9)], 20.0, 100.0), point(0, 0)).is_empty()
}
