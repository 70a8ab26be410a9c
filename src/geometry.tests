import ./shapes { Small, point, points, rectangle }

test "a rectangle's measures" {
  corners = rectangle(10, 20, 40, 60)
  expect area(corners) == 1200.0 and area(corners.reversed()) == -1200.0
  expect perimeter(corners) == 140.0
  expect centroid(corners) == point(25, 40)
  expect Bounds.around(corners) == Bounds { left: 10, top: 20, right: 40, bottom: 60 }
  expect distance_to_loop(corners, vec(15.0, 40.0)) == 5.0
  expect distance_to_loop(corners, vec(43.0, 64.0)) == 5.0
}

test "a rectangle holds its left and top edges, but not the others" (x: Small, y: Small) {
  corners = rectangle(-2, -3, 4, 1)
  expected = Int(-2 <= x < 4 and -3 <= y < 1)
  expect winding(corners, point(x, y)) == expected
  expect winding(corners.reversed(), point(x, y)) == -expected
}

test "edges touch when they cross, or an end of one is on the other" (ends: [(Small, Small); 4]) {
  [a, b, c, d] = ends.map(((x, y)) => point(x, y)) else panic("there are four")
  first = Edge { from: a, to: b }
  second = Edge { from: c, to: d }
  crosses = turn(a, b, c) * turn(a, b, d) < 0 and turn(c, d, a) * turn(c, d, b) < 0
  rests = [(first, c), (first, d), (second, a), (second, b)].any(
    ((edge, end)) => edge.distance(end.vec()) < 1e-9
  )
  expect first.touches(second) == (crosses or rests)
}

test "a solid loop is clockwise, and doesn't touch itself" {
  expect is_solid(circle(vec(0.0, 0.0), 1000.0, 50))
  expect is_solid(points([(0, 0), (5, 0), (9, 0), (9, 9), (5, 2), (0, 9)]))
  expect not is_solid(rectangle(0, 0, 9, 9).reversed())
  expect not is_solid([]) and not is_solid(points([(0, 0), (4, 0), (9, 0)]))

  crossed = points([(0, 0), (20, 0), (0, 9), (5, 9)])
  pinched = points([(0, 0), (9, 0), (9, 9), (5, 0), (0, 9)])
  spiked = points([(0, 0), (12, 0), (9, 0), (9, 9)])
  repeated = points([(0, 0), (9, 0), (9, 0), (9, 9)])
  for corners in [crossed, pinched, spiked, repeated] { expect not is_solid(corners) }
}

test "a solid loop goes around no point twice, or backward" (pairs: [(Small, Small); 5]) {
  corners = pairs.map(((x, y)) => point(x, y))
  if not is_solid(corners) { return }
  for x in -6..=6 {
    for y in -6..=6 { expect 0 <= winding(corners, point(x, y)) <= 1 }
  }
}

test "the inner point of a horseshoe is on the horseshoe" {
  horseshoe = points([(0, 0), (90, 0), (90, 90), (70, 90), (70, 20), (20, 20), (20, 90), (0, 90)])
  expect row_crossings([horseshoe], 50.0) == [0.0, 20.0, 70.0, 90.0]
  expect winding(horseshoe, centroid(horseshoe)) == 0
  expect winding(horseshoe, inner_point(horseshoe)) == 1
  expect distance_to_loop(horseshoe, inner_point(horseshoe).vec()) >= 9.0
}

test "a pose turns a shape clockwise, and then moves it" {
  pose = Pose { at: point(100, 200), angle: to_angle(tau / 4.0) }
  expect pose.place(points([(0, 0), (30, 0), (0, 10)]))
    == points([(100, 200), (100, 230), (90, 200)])
}

test "a pose keeps every length, to within its rounding" (
  angle: i16,
  a: (i16, i16),
  b: (i16, i16),
) {
  ends = points([(Int(a.0), Int(a.1)), (Int(b.0), Int(b.1))])
  moved = Pose { at: point(7, -9), angle }.place(ends)
  expect moved[0].distance(moved[1]).is_near(ends[0].distance(ends[1]), 1.5)
}

// The proofs about tiles are about these corners, and leave one unit to spare for this.
test "a posed corner is within a unit of where SVG draws it" (angle: i16, x: i16, y: i16) {
  scale = each(1, 31)
  corner = point(scale * Int(x), scale * Int(y))
  radians = (F64(angle) / 10.0).to_radians()
  drawn = vec(
    7.0 + F64(corner.x) * radians.cos() - F64(corner.y) * radians.sin(),
    -9.0 + F64(corner.x) * radians.sin() + F64(corner.y) * radians.cos(),
  )

  expect (Pose { at: point(7, -9), angle }.place([corner])[0].vec() - drawn).length() < 0.71
}
