import ./shapes { Small, point, points, rectangle }

test "two squares that overlap are cut where their edges meet" {
  found = of_loops([rectangle(0, 0, 4, 4), rectangle(2, 2, 6, 6).reversed()])
  (first, second) = (Cover { index: 0, depth: 1 }, Cover { index: 1, depth: -1 })
  expect found.map(trapezoid => (trapezoid.corners(), copy trapezoid.covers)) == [
    (rectangle(0, 0, 4, 2), [first]),
    (rectangle(0, 2, 2, 4), [first]),
    (rectangle(2, 2, 4, 4), [first, second]),
    (rectangle(4, 2, 6, 4), [second]),
    (rectangle(2, 4, 6, 6), [second]),
  ]
}

test "a twisted loop is cut where it crosses itself" {
  found = of_loops([points([(0, 0), (4, 0), (0, 6), (4, 6)])])
  expect found.map(trapezoid => (trapezoid.area(), trapezoid.middle(), trapezoid.covers[0].depth))
    == [(6.0, vec(2.0, 1.5), 1), (6.0, vec(2.0, 4.5), -1)]
}

test "a trapezoid isn't cut by what happens beside it" {
  found = of_loops([rectangle(0, 0, 100, 900), geometry.circle(vec(900.0, 450.0), 400.0, 50)])
  expect found.count(trapezoid => trapezoid.covers[0].index == 0) == 1
}

test "each place that's covered is in one trapezoid, which says what covers it" (
  drawn: [[(Small, Small); 6]; 3],
) {
  loops = drawn[..].map(pairs => pairs[..].map(((x, y)) => point(1009 * x, 1009 * y)))
  found = of_loops(loops)
  for x in -6001..6000 by 500 {
    for y in -6002..6000 by 500 {
      place = point(x, y).vec()
      if loops.any(corners => geometry.distance_to_loop(corners, place) < 0.001) { continue }

      covers = List
        .filled_by(3, index => Cover { index, depth: geometry.winding(loops[index], point(x, y)) })
        .filter(cover => cover.depth != 0)
      around = found.filter(trapezoid => {
        trapezoid.top <= place.y < trapezoid.bottom
          and trapezoid.left.x_at(place.y) < place.x < trapezoid.right.x_at(place.y)
      })

      expect around.size == Int(not covers.is_empty())
        and around.all(trapezoid => trapezoid.covers == covers)
    }
  }
}
