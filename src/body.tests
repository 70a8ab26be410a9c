import ./geometry { Bounds }
import ./path_data
import ./shapes { Small, point, points, rectangle }

fn drawn(path: Str) -> Body { Body(path_data.parse(path), path_data.blur(path)) }

// Whether each loop is a hole, from the largest to the smallest.
fn holes(path: Str) -> List<Bool> { drawn(path).loops.map(each => each.kind is :hole) }

test "a loop covers its own crossings" {
  coil = drawn("M0 100H400V-100H200V300H260V-40H340V40H0Z")
  expect coil.covers(point(23_000, 7000)) and not coil.covers(point(30_000, 0))
}

test "an eye is a hole where head and neck overlap, and its pupil isn't" {
  pupil: Str = "M78 18h4v4h-4Z"
  head: Str =
    each("M60 20a40 40 0 0 1 80 0a40 40 0 0 1-80 0", "M60 20a40 40 0 0 0 80 0a40 40 0 0 0-80 0")
  serpent = drawn("{pupil} M70 10h20v20h-20Z {head} M-200 0H100V40H-200Z")
  expect serpent.loops.map(each => each.kind is :hole) == [false, false, true, false]
  expect [6500, 7500, 8000, 9500].map(x => serpent.covers(point(x, 2000)))
    == [true, false, true, true]
}

test "a loop that only touches the edge is a hole" {
  path: Str = each(
    "M0 0H90V90H0Z M0 10H90V20H0Z",
    "M0 0H90V90H0Z M0 0V90H90V0Z",
    "M0 0H90V30Z M30 10L60 20V5Z",
    "M0 0H90V60Z M10 6.667L40 26.667V5Z",  // These corners are rounded to just outside.
    "M0 0a100 100 0 0 1 200 0a100 100 0 0 1-200 0 M100-100a20 20 0 0 1 0 40a20 20 0 0 1 0-40",
    "M0 0a100 100 0 0 1 200 0a100 100 0 0 1-200 0 M100-100a100 100 0 0 1 0 200Z",
  )
  expect holes(path) == [false, true]
}

test "a loop that pokes out at all adds to the body" {
  path: Str = each(
    "M0 0H90V90H0Z M10 10H90.01V20H10Z",
    "M0 0H90V90H0Z M10 -0.01H20V20H10Z",
    "M0 0H90V90H0Z M50 10L90.1 30 50 50Z",
    "M0 0H90V90H60V30H30V90H0Z M10 50H80V60H10Z",  // All of its corners are inside.
    "M0 0a100 100 0 0 1 200 0a100 100 0 0 1-200 0 M100-100.1a20 20 0 0 1 0 40a20 20 0 0 1 0-40",
  )
  expect holes(path) == [false, false]
}

test "a level line that's drawn there and back doesn't hide a loop that's on it" {
  expect holes("M0 0H90V45H130H90V90H0Z M100 40H110V50H100Z") == [false, false]
  expect holes("M0 0H90V45H30H90V90H0Z") == [false]
}

test "a loop isn't within the body if it covers a gap that the body goes around" {
  expect holes("M0 0H90V90H0V0L40 40V50H50V40H40Z M30 30H60V60H30Z") == [false, false]
}

test "a loop's size is what it covers, however it winds" {
  // The first one's halves cancel, and the second one's square is drawn twice.
  expect holes("M10 40H20V50H10Z M0 0L90 90V0L0 90Z") == [false, true]
  expect holes("M1 1H89V89H1V1H89V89H1Z M0 0H90V90H0Z") == [false, true]
}

test "equal loops are taken as written, though they're turned or mirrored" (
  pairs: [(Small, Small); 6],
  offset: i16,
) {
  first = pairs[..].map(((x, y)) => point(997 * x, 991 * y))
  second = first.map(corner => point(corner.y + 100 * Int(offset), corner.x))
  for outline in [[copy first, copy second], [copy second, copy first]] {
    expect Body(outline).loops.map(each => copy each.corners) == outline
  }
}

test "each loop has one kind and one rank, and keeps them in the order that it was written" {
  body = drawn("M10 10H20V20H10Z M-50 45H-20H0 M0 0H90V90H0Z")
  expect body.as_written().map(each => (each.kind, each.rank))
    == [(Kind.hole, 1), (Kind.line(false), 2), (Kind.solid, 0)]
}

test "loops that cover nothing are equal too" {
  first = points([(0, 0), (0, 991), (997, 0), (0, 991), (1994, 0), (0, 991)])
  outline: List<List<Point>> = [copy first, first.map(corner => point(corner.y + 100, corner.x))]
  expect Body(outline).loops.map(each => copy each.corners) == outline
}

type Line = Int where 0 <= it <= 5

// A loop that goes across and then down to each of these corners, so it may cross itself.
fn staircase(corners: [(Line, Line)]) -> List<Point> {
  List
    .filled_by(corners.size, at => {
      (x, y) = corners[at]
      points([(100 * x, 100 * y), (100 * corners[(at + 1) % corners.size].0, 100 * y)])
    })
    .join([])
}

test "the body is what the rule gives, square by square" (stairs: List<([(Line, Line); 4], Bool)>) {
  outline = stairs.map(((corners, is_plain)) => staircase(corners[..if is_plain { 2 } else { 4 }]))
  squares = List.filled_by(25, at => point(at % 5 * 100 + 50, at / 5 * 100 + 50))
  var expected = Set<Point>()
  for covered in outline
      .map(corners => squares.filter(square => winding(corners, square) != 0))
      .sorted_by(covered => -covered.size) {
    if covered.all(square => expected.has(square)) {
      expected.retain(square => not covered.has(square))
    } else {
      expected.extend(covered)
    }
  }

  body = Body(outline)
  for square in squares {
    expect body.covers(square) == expected.has(square)
    expect (body.ground.sum(corners => winding(corners, square)) % 2 != 0) == expected.has(square)
  }
}

test "with no crossing or overlap, the ground is the outline as it was written" {
  serpent = drawn("M40 40h5v5h-5Z M0 0C50-40 90 0 90 90H0Z M30 30h30v30h-30Z M90 90h9v9Z")
  expect serpent.ground == serpent.outline
}

// The ground's edges that have body all around them. A viewer lets the wall through there. Each is
// tried off its middle, where generated edges may cross and leave too thin a wedge to see.
fn seams(body: Body) -> List<geometry.Edge> {
  body.ground.flat_map(corners => geometry.edges(corners)).filter(edge => {
    if edge.length() <= 1.0 { return false }  // It's one corner, which may be rounded two ways.
    place = Point.near(edge.from.vec().mix(edge.to.vec(), 0.381966))
    List
      .filled_by(25, at => place.plus(point(at % 5 - 2, at / 5 - 2)))
      .all(near => body.covers(near))
  })
}

test "the ground has no seam where a coil's turns overlap" {
  expect seams(drawn(shapes.double_coil)).size == 0
}

test "however the loops cross or touch, the ground is just the body, with no seam" (
  loops: List<([(Small, Small); 5], Bool)>,
) {
  outline = loops.first_items(4).map(((pairs, is_triangle)) => {
    pairs[..if is_triangle { 3 } else { 5 }].map(((x, y)) => point(1_000_003 * x, 1_000_003 * y))
  })

  body = Body(outline.filter(corners => geometry.perimeter(corners) > 0.0))
  expect seams(body) == []
  for at in 0..900 {
    place = point(at % 30 * 400_009 - 5_812_345, at / 30 * 400_009 - 5_876_543)
    if outline.any(corners => geometry.distance_to_loop(corners, place.vec()) < 1.0) { continue }
    expect (body.ground.sum(corners => winding(corners, place)) % 2 != 0) == body.covers(place)
  }
}

test "a line leaves no seam, even if rounding bends it" {
  expect drawn("M0 0H300V100H0Z M10 10 110 19.64 290 37").ground.size == 1
}
