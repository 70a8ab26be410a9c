import ./path_data
import ./shapes { Small, point, points, rectangle }

fn fault_of(path: Str, outline: Str) -> Fault? {
  fault(path_data.parse(path), Body(path_data.parse(outline)), 1.0)
}

const bar: Str = "M0 0H150V40H0Z"
const holed: Str = "M0 0H400V400H0Z M100 100H300V300H100Z"

test "a title encloses nothing if its lines are retraced, or its loops cancel" {
  path = each(
    "",
    "M0 50H9H20Z",
    "M0 50H10V60V50Z",
    "M0 50H9V59H0Z M0 50V59H9V50Z",
    "M0 50 7 61 9 53 -2 57Z M0 50 -2 57 9 53 7 61Z",
  )
  expect fault_of(path, bar) == :empty
}

test "a title may not cross, cover, lie in or touch the body" {
  (path, outline) = each(
    ("M70 -20H80V60H70Z", bar),
    ("M-9-9H160V50H-9Z", bar),
    ("M-9-9H160V50H-9Z M-5-5H155V45H-5Z", bar),  // Both loops run the same way, so it's solid.
    ("M9 9H20V20H9Z", bar),
    ("M9 40H20V50H9Z", bar),
    ("M150 40H160V50H150Z", bar),
    ("M150 20 160 10V30Z", bar),
    ("M10 30 0 40V30Z", "M0 0H90L30 90Z"),
    ("M100 100H300V300H100Z", holed),
    ("M210 50H250V90H210Z", "M0 100H400V-100H200V300H260V-40H340V40H0Z"),  // on the crossing
    ("M195 195h9v9Z", "M0 0H400V400H0Z M100 100H300V300H100Z M190 190h20v20h-20Z"),  // on a pupil
  )
  expect fault_of(path, outline) == :touching
}

test "a title may be beside the body, in a coil or a hole, or around it" {
  (path, outline) = each(
    ("M55 60H95V70H80V110H70V70H55Z", bar),
    ("M9 40.01H20V50H9Z", bar),
    ("M150.01 3H160V37H150.01Z", bar),
    ("M0 50 10 60V50L0 60Z", bar),  // Its halves' signed areas cancel.
    ("M-9-9H160V50H-9Z M-5-5V45H155V-5Z", bar),
    ("M150 150H250V170H210V250H190V170H150Z", holed),
    ("M270-30H330V30H270Z", "M0 100H400V-100H200V300H260V-40H340V40H0Z"),
  )
  expect fault_of(path, outline) is none
}

test "a line with no fill beside it touches nothing" {
  expect fault_of("M9 50H20V60H9V50V-20Z", bar) is none
  expect fault_of("M160 30H170V50H160Z", "M0 0H150V40H200H0Z") is none
  expect fault_of("M60 30H70V50H60Z", "{bar} M50 20H80V40H50Z") is none
}

type Corner = (Small, Small)

test "two triangles touch just if their edges meet, or one is in the other" (
  first: (Corner, Corner, Corner),
  second: (Corner, Corner, Corner),
) {
  [a, b] = [first, second][..].map(((p, q, r)) => {
    [p, q, r][..].map(((x, y)) => point(x * 100, y * 100))
  }) else panic("there are two")

  if geometry.double_area(a) == 0 or geometry.double_area(b) == 0 { return }

  are_touching = geometry.edges(a).any(edge => geometry.edges(b).any(other => edge.touches(other)))
    or geometry.winding(a, b[0]) != 0
    or geometry.winding(b, a[0]) != 0
  expect fault([a], Body([b]), 1.0) == if are_touching { Fault.touching } else { none }
}

fn boxes(pairs: [(Corner, Corner)]) -> List<List<Point>> {
  pairs.first_items(4).map(((a, b)) => rectangle(a.0 * 100, a.1 * 100, b.0 * 100, b.1 * 100))
}

test "shapes on a grid touch just if they fill the same square, or neighbors" (
  title: List<(Corner, Corner)>,
  outline: List<(Corner, Corner)>,
) {
  (loops, body) = (boxes(title), Body(boxes(outline)))
  squares = List.filled_by(144, at => point(at % 12 * 100 - 550, at / 12 * 100 - 550))
  inked = squares.filter(square => loops.sum(corners => geometry.winding(corners, square)) != 0)
  are_touching =
    squares.any(square => body.covers(square) and inked.any(ink => ink.distance(square) < 150.0))
  expected: Fault? = if inked.is_empty() { :empty } else if are_touching { :touching } else { none }
  expect fault(loops, body, 1.0) == expected
}
