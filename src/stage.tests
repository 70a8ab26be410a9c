import ./body { Body }
import ./decoration { Decoration }
import ./geometry { Pose }
import ./scene { Plate }
import ./shapes { point, rectangle }

type Length = Int where 500 <= it <= 500_000

fn scene_of(radii: [Length], grid: (Length, Length)) -> Scene {
  plates = radii.map(radius => {
    Plate { radius: F64(radius), decoration: Decoration { glaze: "#fff", coats: [] }, impacts: [] }
  })

  outline = rectangle(-900, 700, grid.0 - 900, grid.1 + 700)
  Scene {
    plates,
    body: Body([outline]),
    head: point(0, 0),
    grout: 9,
    shard_size: 900.0,
    stripes: 1,
    seed: 1,
  }
}

test "everything is in view, and the plates and the pile are clear of each other" (
  radius: Length,
  other_radii: List<Length>,
  grid: (Length, Length),
  mound: (Length, Length),
) {
  given = scene_of([radius] + other_radii, grid)
  (plates, outline) = (given.plates, given.body.outline[0])
  heap = Tile(0, rectangle(0, -mound.1, mound.0, 0), Pose { at: point(-300, 0) })
  stage = arrange(given, Film {}, [heap], each(1, 4000))
  expect stage.view.width() * 9 == stage.view.height() * 16

  var taken: List<Bounds> = [Bounds.around(Pose { at: stage.pile }.place(heap.corners))]
  expect not taken[0].meets(Bounds.around(outline))
  for index, center in stage.plates {
    plate = Bounds.at(center).grown(geometry.whole(plates[index].radius))
    expect not taken.any(other => other.meets(plate))
    taken.push(plate)
  }

  for bounds in taken + [Bounds.around(outline)] { expect stage.view.joined(bounds) == stage.view }
}

test "in any frame, the plates are apart and centered, and every shard has room to turn" (
  frame: Frame,
  radius: Length,
  other_radii: List<Length>,
  grid: (Length, Length),
  mound: (Length, Length),
) {
  radii = [radius] + other_radii
  given = scene_of(radii, grid)
  heap = Tile(0, rectangle(0, -mound.1, mound.0, 0), Pose { at: point(-300, 0) })
  spin_room = each(1, 4000)
  Stage { view, plates, pile } = arrange(given, Film { frame }, [heap], spin_room)
  expect (view.width() * frame.height - view.height() * frame.width).abs()
    < max(frame.width, frame.height)

  var taken = List<Bounds>(), group = Bounds.at(plates[0])
  for index, center in plates {
    plate = Bounds.at(center).grown(radii[index])
    expect not taken.any(other => other.meets(plate))
    taken.push(plate)
    group = group.joined(plate)
  }

  wall = Bounds { ..view, bottom: pile.y }
  expect group.center().distance(wall.center()) < 2.0
  outline = Bounds.around(given.body.outline[0])
  for bounds in [group, outline] { expect wall.joined(bounds.grown(spin_room)) == wall }

  piled = Bounds.around(Pose { at: pile }.place(heap.corners))
  expect outline.bottom < piled.top and view.joined(piled.grown(spin_room)) == view
}

test "the plates' rows suit the frame" {
  (width, height, rows) = each(
    (1920, 1080, [1, 1, 1, 2, 2, 2]),
    (1080, 1080, [1, 1, 2, 2, 2, 2]),
    (1080, 1920, [1, 2, 3, 2, 3, 3]),
  )
  expect List.filled_by(6, index => rows_to_suit(Frame { width, height }, index + 1)) == rows
}

test "a frame of awkward proportions shows a small scene as large as a plain one does" {
  given = scene_of([500], (900, 900))
  plain = arrange(given, Film { frame: Frame { width: 8192, height: 8192 } }, [], 1)
  awkward = arrange(given, Film { frame: Frame { width: 8191, height: 8192 } }, [], 1)
  expect awkward.view.width() <= plain.view.width() + 20
}

test "a zoom centers the plates on 90% of the wall, unless they take that much already" (
  frame: Frame?,
  radius: Length,
  other_radii: List<Length>,
  grid: (Length, Length),
) {
  radii = [radius] + other_radii
  given = scene_of(radii, grid)
  stage = arrange(given, Film { frame }, [], each(1, 4000))
  Stage { view, plates, pile } = stage
  group = Bounds.around(List.filled_by(plates.size, index => index).flat_map(index => {
    [-radii[index], radii[index]].map(reach => plates[index].plus(point(reach, reach)))
  }))

  (width, height) = (view.width(), pile.y - view.top)
  is_large = 10 * group.width() >= 9 * width or 10 * group.height() >= 9 * height
  expect (stage.zoom_on_plates(given) is none) == is_large

  Zoom { pivot, scale, at } = stage.zoom_on_plates(given) else return
  before =
    (point(group.left, group.top).vec() - pivot) * scale + at - point(view.left, view.top).vec()
  after = point(view.right, pile.y).vec()
    - ((point(group.right, group.bottom).vec() - pivot) * scale + at)
  expect (before - after).length() < 0.001
  expect (min(before.x / F64(width), before.y / F64(height)) - 0.05).abs() < 1e-9
}

test "plates that take just 90% of the wall aren't zoomed, even if they're off center" {
  (right, floor) = each((2000, 9000), (9000, 2000))
  view = Bounds { left: 0, top: 0, right, bottom: floor + 500 }
  stage = Stage { view, plates: [point(900, 900)], pile: point(0, floor) }
  expect stage.zoom_on_plates(scene_of([900], (900, 900))) is none
  expect stage.zoom_on_plates(scene_of([899], (900, 900)))?.scale == 900.0 / 899.0
}
