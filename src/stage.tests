import ./body { Body }
import ./decoration { Decoration }
import ./geometry { Pose }
import ./scene { Plate }
import ./shapes { point, rectangle }

type Length = Int where 500 <= it <= 500_000

test "everything is in view, and the plates and the pile are clear of each other" (
  radius: Length,
  other_radii: List<Length>,
  bed: (Length, Length),
  mound: (Length, Length),
) {
  plates = ([radius] + other_radii).map(each_radius => {
    Plate {
      radius: F64(each_radius),
      decoration: Decoration { glaze: "#fff", coats: [] },
      impacts: [],
    }
  })

  outline = rectangle(-900, 700, bed.0 - 900, bed.1 + 700)
  given = Scene {
    plates,
    body: Body([outline]),
    head: point(0, 0),
    grout: 9,
    shard_size: 900.0,
    stripes: 1,
    seed: 1,
  }

  heap = Tile(0, rectangle(0, -mound.1, mound.0, 0), Pose { at: point(-300, 0) })
  stage = arrange(given, [heap], each(1, 4000))
  expect stage.view.width() * 9 == stage.view.height() * 16

  var taken: List<Bounds> = [Bounds.around(Pose { at: stage.pile }.place(heap.corners))]
  expect not taken[0].meets(Bounds.around(outline))
  for index, center in stage.plates {
    plate = Bounds.at(center).grown(geometry.whole(plates[index].radius))
    expect not taken.any(other => other.meets(plate))
    taken.push(plate)
  }

  for bounds in taken + [Bounds.around(outline)] { expect stage.view.joined(bounds) == stage.view }
}
