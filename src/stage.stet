// Lays out the picture. The outline stays where the scene drew it, the plates start in front of
// it, and the pile stands on a shelf below.
import ./geometry { Bounds, Point }
import ./mosaic { Tile }
import ./scene { Scene }

// `plates` has each plate's center. `pile` is the middle of the pile's base, on top of the shelf.
pub data Stage { view: Bounds, plates: List<Point>, pile: Point }

// Whether (x, y) is in view, and below all of the outline, where the mosaic can't be.
pub spec fn Stage.shows(self, x: Int, y: Int, outline: [List<Point>]) -> Bool {
  @view.left <= x <= @view.right and @view.top <= y <= @view.bottom and every corners in outline {
    every corner in corners { corner.y < y }
  }
}

// `heap` stands on the origin. The margin leaves at least `spin_room` for a shard to turn in.
pub fn arrange(scene: Scene, heap: [Tile], spin_room: Int) -> Stage {
  require spin_room > 0
  claim every tile in heap {
    every corner in tile.corners {
      result.shows(corner.x + result.pile.x, corner.y + result.pile.y, scene.body.outline)
    }
  }

  bed = Bounds.around(scene.body.outline.flat_map(corners => copy corners))
  prove every corners in scene.body.outline { bed.holds(corners) }
  prove bed.top <= bed.bottom
  plates = plate_centers(scene, bed)
  var content = bed
  for index, center in plates {
    invariant content.top <= bed.top and bed.bottom <= content.bottom

    content = content.joined(Bounds.at(center).grown(geometry.whole(scene.plates[index].radius)))
  }

  var mound = Bounds.at(Point { x: 0, y: 0 })
  for index, tile in heap {
    invariant every earlier in heap[..index] { mound.holds(earlier.corners) }

    mound = mound.joined(tile.bounds)
  }

  // The shelf is one margin deep, and there's at least one above and below the content.
  margin = max(max(max(content.width(), mound.width()), content.height()) / 24, spin_room)
  least_width = max(content.width(), mound.width()) + 2 * margin
  least_height = content.height() + mound.height() + 3 * margin
  ninth = max(least_width.ceil_div(16), least_height.ceil_div(9))
  left = content.center().x - 8 * ninth
  top = content.top - margin - (9 * ninth - least_height) * 2 / 3
  view = Bounds { left, top, right: left + 16 * ninth, bottom: top + 9 * ninth }
  pile = Point { x: view.right - margin - mound.right, y: view.bottom - margin - mound.bottom }
  Stage { view, plates, pile }
}

// Centers the plates on the bed, in as few rows as its width allows, or else in a square.
fn plate_centers(scene: Scene, bed: Bounds) -> List<Point> {
  count = scene.plates.size
  largest = scene.plates.map(plate => plate.radius).max() else panic("a scene has a plate")
  pitch = geometry.whole(2.4 * largest)
  rows = count.ceil_div(max(bed.width() / pitch, (count - 1).isqrt() + 1))
  columns = count.ceil_div(rows)
  List.filled_by(count, index => {
    row = index / columns
    in_row = min(columns, count - row * columns)
    x = (2 * (index % columns) - (in_row - 1)) * pitch / 2
    bed.center().plus(Point { x, y: (2 * row - (rows - 1)) * pitch / 2 })
  })
}
