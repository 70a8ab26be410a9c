// Lays out the picture. The outline and the title stay where they were drawn, the plates start in
// front of them, and the pile stands on a shelf below.
import ./film { Film, Frame }
import ./geometry { Bounds, Point, Vec, vec }
import ./mosaic { Tile }
import ./scene { Scene }

// `plates` has each plate's center. `pile` is the middle of the pile's base, on top of the shelf.
pub data Stage { view: Bounds, plates: List<Point>, pile: Point }

// Whether (x, y) is in view, and below all of the outline, where the mosaic can't be.
pub spec fn Stage.shows(self, x: Int, y: Int, outline: [List<Point>]) -> Bool {
  @view.left <= x <= @view.right and @view.top <= y <= @view.bottom and every corners in outline {
    every corner in corners { corner.y < y }
  }
}

// What's in view above the shelf.
pub spec fn Stage.wall(self) -> Bounds { Bounds { ..@view, bottom: min(@pile.y, @view.bottom) } }

// `heap` stands on the origin. The margin leaves at least `spin_room` for a shard to turn in.
pub fn arrange(scene: Scene, film: Film, heap: [Tile], spin_room: Int) -> Stage {
  require spin_room > 0
  claim every tile in heap {
    every corner in tile.corners {
      result.shows(corner.x + result.pile.x, corner.y + result.pile.y, scene.body.outline)
    }
  }

  // The outline and the title are in view above the shelf, and the pile is below the title too.
  claim every corners in scene.body.outline { result.wall().holds(corners) }
  claim if film.title is some(title) {
    (every corners in title.loops { result.wall().holds(corners) }) and every tile in heap {
      every corner in tile.corners {
        result.shows(corner.x + result.pile.x, corner.y + result.pile.y, title.loops)
      }
    }
  }

  outline_bounds = Bounds.around(scene.body.outline.flat_map(corners => copy corners))

  var subject = outline_bounds
  if film.title is some(title) {
    lettering = Bounds.around(title.loops.flat_map(corners => copy corners))
    subject = outline_bounds.joined(lettering)
  }

  var mound = Bounds.at(Point { x: 0, y: 0 })
  for index, tile in heap {
    invariant every earlier in heap[..index] { mound.holds(earlier.corners) }

    mound = mound.joined(tile.bounds)
  }

  match film.frame {
    some(frame) => in_frame(scene, frame, subject, mound, spin_room)
    none => widescreen(scene, outline_bounds, subject, mound, spin_room)
  }
}

// Both are in view, with the subject above the mound.
spec fn Stage.has_room_for(self, subject: Bounds, mound: Bounds) -> Bool {
  @view.left <= min(subject.left, @pile.x + mound.left)
    and max(subject.right, @pile.x + mound.right) <= @view.right
    and @view.top <= subject.top
    and subject.bottom < @pile.y + mound.top
    and @pile.y + mound.bottom <= @view.bottom
}

// The picture is 16:9, with the plates in as few rows as the outline's width allows, or else in a
// square.
fn widescreen(
  scene: Scene,
  outline_bounds: Bounds,
  subject: Bounds,
  mound: Bounds,
  spin_room: Int,
) -> Stage {
  proved require spin_room > 0, subject.top <= subject.bottom, mound.top <= 0 <= mound.bottom
  claim result.has_room_for(subject, mound)

  count = scene.plates.size
  rows = count.ceil_div(max(outline_bounds.width() / plate_pitch(scene), (count - 1).isqrt() + 1))
  plates = plate_centers(scene, rows).map(center => center.plus(outline_bounds.center()))
  content = subject.joined(around_plates(scene, plates))

  // The shelf is one margin deep, and there's at least one above and below the content.
  margin = max(max(max(content.width(), mound.width()), content.height()) / 24, spin_room)
  least_width = max(content.width(), mound.width()) + 2 * margin
  least_height = content.height() + mound.height() + 3 * margin
  (width, height) = in_proportion(16, 9, least_width, least_height)
  left = content.center().x - width / 2
  top = content.top - margin - (height - least_height) * 2 / 3
  view = Bounds { left, top, right: left + width, bottom: top + height }
  pile = Point { x: view.right - margin - mound.right, y: view.bottom - margin - mound.bottom }
  Stage { view, plates, pile }
}

// The plates are in the middle of the wall, and the subject in the middle of what's above the pile.
fn in_frame(scene: Scene, frame: Frame, subject: Bounds, mound: Bounds, spin_room: Int) -> Stage {
  proved require spin_room > 0, subject.top <= subject.bottom, mound.top <= 0 <= mound.bottom
  claim result.has_room_for(subject, mound)

  centers = plate_centers(scene, rows_to_suit(frame, scene.plates.size))
  group = around_plates(scene, centers)
  widest = max(max(subject.width(), mound.width()), group.width())
  stacked = subject.height() + mound.height()
  tallest = max(stacked, group.height())

  // Margins go by the frame's shorter side, and the shelf by its height.
  (tight_width, tight_height) = in_proportion(frame.width, frame.height, widest, tallest)
  margin = max(min(tight_width, tight_height) / 14, spin_room)
  shelf_depth = max(tight_height / 14, margin)
  least_height = tallest + 2 * margin + shelf_depth
  (width, height) = in_proportion(frame.width, frame.height, widest + 2 * margin, least_height)

  left = subject.left - (width - subject.width()) / 2
  top = subject.top - (height - shelf_depth - stacked) / 2
  wall = Bounds { left, top, right: left + width, bottom: top + height - shelf_depth }
  beside_pile = if frame.width > frame.height { margin } else { (width - mound.width()) / 2 }
  Stage {
    view: Bounds { ..wall, bottom: top + height },
    plates: centers.map(center => center.minus(group.center()).plus(wall.center())),
    pile: Point { x: wall.right - beside_pile - mound.right, y: wall.bottom - mound.bottom },
  }
}

// Enlarges about `pivot`, and moves that point to `at`.
pub data Zoom { pivot: Vec, scale: F64, at: Vec }

// Centers the plates on the wall, with 90% of its width or its height. It's none if they already
// take that much.
pub fn Stage.zoom_on_plates(self, scene: Scene) -> Zoom? {
  wall = Bounds { ..@view, bottom: @pile.y }
  group = around_plates(scene, @plates)
  across = F64(9 * wall.width()) / F64(10 * group.width())
  down = F64(9 * wall.height()) / F64(10 * group.height())
  scale = min(across, down)
  if scale <= 1.0 { return none }

  Zoom { pivot: exact_center(group), scale, at: exact_center(wall) }
}

// A center that's rounded to a unit could be far off once it's enlarged.
fn exact_center(bounds: Bounds) -> Vec {
  vec(F64(bounds.left + bounds.right), F64(bounds.top + bounds.bottom)) * 0.5
}

// A width and a height that are little more than these, and within a unit of this proportion.
fn in_proportion(across: Int, down: Int, least_width: Int, least_height: Int) -> (Int, Int) {
  require across > 0, down > 0
  claim result.0 >= least_width and result.1 >= least_height

  // The sides grow in exact steps, such as 16 by 9. One like 8191 by 8192 has to be cut finer.
  common = across.gcd(down)
  divisor = common * (max(across, down) / common).ceil_div(16)
  steps = max((least_width * divisor).ceil_div(across), (least_height * divisor).ceil_div(down))
  ((steps * across).floor_div(divisor), (steps * down).floor_div(divisor))
}

// The fewest rows in which the plates could be shown largest.
fn rows_to_suit(frame: Frame, count: Size) -> Int {
  choices = List.filled_by(count, index => index + 1)
  choices.min_by(rows => max(count.ceil_div(rows) * frame.height, rows * frame.width))
    else panic("a scene has a plate")
}

fn plate_pitch(scene: Scene) -> Int {
  largest = scene.plates.map(plate => plate.radius).max() else panic("a scene has a plate")
  geometry.whole(2.4 * largest)
}

// A grid that's centered on the origin.
fn plate_centers(scene: Scene, rows: Int) -> List<Point> {
  count = scene.plates.size
  pitch = plate_pitch(scene)
  columns = count.ceil_div(rows)
  List.filled_by(count, index => {
    row = index / columns
    in_row = min(columns, count - row * columns)
    x = (2 * (index % columns) - (in_row - 1)) * pitch / 2
    Point { x, y: (2 * row - (rows - 1)) * pitch / 2 }
  })
}

fn around_plates(scene: Scene, centers: [Point]) -> Bounds {
  var bounds = Bounds.at(centers[0])
  for index, center in centers {
    bounds = bounds.joined(Bounds.at(center).grown(geometry.whole(scene.plates[index].radius)))
  }

  bounds
}
