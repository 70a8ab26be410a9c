import math { tau }
import ./geometry { Edge, Pose, Vec, direction }
import ./shapes { point, points, rectangle }

// Whether the route passes each point of `way` in order, with all of it turned by `angle`.
fn passes_in_order(
  outline: [List<Point>],
  head: Point,
  way: [Point],
  angle: u16 = 0,
  blur: F64 = 1.0,
) -> Bool {
  pose = Pose { at: point(0, 0), angle }
  body = Body(outline.map(corners => pose.place(corners)), blur)
  grid = Grid(body, 20.0, 100.0)
  order = from_head(grid, body, pose.place([head])[0])
  pose.place(way)
    .map(spot => order.find(u32(grid.cell_at(spot.vec()))) else panic("{spot} is on the body"))
    .is_sorted()
}

// Turning rounds every corner, so a hole or a line may end up this far from an edge that it
// touched.
const turned_blur = 2.0

// ---- Shapes

// A hairpin's top arm runs right from the origin, and is `top` deep. Its other arm comes back
// between the levels `inner` and `bottom`.
fn hairpin(top: Int, inner: Int, bottom: Int) -> List<Point> {
  points([(0, 0)]) + bend_and_tail(top, inner, bottom) + [point(0, top)]
}

// A hairpin without the corners at its head.
fn bend_and_tail(top: Int, inner: Int, bottom: Int) -> List<Point> {
  points([(2000, 0), (2000, bottom), (0, bottom), (0, inner), (1700, inner), (1700, top)])
}

// Ways for a body to come back to itself.
type Meeting = hairpin | bite | spiral | knot

// Below 0, the two stretches of the body overlap.
type Gap = Int where -40 <= it <= 40

// The outline starts at the head, and `spine` runs from there to the tail.
data Serpent { outline: List<Point>, spine: List<Point> }

fn serpent(meeting: Meeting, gap: Gap) -> Serpent {
  match meeting {
    :hairpin => Serpent {
      outline: hairpin(350, 350 + gap, 700),
      spine: points([(100, 150), (1500, 150), (1850, 350), (1500, 550), (100, 550)]),
    }
    :bite => Serpent {
      outline: points([(150, 700 - gap), (100, 300), (0, 300), (0, 0), (2000, 0), (2000, 1000)])
        + points([(0, 1000), (0, 700), (1700, 700), (1700, 300), (200, 300)]),
      spine: points([(150, 150), (1500, 150), (1850, 500), (1500, 850), (150, 850)]),
    }
    :spiral => Serpent {
      // The two sides have different corners, so where they touch they keep crossing.
      outline: coil(150.0, 170) + coil(F64(gap) - 150.0, 190).reversed(),
      spine: coil(0.0, 14)[1..14],
    }
    :knot => Serpent {
      outline: points([(0, 1200), (1600, 1200), (1600, 0), (400, 0), (400, 1800), (700, 1800)])
        + points([(700 + gap, 300), (1300, 300), (1300, 900), (0, 900)]),
      spine: points([(150, 1050), (1000, 1050), (1450, 600), (1000, 150), (550, 700), (550, 1500)]),
    }
  }
}

// Two turns of a spiral that closes in by 300 with each.
fn coil(offset: F64, steps: Size) -> List<Point> {
  List.filled_by(steps + 1, at => {
    turns = 2.0 * F64(at) / F64(steps)
    Point.near(direction(tau * turns) * (1000.0 + offset - 300.0 * turns))
  })
}

// The knot's front and back, as two loops. The front starts at `left`, and ends at the level `top`.
fn knot_halves(left: Int, top: Int) -> List<List<Point>> {
  [
    points([(left, 1200), (1600, 1200), (1600, top), (1300, top), (1300, 900), (left, 900)]),
    points([(1600, 0), (400, 0), (400, 1800), (700, 1800), (700, 300), (1600, 300)]),
  ]
}

type Offset = Int where 0 <= it <= 24

// ---- A body that comes back to itself

test "the route goes around a hairpin, however narrow the gap" {
  outline = [hairpin(300, 301, 601)]
  way = points([(100, 150), (1500, 150), (1850, 300), (1500, 450), (100, 450)])
  expect passes_in_order(outline, point(0, 100), way)
  expect passes_in_order(outline, point(-5000, 500), way.reversed())
}

test "the route goes around a hairpin whose sides touch" {
  var outline = [hairpin(300, 300, 600)]
  outline[0].dedup()
  way = points([(100, 150), (1500, 150), (1850, 300), (1500, 450), (100, 450)])
  expect passes_in_order(outline, point(0, 0), way)
}

test "the route follows the body, whether it clears itself, touches itself or overlaps" (
  meeting: Meeting,
  gap: Gap,
  angle: u16,
  is_mirrored: Bool,
  is_from_tail: Bool,
) {
  Serpent { outline, spine } = serpent(meeting, gap)
  flip = if is_mirrored { -1 } else { 1 }
  drawn = outline.map(corner => point(corner.x * flip, corner.y))
  var way = spine.map(spot => point(spot.x * flip, spot.y))
  if is_from_tail { way.reverse() }
  expect passes_in_order([drawn], if is_from_tail { way[0] } else { drawn[0] }, way, angle)
}

test "a crossing comes when it's first reached, from either end, and is no shortcut" (
  gap: Gap,
  angle: u16,
  is_backward: Bool,
) {
  var knot = serpent(:knot, gap).outline
  if is_backward { knot.reverse() }
  coil = [(1450, 600), (1000, 150)]
  way = points(
    each(
      [(150, 1050), (550, 1050), (1000, 1050)][..] + coil + [(550, 800), (550, 1300)],
      [(550, 1500), (550, 1050), (550, 600)][..] + coil[..].reversed() + [(800, 1050), (300, 1050)],
    )
  )
  expect passes_in_order([knot], way[0], way, angle)
}

// ---- The head

test "a head that's right beside the tail is still the start" {
  // The gap is at every offset from the grid.
  y = each(300..320)
  outline = [hairpin(y, y + 1, 620)]
  way = points([(100, 150), (1500, 150), (1500, 450), (100, 450)])
  expect passes_in_order(outline, point(0, y), way)
  expect passes_in_order(outline, point(0, y + 1), way.reversed())
}

test "a head that lies over the tail is still the start" {
  ring = points([(0, 1000), (0, 0), (2000, 0), (2000, 1200), (-200, 1200), (-200, 700)])
    + points([(1700, 700), (1700, 300), (300, 300), (300, 1000)])
  way = points([(150, 850), (150, 300), (1500, 150), (1500, 950), (400, 850), (-100, 850)])
  expect passes_in_order([ring], each(point(0, 1000), point(150, 900)), way)
}

test "a head on a speck that's too small for the grid leads to the nearest part" {
  parts = [rectangle(-900, 0, -600, 300), rectangle(0, 0, 5, 5), rectangle(200, 0, 900, 300)]
  expect passes_in_order(parts, point(0, 0), points([(300, 100), (800, 100), (-700, 100)]))
}

test "a head that a hole takes away still leads to the neck" {
  Serpent { outline, spine } = serpent(:hairpin, 0)
  way = points([(700, 150)]) + spine[1..]
  expect passes_in_order([outline, rectangle(0, 0, 600, 350)], point(0, 0), way)
}

// ---- Places that are thinner than the grid

test "the route follows a tongue that's thinner than the grid, though the tail is nearer" {
  tongue = points([(104, 300), (100, 680), (96, 300), (0, 300)])
  outline = [points([(0, 0)]) + bend_and_tail(300, 700, 1000) + tongue]
  way = points([(100, 150), (1500, 150), (1500, 850), (100, 850)])
  expect passes_in_order(outline, point(100, 680), way)
}

test "the route follows a neck that's thinner than the grid, though the tail is nearer" {
  throat = points([(900, 300), (900, 5), (300, 5), (300, 300), (0, 300)])
  outline = [points([(0, 0)]) + bend_and_tail(300, 350, 650) + throat]
  way = points([(150, 150), (1000, 150), (1500, 150), (1500, 500), (100, 500)])
  expect passes_in_order(outline, point(0, 0), way)
}

test "a body that's too thin has no route" {
  thread = Body([rectangle(0, 0, 900, 9)])
  expect from_head(Grid(thread, 20.0, 100.0), thread, point(0, 0)).is_empty()
}

// ---- Loops that are joined

test "the route goes through a twist, and from one loop into another that it touches" {
  back = bend_and_tail(300, 350, 650)
  outline: List<List<Point>> = each(
    [back + points([(1000, 300), (600, 0), (0, 0), (0, 300), (600, 300), (1000, 0)])],
    [back + points([(800, 300), (800, 0)]), rectangle(0, 0, 800, 300)],
  )
  way = points([(150, 150), (1200, 150), (1500, 150), (1500, 500), (100, 500)])
  expect passes_in_order(outline, point(0, 0), way)
}

// How deep a loop's end is in the next loop.
type Depth = Int where 0 <= it <= 240

// A head, and a coil in two halves that cross each other.
fn follows_loops(
  depth: Depth,
  angle: u16,
  starts: [u8; 4],
  are_backward: [Bool; 4],
  is_from_tail: Bool,
) -> Bool {
  head = geometry.circle(geometry.vec(-700.0, 1050.0), 300.0, 60)
  spot = points([(480, 820), (500, 1280), (460, 1280)])  // This hole runs through the crossing.
  var outline = knot_halves(-440 - depth, 300 - depth) + [spot]
  outline.insert(0, head)
  for at, edit corners in outline {
    start = Int(starts[at]) % corners.size
    corners = corners[start..] + corners[..start]
    if are_backward[at] { corners.reverse() }
  }

  coil = [(1450, 600), (1000, 150)]
  way = if is_from_tail {
    [(550, 1600), (550, 1050), (550, 600)][..]
      + coil[..].reversed()
      + [(800, 1050), (300, 1050), (-800, 1050)]
  } else {
    [(-800, 1050), (0, 1050), (550, 1050), (1000, 1050)][..] + coil + [(550, 800), (600, 1300)]
  }

  passes_in_order(outline, points(way)[0], points(way), angle)
}

test "loops are joined where one ends in another, and not where they cross" (
  depth: Depth,
  angle: u16,
  starts: [u8; 4],
  are_backward: [Bool; 4],
  is_from_tail: Bool,
) {
  expect follows_loops(depth, angle, starts, are_backward, is_from_tail)
}

test "loops that were drawn to touch are joined, though rounding parts them" {
  expect follows_loops(0, 570, [0; 4], [false; 4], each(false, true))
}

// ---- Coils, against their true distances

// How far an arc turns, in steps of 15 degrees, and the radius of its spine.
type Sweep = Int where -30 <= it <= 30
type Radius = Int where 200 <= it <= 700

// A serpent that's 300 wide, as the lines across it from head to tail.
fn ribs_of(arcs: [(Sweep, Radius)]) -> List<Edge> {
  var spine: List<(Vec, F64)> = [(geometry.vec(-600.0, 0.0), 0.0)]
  for (sweep, radius) in [(0, 600)][..] + arcs.map(arc => (Int(arc.0), Int(arc.1))) + [(0, 600)] {
    bend = tau / 24.0 * F64(sweep.sign())
    for _ in 0..if sweep == 0 { 6 } else { sweep.abs() } {
      (place, angle) = spine[spine.size - 1]
      spine.push((place + direction(angle + bend / 2.0) * (F64(radius) * tau / 24.0), angle + bend))
    }
  }

  spine.map(((place, angle)) => {
    half = direction(angle).perpendicular() * 150.0
    Edge { from: Point.near(place - half), to: Point.near(place + half) }
  })
}

fn loop_around(ribs: [Edge]) -> List<Point> {
  ribs.map(rib => rib.from) + ribs.map(rib => rib.to).reversed()
}

// How far it is from the head to each rib, by the shortest way through all of those before it.
fn distances_to(ribs: [Edge]) -> List<F64> {
  var reached: List<(Vec, F64)> = [(ribs[0].from.vec(), 0.0)], distances = List<F64>()
  for rib in ribs {
    reached = List.filled_by(9, lane => {
      place = rib.from.vec().mix(rib.to.vec(), F64(lane) / 8.0)
      ways = reached.map(((from, so_far)) => so_far + (place - from).length())
      (place, ways.min() else panic("there's a way"))
    })

    distances.push(reached.map(way => way.1).min() else panic("there's a lane"))
  }

  distances
}

// The farthest that the route falls back toward the head. A cell counts where it's first covered.
fn worst_setback(outline: [List<Point>], ribs: [Edge]) -> F64 {
  body = Body(outline)
  grid = Grid(body, 30.0, 100.0)
  distances = distances_to(ribs)
  slices = List.filled_by(ribs.size - 1, at => loop_around(ribs[at..at + 2]))
  var front = 0.0, worst = 0.0
  for cell in from_head(grid, body, ribs[0].from) {
    place = Point.near(grid.place_of(cell))
    slice = slices.find_where(corners => geometry.winding(corners, place) != 0)
    distance = distances[slice else panic("the route is on the body")]
    front = max(front, distance)
    worst = max(worst, front - distance)
  }

  worst
}

test "however a serpent coils over itself, each place comes when it's first reached" (
  arcs: [(Sweep, Radius); 4],
) {
  ribs = ribs_of(arcs)
  expect worst_setback([loop_around(ribs)], ribs) < 450.0
}

test "a coil in two loops is no shortcut, however far one curves along the other" {
  sweep = each(2, 5, 8, 11)
  ribs = ribs_of([(12, 500), (12, 590), (sweep, 680)])

  // The loops meet where the inner turn is clear of the outer one.
  expect worst_setback([loop_around(ribs[..25]), loop_around(ribs[24..])], ribs) < 450.0
}

// ---- Holes

type Notch = Int where 0 <= it <= 14

test "a hole never joins a hairpin's arms, even if it cuts through them" (
  x: Notch,
  width: Notch,
  ys: (Notch, Notch),
  overlaps: Bool,
  angle: u16,
  is_from_tail: Bool,
) {
  Serpent { outline, spine } = serpent(:hairpin, if overlaps { -40 } else { 0 })
  left = 200 + 40 * x
  hole = rectangle(left, 50 * ys.0, left + 8 + 40 * width, 50 * ys.1)
  way = if is_from_tail { spine.reversed() } else { spine }
  expect passes_in_order([outline, hole], way[0], way, angle, turned_blur)
}

type Fit = square | round | diamond | along_neck | along_tail

test "a hole never joins a crossing's arms, whether they're one loop or two" (
  fit: Fit,
  is_split: Bool,
  angle: u16,
  is_from_tail: Bool,
) {
  var outline: List<List<Point>> = if is_split {
    knot_halves(0, 200)
  } else {
    [serpent(:knot, 0).outline]
  }

  outline.push(match fit {
    :square => rectangle(400, 900, 700, 1200)
    :round => geometry.circle(geometry.vec(550.0, 1050.0), 150.0, 40)
    :diamond => geometry.circle(geometry.vec(550.0, 1050.0), 150.0, 4)
    :along_neck => rectangle(300, 900, 800, 1200)
    :along_tail => rectangle(450, 800, 650, 1300)
  })

  var way = serpent(:knot, 0).spine
  if is_from_tail { way.reverse() }
  expect passes_in_order(outline, way[0], way, angle, turned_blur)
}

test "the route goes round a slot that a hole cuts in from the edge" (width: Notch, angle: u16) {
  outline = [rectangle(0, 0, 2000, 1000), rectangle(0, 300, 1700, 308 + 20 * width)]
  way = points([(100, 150), (1500, 150), (1500, 850), (100, 850)])
  expect passes_in_order(outline, way[0], way, angle, turned_blur)
}

// ---- Lines

test "a line across the body neither joins nor parts it" (
  meeting: Meeting,
  gap: Gap,
  from: (Offset, Offset),
  to: (Offset, Offset),
  angle: u16,
) {
  Serpent { outline, spine } = serpent(meeting, gap)
  line = [from, to][..].map(((x, y)) => point(100 * x - 400, 100 * y - 400))
  way = spine.filter(spot => geometry.distance_to_loop(line, spot.vec()) > 40.0)
  if way.is_empty() { return }
  expect passes_in_order([outline, line], way[0], way, angle, turned_blur)
}

test "a tongue or a neck that's only a line is followed, though the tail is nearer" (angle: u16) {
  back = points([(500, 0)]) + bend_and_tail(300, 350, 650) + [point(500, 300)]
  front: List<List<Point>> = each(
    [points([(100, 300), (500, 150)])],
    [points([(100, 300), (200, 250)]), points([(200, 250), (600, 150)])],
    [rectangle(0, 0, 200, 330), points([(200, 150), (500, 150)])],
  )
  way = points([(700, 100), (1500, 150), (1500, 500), (100, 500)])
  expect passes_in_order(front + [back], point(100, 300), way, angle)
}

test "a tongue that lies across the tail leads to the head, however it's drawn" (angle: u16) {
  body = points([(0, 300), (0, 0)]) + bend_and_tail(300, 600, 900)
  outline: List<List<Point>> = each(
    [points([(200, 1200), (200, 300)]), copy body],
    [points([(200, 1200), (200, 200)]), copy body],
    [points([(200, 1200), (196, 300), (204, 300)]), copy body],
    [points([(200, 1200), (196, 300)]) + body + [point(204, 300)]],
    [points([(200, 1200), (200, 300)]) + body + [point(200, 300)]],
  )
  way = points([(100, 150), (1500, 150), (1500, 750), (100, 750)])
  expect passes_in_order(outline, outline[0][0], way, angle)
}

// ---- Separate parts, against a plain model

test "separate humps are each finished before the next" {
  humps = [rectangle(1000, 0, 1300, 300), rectangle(0, 0, 300, 2000), rectangle(500, 0, 800, 900)]
  way = points([(150, 100), (150, 1900), (650, 800), (1150, 100)])
  expect passes_in_order(humps, point(0, 0), way)
}

data Disk { center: Vec, radius: F64 }

fn Disk.gap(self, other: Disk) -> F64 { (@center - other.center).length() - @radius - other.radius }

fn Disk.nearest_to(self, other: Disk) -> Vec {
  @center.mix(other.center, @radius / (other.center - @center).length())
}

// How far each disk is from the first one's center, by the narrowest gaps. It's none if there's a
// choice between gaps that differ by less than `margin`.
fn distances_by_links(disks: [Disk], margin: F64) -> List<F64>? {
  var reached = Map.of_pairs([(0, (disks[0].center, 0.0))])
  while reached.size < disks.size {
    var gaps = List<(F64, Int, Int)>()
    for from, _ in reached {
      for to, disk in disks {
        if not reached.has(to) { gaps.push((disks[from].gap(disk), from, to)) }
      }
    }

    gaps.sort_by(gap => gap.0)
    (width, from, to) = gaps[0]
    if gaps.size > 1 and gaps[1].0 < width + margin { return none }
    (entrance, so_far) = reached.get(from) else panic("it was reached")
    across = (disks[from].nearest_to(disks[to]) - entrance).length()
    reached[to] = (disks[to].nearest_to(disks[from]), so_far + across + width)
  }

  List.filled_by(disks.size, at => (reached.get(at) else panic("they all were")).1)
}

test "parts are filled one by one, in order of how far they are by the narrowest gaps" (
  drawn: [(Offset, Offset, Offset); 7],
) {
  var disks = List<Disk>()
  for (x, y, size) in drawn {
    disk = Disk { center: geometry.vec(F64(x), F64(y)) * 100.0, radius: 60.0 + 20.0 * F64(size) }
    if disks.all(other => other.gap(disk) > 3.0) { disks.push(disk) }
  }

  distances = distances_by_links(disks, 40.0) else return
  body = Body(disks.map(disk => geometry.circle(disk.center, disk.radius, 60)))
  grid = Grid(body, 20.0, 100.0)
  var visited = from_head(grid, body, Point.near(disks[0].center)).filter_map(cell => {
    disks.find_where(disk => (grid.place_of(cell) - disk.center).length() < disk.radius)
  })

  visited.dedup()
  expect visited.size == disks.size

  // A way along the grid's eight directions may be 8% longer than a straight one.
  for at in 1..visited.size {
    expect distances[visited[at - 1]] < 1.09 * distances[visited[at]] + 60.0
  }
}
