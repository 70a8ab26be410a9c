// The way from head to tail. It follows the body, so a tail that curls back to the head is still
// last.
//
// The grid can't see a part that's thinner than its cells, such as a tongue or the tip of a nose.
// So the way may also run along the outline, from post to post. That also takes it straight on
// where the body crosses itself, since it can only step over the outline by a post's *stile*.
//
// A *stop* is a cell, a post or a stile. The cells are numbered first, and then each post and its
// stile.
import ./body { Body }
import ./field { Field }
import ./geometry { Edge, Point, Vec, edge_at, turn }

const straight_cost = 5
const diagonal_cost = 7

// A stile costs more than any path that takes none, so it's never a shortcut. But this doesn't
// count in how far a cell is from the head, so a crossing is laid when it's first reached.
const stile_cost = 1 << 27

// A step off the bed costs more than any path on it, so a gap is only crossed to reach a part of
// the outline that isn't joined to the rest.
const gap_cost = 1 << 38

// Posts that are up to this many cells apart along a loop are in the same run.
const run_gap = 4.0

data Step { cost: Int, stop: Int }

// The cells of this body's empty bed, in order of how far it is to them from the head.
pub fn from_head(bed: Field, body: Body, head: Point) -> List<u32> {
  least = least_clearance(bed)
  total = bed.clearances.count(clearance => clearance > least)
  fence = Fence(bed, body)

  var order = List<u32>(), frontier = Heap<Step>()
  var costs = List.filled(fence.stop(fence.posts.size), Int.max_value())
  under_head = bed.cell_at(head.vec())
  start = if bed.clearances[under_head] > least { under_head } else { fence.nearest(head.vec()) }
  offer(edit frontier, edit costs, Step { cost: 0, stop: start })

  // A head that's in an overlap is on the part whose edge is nearest.
  if fence.is_overlap(bed, under_head) {
    offer(edit frontier, edit costs, Step { cost: 0, stop: fence.nearest(head.vec()) })
  }

  while order.size < total {
    Step { cost, stop } = frontier.pop(is_sooner) else panic("every cell can be reached")
    if cost > costs[stop] { continue }
    if fence.links.get(stop) is some(links) {
      for link in links {
        offer(edit frontier, edit costs, Step { ..link, cost: cost + link.cost })
      }
    }

    if stop >= fence.first { continue }
    if bed.clearances[stop] > least { order.push(u32(stop)) }
    bed.each_neighbor(stop, (next, is_diagonal) => {
      length = if is_diagonal { diagonal_cost } else { straight_cost }
      arrival = cost + if bed.clearances[next] > least { length } else { length * gap_cost }
      offer(edit frontier, edit costs, Step { cost: arrival, stop: next })
    })
  }

  if not body.overlaps.is_empty() {
    order.sort_by_int(cell => costs[cell] - costs[cell] % gap_cost + costs[cell] % stile_cost)
  }

  order
}

// With this much clearance at both ends, no step can pass through the outline.
fn least_clearance(bed: Field) -> F32 { F32(0.75 * bed.spacing) }

fn offer(edit frontier: Heap<Step>, edit costs: [Int], step: Step) {
  if step.cost >= costs[step.stop] { return }
  costs[step.stop] = step.cost
  frontier.push(step, is_sooner)
}

fn is_sooner(a: Step, b: Step) -> Bool { a.cost < b.cost }

// `side` is the edge's number in its loop.
data Post { side: Int, edge: Edge, place: Vec }

// Posts along the outline, at most a cell apart. `first` is the first one's number, and `links` has
// each step that starts or ends at one.
type Fence {
  first: Int,
  overlaps: Rows,
  posts: List<Post> = [],
  links: Map<Int, List<Step>> = Map(),
}

fn Fence.new(bed: Field, body: Body) -> Fence {
  var fence = Fence { first: bed.clearances.size, overlaps: Rows(bed, body.overlaps) }
  for corners in body.outline {
    wall = Wall { corners, rows: Rows(bed, [copy corners]) }
    posts = List.filled_by(corners.size, side => posts_on(corners, side, bed.spacing)).join([])
    is_crossing = fence.crossings(bed, wall, posts)
    for at, post in posts {
      next = (at + 1) % posts.size
      (stop, next_stop) = (fence.stop(fence.posts.size + at), fence.stop(fence.posts.size + next))
      fence.join(stop, next_stop, (posts[next].place - post.place).length() / bed.spacing)
      fence.join_to_bed(bed, wall, stop, post, is_crossing[at])
    }

    fence.posts.append(posts)
  }

  fence
}

fn Fence.stop(self, post: Int) -> Int { @first + 2 * post }

fn Fence.is_overlap(self, bed: Field, cell: Int) -> Bool { @overlaps.winding(bed, cell) != 0 }

fn posts_on(corners: [Point], side: Int, spacing: F64) -> List<Post> {
  edge = edge_at(corners, side)
  count = geometry.whole((edge.length() / spacing).ceil())
  List.filled_by(count, at => {
    Post { side, edge, place: edge.from.vec().mix(edge.to.vec(), (F64(at) + 0.5) / F64(count)) }
  })
}

// If no other edge is nearer to a cell, there's no gap between it and the post's. But rounding may
// part two loops that were drawn to touch, and then the way would take a stile instead.
fn Fence.cells_beside(self, bed: Field, wall: Wall, post: Post) -> List<Int> {
  bed.block(bed.cell_at(post.place), 2).filter(cell => {
    clearance = bed.clearances[cell]
    if clearance <= least_clearance(bed) { return false }
    may_be_parted = not @overlaps.edges.is_empty() and wall.rows.winding(bed, cell) == 0
    post.edge.distance(bed.place_of(cell)) < F64(clearance) + if may_be_parted { 1.5 } else { 0.1 }
  })
}

// Whether a cell that's on the bed is part of more than this one layer of the body.
fn Fence.is_shared(self, bed: Field, wall: Wall, cell: Int) -> Bool {
  @is_overlap(bed, cell) or wall.rows.winding(bed, cell) == 0
}

// Whether each of a loop's posts is where it crosses another part. A loop that only touches another
// is joined to it, and so is one that turns back inside it, as a neck does in a head.
fn Fence.crossings(self, bed: Field, wall: Wall, posts: [Post]) -> List<Bool> {
  var is_crossing = List.filled(posts.size, false)
  if @overlaps.edges.is_empty() { return is_crossing }

  beside = posts.map(post => @cells_beside(bed, wall, post))
  is_shared = beside.map(cells => cells.any(cell => @is_shared(bed, wall, cell)))
  for run in onward_runs(posts, is_shared, run_gap * bed.spacing) {
    if run.any(at => beside[at].any(cell => @is_overlap(bed, cell))) {
      for at in run { is_crossing[at] = true }
    }
  }

  is_crossing
}

// The indexes of a loop's chosen posts, split wherever it's more than `gap` from one to the next.
// Runs that turn back are left out.
fn onward_runs(posts: [Post], is_chosen: [Bool], gap: F64) -> List<List<Int>> {
  var found = List<List<Int>>(), run = List<Int>(), since_chosen = 0.0
  for at, post in posts {
    if is_chosen[at] {
      run.push(at)
      since_chosen = 0.0
    }

    since_chosen += (posts[(at + 1) % posts.size].place - post.place).length()
    if since_chosen > gap { found.push(replace(edit run, [])) }
  }

  // The last run goes on past the loop's start. If it's the only one, it has no ends to compare.
  if found.is_empty() { return [run] }
  found[0] = run + copy found[0]
  found.filter(each => not each.is_empty() and not turns_back(posts, each, gap))
}

// Whether the loop leaves this run at more than 120 degrees to the way that it came.
fn turns_back(posts: [Post], run: [Int], gap: F64) -> Bool {
  heading(posts, run[0], -1, gap).dot(heading(posts, run[run.size - 1], 1, gap)) < -0.5
}

// Which way the loop runs, `gap` before or after a post. The grid may miss a shallow overlap's
// sides.
fn heading(posts: [Post], start: Int, step: Int, gap: F64) -> Vec {
  var at = start
  for _ in 1..posts.size {
    at = (at + step).floor_mod(posts.size)
    if (posts[at].place - posts[start].place).length() > gap { break }
  }

  edge = posts[at].edge
  edge.to.minus(edge.from).vec() / edge.length()
}

fn Fence.join_to_bed(edit self, bed: Field, wall: Wall, stop: Int, post: Post, is_crossing: Bool) {
  @links.get_or_insert(stop, []).push(Step { cost: gap_cost, stop: bed.cell_at(post.place) })
  cells = @cells_beside(bed, wall, post)
  has_stile = is_crossing or cells.any(cell => @is_overlap(bed, cell))
  if has_stile { @join(stop, stop + 1, 0.0, toll: stile_cost) }
  for cell in cells {
    cells_apart = (bed.place_of(cell) - post.place).length() / bed.spacing
    is_barred =
      wall.turns_its_back(post.side, bed, cell) or (is_crossing and @is_shared(bed, wall, cell))
    if not is_barred { @join(stop, cell, cells_apart) }
    if has_stile { @join(cell, stop + 1, cells_apart, toll: stile_cost) }
  }
}

// The toll is only paid on the way from a to b.
fn Fence.join(edit self, a: Int, b: Int, cells_apart: F64, toll: Int = 0) {
  cost = geometry.whole((F64(straight_cost) * cells_apart).ceil())
  @links.get_or_insert(a, []).push(Step { cost: cost + toll, stop: b })
  @links.get_or_insert(b, []).push(Step { cost, stop: a })
}

// The nearest post on the nearest edge. The nearest of all could be across a narrow gap. Of edges
// that touch there, the first counts, since an outline starts at its head.
fn Fence.nearest(self, place: Vec) -> Int {
  nearest = @posts.min_by(post => post.edge.distance(place)) else panic("an outline has an edge")
  found = @posts.find_min_by(post => (post.edge != nearest.edge, (post.place - place).length()))
  @stop(found else panic("so it has"))
}

// The edges of some loops, by each row of the grid that they reach.
type Rows { edges: Map<Int, List<Edge>> }

fn Rows.new(bed: Field, loops: [List<Point>]) -> Rows {
  var edges = Map<Int, List<Edge>>()
  for edge in loops.flat_map(corners => geometry.edges(corners)) {
    from = bed.cell_at(edge.from.vec()) / bed.columns
    to = bed.cell_at(edge.to.vec()) / bed.columns
    for row in min(from, to)..=max(from, to) { edges.get_or_insert(row, []).push(edge) }
  }

  Rows { edges }
}

fn Rows.winding(self, bed: Field, cell: Int) -> Int {
  in_row = @edges.get(cell / bed.columns) else return 0
  point = Point.near(bed.place_of(cell))
  in_row.sum(edge => edge.winding(point))
}

// One of the outline's loops.
type Wall { corners: [Point], rows: Rows }

// Where the body touches or overlaps itself, an edge has bed on both sides. Its own part is on the
// side that the loop winds around, and this says whether a cell beside it is in the other part.
fn Wall.turns_its_back(self, side: Int, bed: Field, cell: Int) -> Bool {
  point = Point.near(bed.place_of(cell))
  inward = @rows.winding(bed, cell)
  if inward.abs() > 1 { return true }  // It's in both parts.

  // A cell that's beyond an end of the edge is just as near to the next one.
  edge = edge_at(@corners, side)
  along = edge.to.minus(edge.from).vec()
  first = side - Int(point.minus(edge.from).vec().dot(along) <= 0.0)
  last = side + Int(point.minus(edge.to).vec().dot(along) >= 0.0)
  for near in first..=last {
    Edge { from, to } = edge_at(@corners, near.floor_mod(@corners.size))
    if turn(from, to, point) * inward < 0 { return true }
  }

  false
}
