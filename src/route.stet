// The way from head to tail. It follows the body, so a tail that curls back to the head is still
// last.
//
// The grid can't see a part that's thinner than its cells, such as a tongue or the tip of a nose.
// So the way may also run along the outline, from post to post. A *stop* is a cell or a post, and
// the posts are numbered after the cells.
import ./field { Field }
import ./geometry { Edge, Point, Vec, edge_at, turn }

const straight_cost = 5
const diagonal_cost = 7

// A step off the bed costs more than any path on it, so a gap is only crossed to reach a part of
// the outline that isn't joined to the rest.
const gap_cost = 1 << 30

data Step { cost: Int, stop: Int }

// The cells of this outline's empty bed, in order of how far it is to them from the head.
pub fn from_head(bed: Field, outline: [List<Point>], head: Point) -> List<u32> {
  least = least_clearance(bed)
  total = bed.clearances.count(clearance => clearance > least)
  fence = Fence(bed, outline)

  var order = List<u32>(), frontier = Heap<Step>()
  var costs = List.filled(fence.first + fence.posts.size, Int.max_value())
  under_head = bed.cell_at(head.vec())
  start = if bed.clearances[under_head] > least { under_head } else { fence.nearest(head.vec()) }
  offer(edit frontier, edit costs, Step { cost: 0, stop: start })
  while order.size < total {
    Step { cost, stop } = frontier.pop(is_sooner) else panic("every cell can be reached")
    if cost > costs[stop] { continue }
    if fence.links.get(stop) is some(links) {
      for link in links {
        offer(edit frontier, edit costs, Step { ..link, cost: cost + link.cost })
      }
    }

    if stop >= fence.first { continue }
    if bed.clearances[stop] > least { order.push(u32(stop)) }
    bed.each_neighbor(stop, (next, is_diagonal) => {
      length = if is_diagonal { diagonal_cost } else { straight_cost }
      arrival = cost + if bed.clearances[next] > least { length } else { length * gap_cost }
      offer(edit frontier, edit costs, Step { cost: arrival, stop: next })
    })
  }

  order
}

// With this much clearance at both ends, no step can pass through the outline.
fn least_clearance(bed: Field) -> F32 { F32(0.75 * bed.spacing) }

fn offer(edit frontier: Heap<Step>, edit costs: [Int], step: Step) {
  if step.cost >= costs[step.stop] { return }
  costs[step.stop] = step.cost
  frontier.push(step, is_sooner)
}

fn is_sooner(a: Step, b: Step) -> Bool { a.cost < b.cost }

// `side` is the edge's number in its loop.
data Post { side: Int, edge: Edge, place: Vec }

// Posts along the outline, at most a cell apart. `first` is the first one's number, and `links` has
// each step that starts or ends at one.
type Fence { first: Int, posts: List<Post> = [], links: Map<Int, List<Step>> = Map() }

fn Fence.new(bed: Field, outline: [List<Point>]) -> Fence {
  var fence = Fence { first: bed.clearances.size }
  for corners in outline {
    wall = Wall(bed, corners)
    posts = List.filled_by(corners.size, side => posts_on(corners, side, bed.spacing)).join([])
    start = fence.first + fence.posts.size
    for at, post in posts {
      next = (at + 1) % posts.size
      fence.join(start + at, start + next, (posts[next].place - post.place).length() / bed.spacing)
      fence.join_to_bed(bed, wall, start + at, post)
    }

    fence.posts.append(posts)
  }

  fence
}

fn posts_on(corners: [Point], side: Int, spacing: F64) -> List<Post> {
  edge = edge_at(corners, side)
  count = geometry.whole((edge.length() / spacing).ceil())
  List.filled_by(count, at => {
    Post { side, edge, place: edge.from.vec().mix(edge.to.vec(), (F64(at) + 0.5) / F64(count)) }
  })
}

fn Fence.join_to_bed(edit self, bed: Field, wall: Wall, stop: Int, post: Post) {
  under = bed.cell_at(post.place)
  @links.get_or_insert(stop, []).push(Step { cost: gap_cost, stop: under })
  for cell in bed.block(under, 2) {
    // If no other edge is nearer to the cell, there's no gap between it and this one.
    place = bed.place_of(cell)
    clearance = bed.clearances[cell]
    if clearance > least_clearance(bed)
        and post.edge.distance(place) < F64(clearance) + 0.1
        and not wall.turns_its_back(post.side, bed, cell) {
      @join(stop, cell, (place - post.place).length() / bed.spacing)
    }
  }
}

fn Fence.join(edit self, a: Int, b: Int, cells_apart: F64) {
  cost = geometry.whole((F64(straight_cost) * cells_apart).ceil())
  @links.get_or_insert(a, []).push(Step { cost, stop: b })
  @links.get_or_insert(b, []).push(Step { cost, stop: a })
}

// The nearest post on the nearest edge. The nearest of all could be across a narrow gap. Of edges
// that touch there, the first counts, since an outline starts at its head.
fn Fence.nearest(self, place: Vec) -> Int {
  nearest = @posts.min_by(post => post.edge.distance(place)) else panic("an outline has an edge")
  found = @posts.find_min_by(post => (post.edge != nearest.edge, (post.place - place).length()))
  @first + (found else panic("so it has"))
}

// One of the outline's loops, with the edges that reach each row of the grid.
type Wall { corners: [Point], edges_by_row: Map<Int, List<Edge>> }

fn Wall.new(bed: Field, corners: [Point]) -> Wall {
  var edges_by_row = Map<Int, List<Edge>>()
  for edge in geometry.edges(corners) {
    from = bed.cell_at(edge.from.vec()) / bed.columns
    to = bed.cell_at(edge.to.vec()) / bed.columns
    for row in min(from, to)..=max(from, to) { edges_by_row.get_or_insert(row, []).push(edge) }
  }

  Wall { corners, edges_by_row }
}

// Where the body touches or overlaps itself, an edge has bed on both sides. Its own part is on the
// side that the loop winds around, and this says whether a cell beside it is in the other part.
fn Wall.turns_its_back(self, side: Int, bed: Field, cell: Int) -> Bool {
  point = Point.near(bed.place_of(cell))
  in_row = @edges_by_row.get(cell / bed.columns) else return false
  inward = in_row.sum(edge => edge.winding(point)).sign()

  // A cell that's beyond an end of the edge is just as near to the next one.
  edge = edge_at(@corners, side)
  along = edge.to.minus(edge.from).vec()
  first = side - Int(point.minus(edge.from).vec().dot(along) <= 0.0)
  last = side + Int(point.minus(edge.to).vec().dot(along) >= 0.0)
  for near in first..=last {
    Edge { from, to } = edge_at(@corners, near.floor_mod(@corners.size))
    if turn(from, to, point) * inward < 0 { return true }
  }

  false
}
