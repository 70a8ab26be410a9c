// Posts along the outline, at most a cell apart, and the cells that each one is joined to.
import ./body { Body }
import ./field { Field }
import ./geometry { Edge, Point, Segment, Vec, edge_at, turn }

// Posts that are up to this many cells apart along a loop are in the same run.
const run_gap = 4.0

pub data Post {
  owner: Size,  // its loop's index in the outline
  side: Int,    // its edge's number in that loop
  edge: Edge,
  mark: F64,  // how far along the loop it is
  place: Vec,
  span: Segment,  // the part of the edge that it stands for
  cells: List<Int> = [],
}

// The posts of each of the outline's loops. `is_overlap` says which cells are several layers deep.
pub fn around(bed: Field, body: Body, is_overlap: [Bool]) -> List<List<Post>> {
  List.filled_by(body.outline.size, index => {
    corners = body.outline[index]
    Wall { bed, body, is_overlap, index, corners, rows: Rows(bed, corners) }.posts()
  })
}

// One of the outline's loops.
type Wall {
  bed: read Field,
  body: read Body,
  is_overlap: [Bool],
  index: Size,
  corners: [Point],
  rows: Rows,
}

fn Wall.posts(self) -> List<Post> {
  var posts = posts_on(@index, @corners, @bed.spacing)
  beside = posts.map(post => @cells_beside(post))
  is_crossing = @crossings(posts, beside)
  for at, edit post in posts {
    post.cells = beside[at].filter(cell => {
      is_barred = @turns_its_back(post.side, cell) or (is_crossing[at] and @is_shared(cell))
      not (is_barred or @is_overlap[cell])
    })
  }

  posts
}

fn posts_on(owner: Size, corners: [Point], spacing: F64) -> List<Post> {
  var posts = List<Post>(), start = 0.0
  for side, edge in geometry.edges(corners) {
    count = geometry.whole((edge.length() / spacing).ceil())
    (from, to) = (edge.from.vec(), edge.to.vec())
    for at in 0..count {
      (share, half) = ((F64(at) + 0.5) / F64(count), 0.5 / F64(count))
      place = from.mix(to, share)
      span = Segment { from: from.mix(to, share - half), to: from.mix(to, share + half) }
      posts.push(Post { owner, side, edge, mark: start + share * edge.length(), place, span })
    }

    start += edge.length()
  }

  posts
}

// If no other edge is nearer to a cell, there's no gap between it and the post's. But rounding may
// part two loops that were drawn to touch, and then the way would take a stile instead.
fn Wall.cells_beside(self, post: Post) -> List<Int> {
  @bed.block(@bed.cell_at(post.place), 2).filter(cell => {
    if not @bed.is_on_bed(cell) { return false }
    may_be_parted = not @body.overlaps.is_empty() and @rows.winding(@bed, cell) == 0
    post.edge.distance(@bed.place_of(cell))
      < F64(@bed.clearances[cell]) + if may_be_parted { 1.5 } else { 0.1 }
  })
}

// Whether a cell that's on the bed is part of more than this one layer of the body.
fn Wall.is_shared(self, cell: Int) -> Bool { @is_overlap[cell] or @rows.winding(@bed, cell) == 0 }

// Whether each of a loop's posts is where it crosses another part. A loop that only touches another
// is joined to it, and so is one that turns back inside it, as a neck does in a head.
fn Wall.crossings(self, posts: [Post], beside: [List<Int>]) -> List<Bool> {
  var is_crossing = List.filled(posts.size, false)
  if @body.overlaps.is_empty() { return is_crossing }

  is_shared = beside.map(cells => cells.any(cell => @is_shared(cell)))
  for run in onward_runs(posts, is_shared, run_gap * @bed.spacing) {
    if run.any(at => beside[at].any(cell => @is_overlap[cell])) {
      for at in run { is_crossing[at] = true }
    }
  }

  is_crossing
}

// The indexes of a loop's chosen posts, split wherever it's more than `gap` from one to the next.
// Runs that turn back are left out.
fn onward_runs(posts: [Post], is_chosen: [Bool], gap: F64) -> List<List<Int>> {
  var found = List<List<Int>>(), run = List<Int>(), since_chosen = 0.0
  for at, post in posts {
    if is_chosen[at] {
      run.push(at)
      since_chosen = 0.0
    }

    since_chosen += (posts[(at + 1) % posts.size].place - post.place).length()
    if since_chosen > gap { found.push(replace(edit run, [])) }
  }

  // The last run goes on past the loop's start. If it's the only one, it has no ends to compare.
  if found.is_empty() { return [run] }
  found[0] = run + copy found[0]
  found.filter(each => not each.is_empty() and not turns_back(posts, each, gap))
}

// Whether the loop leaves this run at more than 120 degrees to the way that it came.
fn turns_back(posts: [Post], run: [Int], gap: F64) -> Bool {
  heading(posts, run[0], -1, gap).dot(heading(posts, run[run.size - 1], 1, gap)) < -0.5
}

// Which way the loop runs, `gap` before or after a post. The grid may miss a shallow overlap's
// sides.
fn heading(posts: [Post], start: Int, step: Int, gap: F64) -> Vec {
  var at = start
  for _ in 1..posts.size {
    at = (at + step).floor_mod(posts.size)
    if (posts[at].place - posts[start].place).length() > gap { break }
  }

  edge = posts[at].edge
  edge.to.minus(edge.from).vec() / edge.length()
}

// Where the body touches or overlaps itself, an edge has bed on both sides. Its own part is on the
// side that the loop winds around, and this says whether a cell beside it is in the other part.
fn Wall.turns_its_back(self, side: Int, cell: Int) -> Bool {
  point = Point.near(@bed.place_of(cell))
  inward = @rows.winding(@bed, cell)

  // A cell that's beyond an end of the edge is just as near to the next one.
  edge = edge_at(@corners, side)
  along = edge.to.minus(edge.from).vec()
  first = side - Int(point.minus(edge.from).vec().dot(along) <= 0.0)
  last = side + Int(point.minus(edge.to).vec().dot(along) >= 0.0)
  for near in first..=last {
    Edge { from, to } = edge_at(@corners, near.floor_mod(@corners.size))
    if turn(from, to, point) * inward < 0 { return true }
  }

  false
}

// The edges of a loop, by each row of the grid that they reach.
type Rows { edges: Map<Int, List<Edge>> }

fn Rows.new(bed: Field, corners: [Point]) -> Rows {
  var edges = Map<Int, List<Edge>>()
  for edge in geometry.edges(corners) {
    from = bed.cell_at(edge.from.vec()) / bed.columns
    to = bed.cell_at(edge.to.vec()) / bed.columns
    for row in min(from, to)..=max(from, to) { edges.get_or_insert(row, []).push(edge) }
  }

  Rows { edges }
}

fn Rows.winding(self, bed: Field, cell: Int) -> Int {
  in_row = @edges.get(cell / bed.columns) else return 0
  point = Point.near(bed.place_of(cell))
  in_row.sum(edge => edge.winding(point))
}
