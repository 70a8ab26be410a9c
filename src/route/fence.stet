// Puts up the posts along the outline, and joins each to the cells of its own stretch of the body.
import ../body { Body, Loop }
import ../geometry { Edge, Point, Segment, Vec, edge_at, rounding_drift, turn }
import ../grid { Grid }
import ./crossings { Crossings }
import ./holes { Holes }
import ./lines
import ./post { Post, posts_on, runs }
import ./sheets { Sheets }
import ./windings { Windings }

// A clearance is kept as an F32, so it may differ a little from the same distance worked out again.
// A tenth of a unit is more than that, and far less than a gap of one unit.
const clearance_noise = 0.1

// The posts of each of the outline's loops, as they were written.
pub fn around(grid: Grid, body: Body, holes: Holes, sheets: Sheets, head: Vec) -> List<List<Post>> {
  tongue = lines.tongue_under(head, grid, body)
  solid_count = body.loops.count(each => each.kind is :solid)
  body.as_written().map(own => {
    if own.kind is :line(_) {
      return lines.posts_along(own, grid, is_under_head: own.rank == tongue)
    }

    may_meet_others = own.kind is :solid and solid_count > 1
    fence = Fence {
      grid,
      body,
      holes,
      sheets,
      own,
      may_meet_others,
      windings: Windings(grid, own.corners),
    }

    fence.posts()
  })
}

// One of the outline's loops, while its posts are being joined to the cells beside them.
type Fence {
  grid: read Grid,
  body: read Body,
  holes: read Holes,
  sheets: read Sheets,
  own: read Loop,
  may_meet_others: Bool,  // whether it's one of several that add to the body
  windings: Windings,
}

// Each post starts out joined to all of the cells beside it, and each later pass takes some away.
fn Fence.posts(self) -> List<Post> {
  var posts = posts_on(@own.rank, @own.corners, @grid.spacing)
  for edit post in posts {
    post.is_cut = @holes.cut(@own, post.span)
    if not post.is_cut { post.cells = @cells_beside(post) }
  }

  // This comes first, since it tells where the loops meet by all of those cells.
  if @may_meet_others {
    meetings = Crossings { body: @body, sheets: @sheets, own: @own, spacing: @grid.spacing }
    meetings.separate(edit posts, cell => @is_shared(cell))
  }

  lines.loosen(edit posts, @windings, @grid.spacing)
  for edit post in posts {
    post.cells = post.cells.filter(cell => @is_in_stretch(post, cell))
  }

  if @own.kind is :hole { cut_unjoined_runs(edit posts) }
  posts
}

// If no other edge is nearer to a cell, there's no gap between it and the post's. But rounding may
// part two loops that were drawn to touch, and then the route would take a stile instead.
fn Fence.cells_beside(self, post: Post) -> List<Int> {
  @grid.block(@grid.cell_at(post.place), 2).filter(cell => {
    if not @grid.is_inside(cell) { return false }
    may_be_parted = @may_meet_others and @windings.at_cell(cell) == 0
    post.edge.distance(@grid.place_of(cell))
      < F64(@grid.clearances[cell]) + if may_be_parted { rounding_drift } else { clearance_noise }
  })
}

// Whether a cell of the body is in more than just this one layer.
fn Fence.is_shared(self, cell: Int) -> Bool {
  @sheets.is_overlap[cell] or @windings.at_cell(cell) == 0
}

// Whether a step from the post to a cell beside it is sure to keep to the post's own stretch.
fn Fence.is_in_stretch(self, post: Post, cell: Int) -> Bool {
  step = Segment { from: post.place, to: @grid.place_of(cell) }
  not (@turns_its_back(post.side, cell) or @sheets.is_overlap[cell] or @holes.cut(@own, step))
}

// Where the body touches or overlaps itself, an edge has body on both sides. Its own stretch is on
// the side that the loop winds around, and this says whether a cell beside it is in the other
// stretch.
fn Fence.turns_its_back(self, side: Int, cell: Int) -> Bool {
  point = Point.near(@grid.place_of(cell))
  inward = @windings.at_cell(cell)

  // A cell that's beyond an end of the edge is just as near to the next one.
  edge = edge_at(@own.corners, side)
  along = edge.to.minus(edge.from).vec()
  first = side - Int(point.minus(edge.from).vec().dot(along) <= 0.0)
  last = side + Int(point.minus(edge.to).vec().dot(along) >= 0.0)
  for near in first..=last {
    Edge { from, to } = edge_at(@own.corners, near.floor_mod(@own.corners.size))
    if turn(from, to, point) * inward < 0 { return true }
  }

  false
}

// Without a cell, there's no telling which stretch a hole's edge is in.
fn cut_unjoined_runs(edit posts: [Post]) {
  uncut = runs(posts, posts.map(post => not post.is_cut), 0.0).found
  for run in uncut {
    if run.all(at => posts[at].cells.is_empty()) {
      for at in run { posts[at].is_cut = true }
    }
  }
}
