// Posts along the outline, at most a cell apart, and the cells that each one is joined to.
import ../body { Body, Loop }
import ../grid { Grid }
import ../geometry { Edge, Point, Segment, Vec, edge_at, turn }
import ./holes { Holes }
import ./lines
import ./post { Post, Runs, beyond, posts_on, run_gap, runs }
import ./sheets { Sheets }
import ./windings { Windings }

// The posts of each of the outline's loops, as they were written.
pub fn around(grid: Grid, body: Body, holes: Holes, sheets: Sheets, head: Vec) -> List<List<Post>> {
  tongue = lines.tongue_under(head, grid, body)
  solid_count = body.loops.count(each => each.kind is :solid)
  body.as_written().map(own => {
    if own.kind is :line(_) {
      return lines.posts_along(own, grid, is_under_head: own.rank == tongue)
    }

    may_meet_others = own.kind is :solid and solid_count > 1
    fence = Fence {
      grid,
      body,
      holes,
      sheets,
      own,
      may_meet_others,
      windings: Windings(grid, own.corners),
    }

    fence.joined(posts_on(own.rank, own.corners, grid.spacing))
  })
}

// One of the outline's loops, while its posts are being joined to the cells beside them.
type Fence {
  grid: read Grid,
  body: read Body,
  holes: read Holes,
  sheets: read Sheets,
  own: read Loop,
  may_meet_others: Bool,  // whether it's one of several that add to the body
  windings: Windings,
}

fn Fence.joined(self, take posts: List<Post>) -> List<Post> {
  for edit post in posts { post.is_cut = @holes.cut(@own, post.span) }
  beside = posts.map(post => if post.is_cut { List<Int>() } else { @cells_beside(post) })
  is_crossing = @crossings(posts, beside)
  for at, edit post in posts {
    post.cells = beside[at].filter(cell => {
      is_barred = @turns_its_back(post.side, cell) or (is_crossing[at] and @is_shared(cell))
      step = Segment { from: post.place, to: @grid.place_of(cell) }
      not (is_barred or @sheets.is_overlap[cell] or @holes.cut(@own, step))
    })
  }

  lines.loosen(edit posts, @windings, @grid.spacing)

  // Without a cell, there's no telling which stretch a hole's edge is in.
  if @own.kind is :hole {
    for run in runs(posts, posts.map(post => not post.is_cut), 0.0).found {
      if run.all(at => posts[at].cells.is_empty()) {
        for at in run { posts[at].is_cut = true }
      }
    }
  }

  posts
}

// If no other edge is nearer to a cell, there's no gap between it and the post's. But rounding may
// part two loops that were drawn to touch, and then the way would take a stile instead.
fn Fence.cells_beside(self, post: Post) -> List<Int> {
  @grid.block(@grid.cell_at(post.place), 2).filter(cell => {
    if not @grid.is_inside(cell) { return false }
    may_be_parted = @may_meet_others and @windings.at_cell(cell) == 0
    post.edge.distance(@grid.place_of(cell))
      < F64(@grid.clearances[cell]) + if may_be_parted { 1.5 } else { 0.1 }
  })
}

// Whether a cell that's inside is part of more than this one layer of the body.
fn Fence.is_shared(self, cell: Int) -> Bool {
  @sheets.is_overlap[cell] or @windings.at_cell(cell) == 0
}

// Whether each of a loop's posts is where it crosses another loop. A loop that only touches another
// is joined to it, and so is one that ends inside it, as a neck does in a head.
fn Fence.crossings(self, posts: [Post], beside: [List<Int>]) -> List<Bool> {
  var is_crossing = List.filled(posts.size, false)
  if not @may_meet_others { return is_crossing }

  // A hole doesn't change how the loops meet.
  is_over = List.filled_by(posts.size, at => {
    if posts[at].is_cut {
      @lies_on_another(posts[at])
    } else {
      beside[at].any(cell => @sheets.is_overlap[cell])
    }
  })

  is_shared =
    List.filled_by(posts.size, at => is_over[at] or beside[at].any(cell => @is_shared(cell)))
  gap = run_gap * @grid.spacing
  Runs { found, is_ring } = runs(posts, is_shared, gap)
  for run in found {
    if not is_ring and @is_an_end(posts, run, gap) { continue }
    if run.any(at => is_over[at]) or @lies_on_another(posts[run[run.size / 2]]) {
      for at in run { is_crossing[at] = true }
    }
  }

  is_crossing
}

// This is slow, but sees an overlap that's too thin for the grid, or that a hole has taken away.
fn Fence.lies_on_another(self, post: Post) -> Bool {
  across = post.heading().perpendicular() * @grid.spacing
  [post.place + across, post.place - across].all(place => @body.others_cover(@own, place))
}

// Whether this run goes round an end of the loop. Then the loop leaves it at more than 120 degrees
// to the way that it came, with its own body between the two sides, and not the inside of a bend.
fn Fence.is_an_end(self, posts: [Post], run: [Int], gap: F64) -> Bool {
  coming = posts[beyond(posts, run[0], -1, gap)]
  going = posts[beyond(posts, run[run.size - 1], 1, gap)]
  if coming.heading().dot(going.heading()) >= -0.5 { return false }

  back = (going.heading() - coming.heading()) * ((going.place - coming.place).length() / 6.0)
  @sheets.is_between(coming.place.mix(going.place, 0.5) + back, coming, going)
}

// Where the body touches or overlaps itself, an edge has body on both sides. Its own stretch is on
// the side that the loop winds around, and this says whether a cell beside it is in the other
// stretch.
fn Fence.turns_its_back(self, side: Int, cell: Int) -> Bool {
  point = Point.near(@grid.place_of(cell))
  inward = @windings.at_cell(cell)

  // A cell that's beyond an end of the edge is just as near to the next one.
  edge = edge_at(@own.corners, side)
  along = edge.to.minus(edge.from).vec()
  first = side - Int(point.minus(edge.from).vec().dot(along) <= 0.0)
  last = side + Int(point.minus(edge.to).vec().dot(along) >= 0.0)
  for near in first..=last {
    Edge { from, to } = edge_at(@own.corners, near.floor_mod(@own.corners.size))
    if turn(from, to, point) * inward < 0 { return true }
  }

  false
}
