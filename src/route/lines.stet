// All that the route does about the outline's lines, which have no width for the grid to see.
//
// A line may be a *tongue* or a thin neck, which the route follows to where it ends on the body. Or
// it may be only a *joint* across the body, which parts the shards but mustn't change their order.
import ../body { Body, Loop }
import ../geometry { Edge, Point, Vec, rounding_drift }
import ../grid { Grid }
import ./post { Post, posts_on, run_gap, runs }
import ./windings { Windings }

// A post meets the body if its cell is less than this many cells outside. Where a line ends just on
// the body's edge, its last post may be half a cell short, and that post's cell 0.7 farther out.
const meeting_distance = 2.0

// The grid that the route is found on, where no joint stands in its way. It's none if there's no
// line.
pub fn erased(grid: Grid, body: Body) -> Grid? {
  if body.loops.any(each => each.kind is :line(_)) { grid.without_lines(body) } else { none }
}

// The rank of the line that the head is on, if it's clearly nearer to one than to the body.
pub fn tongue_under(head: Vec, grid: Grid, body: Body) -> Size? {
  if grid.is_inside(grid.cell_at(head)) { return none }
  written = body.as_written()
  nearest = try written.min_by(each => {
    geometry.distance_to_loop(each.corners, head)
      + if each.kind is :line(_) { grid.spacing } else { 0.0 }
  })

  if nearest.kind is :line(_) { nearest.rank } else { none }
}

// A line's posts are joined to no cell, and a joint has none unless the head is on it.
pub fn posts_along(line: Loop, grid: Grid, is_under_head: Bool) -> List<Post> {
  ends = ends_of(line.corners)

  // The points along a straight line mustn't make a difference.
  is_straight = line.corners.all(corner => ends.distance(corner.vec()) < rounding_drift)
  var posts =
    posts_on(line.rank, if is_straight { [ends.from, ends.to] } else { line.corners }, grid.spacing)
  if not is_under_head and is_joint(posts, grid) { return [] }

  mark_passing(edit posts, ends, grid)
  posts
}

fn ends_of(line: [Point]) -> Edge {
  from = line.max_by(corner => corner.distance(line[0])) else panic("a line has corners")
  Edge { from, to: line.max_by(corner => corner.distance(from)) else panic("so it has") }
}

// Whether a line runs across the body, without ending in it.
fn is_joint(posts: [Post], grid: Grid) -> Bool {
  posts.any(post => grid.is_inside(grid.cell_at(post.place)))
    and not posts.any(post => grid.is_inside(grid.cell_at(post.edge.from.vec())))
}

// A line that ends on the body is only tied to it there, and not where it passes over on its way.
fn mark_passing(edit posts: [Post], ends: Edge, grid: Grid) {
  is_by_body = posts.map(post => {
    F64(grid.clearances[grid.cell_at(post.place)]) > -meeting_distance * grid.spacing
  })

  meetings = runs(posts, is_by_body, 0.0).found
  passes = meetings.filter(run => {
    run.all(
      at => [ends.from, ends.to].all(end => (end.vec() - posts[at].place).length() > grid.spacing)
    )
  })

  if passes.size < meetings.size {
    for at in passes.join([]) { posts[at].is_passing = true }
  }
}

// A tongue may also be drawn there and back as part of a larger loop. This parts its posts from any
// cells that it lies over. Unlike a fold, such a line runs outside the loop too.
pub fn loosen(edit posts: [Post], windings: Windings, spacing: F64) {
  depths = posts.map(post => {
    across = post.heading().perpendicular()
    (windings.at(post.place + across), windings.at(post.place - across))
  })

  there_and_back = runs(posts, depths.map(((left, right)) => left == right), 0.0).found
  for run in there_and_back {
    outside = run.filter(at => depths[at].0 == 0).sum(at => posts[at].span.length())
    if outside > run_gap * spacing and run.any(at => depths[at].0 != 0) {
      for at in run { posts[at].cells.clear() }
    }
  }
}
