// Tells where a loop crosses another from where it's joined to it. A loop that only touches another
// is joined to it, and so is one that ends inside it, as a neck does in a head.
import ../body { Body, Loop }
import ./post { Post, Runs, beyond, run_gap, runs }
import ./sheets { Sheets }

// An end is tested at a place that's back from it by the loop's width over this, times the
// difference of its sides' headings, which is nearly 2 long. A third of the width is well clear of
// the end's own edge, and still inside a loop that's only about as long as it's wide.
const probe_divisor = 6.0

// Those of one loop. `spacing` is the grid's.
pub data Crossings { body: read Body, sheets: read Sheets, own: read Loop, spacing: F64 }

// Where the loop crosses another, this parts its posts from the cells that it shares with that one.
pub fn Crossings.separate(self, edit posts: [Post], is_shared: fn(Int) -> Bool) {
  // A hole doesn't change how the loops meet.
  is_over = posts.map(post => {
    if post.is_cut {
      @lies_on_another(post)
    } else {
      post.cells.any(cell => @sheets.is_overlap[cell])
    }
  })

  is_meeting = List.filled_by(posts.size, at => is_over[at] or posts[at].cells.any(is_shared))
  Runs { found, is_ring } = runs(posts, is_meeting, run_gap * @spacing)
  for run in found {
    if not is_ring and @is_an_end(posts, run) { continue }
    if run.any(at => is_over[at]) or @lies_on_another(posts[run[run.size / 2]]) {
      for at in run { posts[at].cells.retain(cell => not is_shared(cell)) }
    }
  }
}

// This is slow, but sees an overlap that's too thin for the grid, or that a hole has taken away.
fn Crossings.lies_on_another(self, post: Post) -> Bool {
  across = post.heading().perpendicular() * @spacing
  [post.place + across, post.place - across].all(place => @body.others_cover(@own, place))
}

// Whether this run goes round an end of the loop. Then the loop leaves it at more than 120 degrees
// to the way that it came, with its own body between the two sides, and not the inside of a bend.
fn Crossings.is_an_end(self, posts: [Post], run: [Int]) -> Bool {
  coming = posts[beyond(posts, run[0], -1, run_gap * @spacing)]
  going = posts[beyond(posts, run[run.size - 1], 1, run_gap * @spacing)]
  if coming.heading().dot(going.heading()) >= -0.5 { return false }

  width = (going.place - coming.place).length()
  back = (going.heading() - coming.heading()) * (width / probe_divisor)
  @sheets.is_between(coming.place.mix(going.place, 0.5) + back, coming, going)
}
