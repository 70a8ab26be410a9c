// Stands posts along a loop, at most a cell apart, and finds runs of them.
import ../geometry { Edge, Point, Segment, Vec }

// Posts that are up to this many cells apart along a loop are in the same run.
pub const run_gap = 4.0

pub data Post {
  owner: Size,  // its loop's rank
  side: Int,    // its edge's number in that loop
  edge: Edge,
  mark: F64,  // how far along the loop it is
  place: Vec,
  span: Segment,             // the part of the edge that it stands for
  is_cut: Bool = false,      // whether a hole keeps the route from using it
  is_passing: Bool = false,  // whether its line only passes over the body here
  cells: List<Int> = [],     // those that it's joined to
}

pub fn Post.heading(self) -> Vec { @edge.to.minus(@edge.from).vec() / @edge.length() }

pub fn posts_on(owner: Size, corners: [Point], spacing: F64) -> List<Post> {
  var posts = List<Post>(), start = 0.0
  for side, edge in geometry.edges(corners) {
    count = geometry.whole((edge.length() / spacing).ceil())
    (from, to) = (edge.from.vec(), edge.to.vec())
    for at in 0..count {
      (share, half) = ((F64(at) + 0.5) / F64(count), 0.5 / F64(count))
      place = from.mix(to, share)
      span = Segment { from: from.mix(to, share - half), to: from.mix(to, share + half) }
      posts.push(Post { owner, side, edge, mark: start + share * edge.length(), place, span })
    }

    start += edge.length()
  }

  posts
}

// A ring is a single run that has no ends.
pub data Runs { found: List<List<Int>>, is_ring: Bool }

// The indexes of a loop's chosen posts, split wherever others part them by more than `gap`.
pub fn runs(posts: [Post], is_chosen: [Bool], gap: F64) -> Runs {
  var found = List<List<Int>>(), run = List<Int>(), since_chosen = 0.0
  for at, post in posts {
    if is_chosen[at] {
      run.push(at)
      since_chosen = 0.0
    }

    since_chosen += (posts[(at + 1) % posts.size].place - post.place).length()
    if since_chosen > gap and not is_chosen[at] { found.push(replace(edit run, [])) }
  }

  // The last run goes on past the loop's start.
  is_ring = found.is_empty()
  if is_ring { found.push(run) } else { found[0] = run + copy found[0] }
  Runs { found: found.filter(each => not each.is_empty()), is_ring }
}

// The index of the post that's `gap` before or after this one. The grid may miss a shallow
// overlap's sides.
pub fn beyond(posts: [Post], start: Int, step: Int, gap: F64) -> Int {
  var at = start
  for _ in 1..posts.size {
    at = (at + step).floor_mod(posts.size)
    if (posts[at].place - posts[start].place).length() > gap { break }
  }

  at
}
