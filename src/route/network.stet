// The steps that the way from head to tail may take.
//
// The grid can't see body that's thinner than its cells, such as a tongue or the tip of a nose.
// So the way may also run along the outline, from post to post. Through an overlap it runs on its
// own stretch's patches, and the cell that they share is a dead end.
//
// A *stop* is a cell, a patch or a post, and they're numbered in that order.
import ../body { Body }
import ./fence
import ./post { Post }
import ../grid { Grid }
import ../geometry { Vec }
import ./holes { Holes }
import ./sheets { Sheets }

const straight_cost = 5
const diagonal_cost = 7

data Link { cost: Int, stop: Int, is_on_body: Bool = true }

pub type Network {
  pub readonly grid: read Grid,
  pub readonly sheets: Sheets,
  pub readonly posts: List<Post> = [],
  // by rank, each loop's first post and how many it has
  loop_posts: Map<Size, (Size, Size)> = Map(),
  links: Map<Int, List<Link>> = Map(),  // each step that starts or ends at a post
}

pub fn Network.new(grid: Grid, body: Body, head: Vec) -> Network {
  taken = Holes(grid, body)
  var network = Network { grid, sheets: Sheets(grid, body, taken) }
  for posts in fence.around(grid, body, taken, network.sheets, head) {
    if posts.any(post => not post.is_cut) { network.add_loop(posts) }
  }

  network
}

fn Network.add_loop(edit self, posts: [Post]) {
  first = @stop_count()
  @loop_posts[posts[0].owner] = (@posts.size, posts.size)
  @posts.extend(posts)
  for at, post in posts {
    if post.is_cut { continue }
    (stop, next, under) = (first + at, (at + 1) % posts.size, @grid.cell_at(post.place))
    if not posts[next].is_cut { @join(stop, first + next) }
    @links.get_or_insert(stop, []).push(Link { cost: 1, stop: under, is_on_body: false })
    for cell in post.cells { @join(stop, cell) }
    for patch in @grid.block(under, 1).flat_map(cell => @sheets.seen_from(post, cell)) {
      @join(stop, @first_patch() + patch)
    }
  }
}

fn Network.join(edit self, a: Int, b: Int) {
  cost = @cost_of((@place_of(b) - @place_of(a)).length())
  @links.get_or_insert(a, []).push(Link { cost, stop: b })
  @links.get_or_insert(b, []).push(Link { cost, stop: a })
}

pub fn Network.first_patch(self) -> Int { @grid.clearances.size }

pub fn Network.first_post(self) -> Int { @first_patch() + @sheets.patches.size }

pub fn Network.stop_count(self) -> Int { @first_post() + @posts.size }

pub fn Network.place_of(self, stop: Int) -> Vec {
  if stop < @first_patch() { return @grid.place_of(stop) }
  if stop < @first_post() {
    return @grid.place_of(@sheets.patches[stop - @first_patch()].cell)
  }

  @posts[stop - @first_post()].place
}

pub fn Network.cost_of(self, length: F64) -> Int {
  geometry.whole((F64(straight_cost) * (length / @grid.spacing)).ceil())
}

fn step_cost(is_diagonal: Bool) -> Int {
  if is_diagonal { diagonal_cost } else { straight_cost }
}

// Whether there's body at this stop, even if nothing leads to it. A patch is only a guide.
pub fn Network.is_body(self, stop: Int) -> Bool {
  if stop < @first_patch() { return @sheets.is_plain(stop) }
  stop >= @first_post() and not @posts[stop - @first_post()].is_cut
}

// Whether this stop is a cell that several stretches share.
pub fn Network.is_shared(self, stop: Int) -> Bool {
  stop < @first_patch() and @sheets.is_overlap[stop] and @grid.is_inside(stop)
}

pub fn Network.patches_in(self, cell: Int) -> List<Int> {
  @sheets.patches_in(cell).map(patch => @first_patch() + patch)
}

// Calls `visit` with each step's end and cost, and whether it keeps to its stretch of the body.
pub fn Network.each_step(self, stop: Int, visit: fn(Int, Int, Bool)) {
  if @links.get(stop) is some(links) {
    for link in links { visit(link.stop, link.cost, link.is_on_body) }
  }

  if stop < @first_patch() {
    if @sheets.twin(stop) is some(patch) { visit(@first_patch() + patch, 0, true) }
    @grid.each_neighbor(stop, (next, is_diagonal) => {
      visit(next, step_cost(is_diagonal), @sheets.is_plain(next))
    })
  } else if stop < @first_post() {
    patch = @sheets.patches[stop - @first_patch()]
    if @is_shared(patch.cell) or @sheets.twin(patch.cell) is not none { visit(patch.cell, 0, true) }
    @sheets.each_neighbor(patch, (next, is_diagonal) => {
      visit(@first_patch() + next, step_cost(is_diagonal), true)
    })
  }
}

// Where the way starts. A head that's in an overlap is on the stretch whose edge is nearest.
pub fn Network.stop_at(self, head: Vec) -> Int {
  cell = @grid.cell_at(head)
  if @sheets.is_plain(cell) or @posts.is_empty() { return cell }

  nearest = @nearest_post(head)
  if @is_shared(cell) and @sheets.seen_from(@posts[nearest], cell).first() is some(patch) {
    return @first_patch() + patch
  }

  if not @posts[nearest].is_cut { return @first_post() + nearest }
  (ahead, behind) = (@next_uncut(nearest, 1), @next_uncut(nearest, -1))
  if ahead.width <= behind.width { ahead.to } else { behind.to }
}

// The ends are stops.
pub data Gap { from: Int, to: Int, width: F64 }

// From the post with this index, along its loop, to the next that isn't cut. `step` is 1 or -1.
pub fn Network.next_uncut(self, index: Int, step: Int) -> Gap {
  (first, count) = @loop_posts.get(@posts[index].owner) else panic("its loop was added")
  var at = index, width = 0.0
  loop {
    at = first + (at - first + step).floor_mod(count)
    if not @posts[at].is_cut {
      return Gap { from: @first_post() + index, to: @first_post() + at, width }
    }

    width += @posts[at].span.length()
  }
}

// The nearest post on the nearest edge. The nearest of all could be across a narrow gap. Of edges
// that touch there, the first counts, since an outline starts at its head.
fn Network.nearest_post(self, place: Vec) -> Int {
  nearest = @posts.min_by(post => post.edge.distance(place)) else panic("an outline has an edge")
  found = @posts.find_min_by(post => (post.edge != nearest.edge, (post.place - place).length()))
  found else panic("so it has")
}
