// Numbers the stops, and gives the steps that the route may take between them.
//
// The grid can't see body that's thinner than its cells, such as a tongue or the tip of a nose.
// So the route may also run along the outline, from post to post. Through an overlap it runs on its
// own stretch's patches, and the cell that they share is a dead end.
import ../body { Body }
import ../geometry { Segment, Vec }
import ../grid { Grid }
import ./fence
import ./holes { Holes }
import ./post { Post }
import ./sheets { Sheets }

// Steps are measured in fifths of a cell, which makes a diagonal one nearly a whole number too.
const straight_length = 5
const diagonal_length = 7

// What a stop's number stands for, with its index among its own kind. Cells are numbered first, so
// a cell's number is also its stop's. Only this module knows where the patches and the posts start.
type Stop = cell(Int) | patch(Int) | post(Int)

data Link { length: Int, stop: Int, is_on_body: Bool = true }

pub type Network {
  pub readonly grid: read Grid,
  sheets: Sheets,
  pub readonly posts: List<Post> = [],
  loop_posts: Map<Size, (Size, Size)> = Map(),  // each loop's first and count, by rank
  links: Map<Int, List<Link>> = Map(),          // each step that starts or ends at a post
}

pub fn Network.new(grid: Grid, body: Body, head: Vec) -> Network {
  taken = Holes(grid, body)
  var network = Network { grid, sheets: Sheets(grid, body, taken) }
  for posts in fence.around(grid, body, taken, network.sheets, head) {
    if posts.any(post => not post.is_cut) { network.add_loop(posts) }
  }

  network
}

fn Network.add_loop(edit self, posts: [Post]) {
  first = @stop_count()
  @loop_posts[posts[0].owner] = (@posts.size, posts.size)
  @posts.extend(posts)
  for at, post in posts {
    if post.is_cut { continue }
    (stop, next, under) = (first + at, (at + 1) % posts.size, @grid.cell_at(post.place))
    if not posts[next].is_cut { @join(stop, first + next) }
    @links.get_or_insert(stop, []).push(Link { length: 1, stop: under, is_on_body: false })
    for cell in post.cells { @join(stop, cell) }
    for patch in @grid.block(under, 1).flat_map(cell => @sheets.seen_from(post, cell)) {
      @join(stop, @patch_stop(patch))
    }
  }
}

fn Network.join(edit self, a: Int, b: Int) {
  length = @length_of((@place_of(b) - @place_of(a)).length())
  @links.get_or_insert(a, []).push(Link { length, stop: b })
  @links.get_or_insert(b, []).push(Link { length, stop: a })
}

fn Network.patch_stop(self, index: Int) -> Int { @grid.cell_count() + index }

pub fn Network.post_stop(self, index: Int) -> Int { @patch_stop(@sheets.patches.size) + index }

pub fn Network.stop_count(self) -> Int { @post_stop(@posts.size) }

fn Network.decode(self, stop: Int) -> Stop {
  if stop < @patch_stop(0) { return :cell(stop) }
  if stop < @post_stop(0) { :patch(stop - @patch_stop(0)) } else { :post(stop - @post_stop(0)) }
}

pub fn Network.place_of(self, stop: Int) -> Vec {
  match @decode(stop) {
    :cell(cell) => @grid.place_of(cell)
    :patch(index) => @grid.place_of(@sheets.patches[index].cell)
    :post(index) => @posts[index].place
  }
}

// A post stands for a length of its edge, and any other stop for just its place.
pub fn Network.extent_of(self, stop: Int) -> Segment {
  if @decode(stop) is :post(index) { return @posts[index].span }
  Segment { from: @place_of(stop), to: @place_of(stop) }
}

pub fn Network.length_of(self, units: F64) -> Int {
  geometry.whole((F64(straight_length) * (units / @grid.spacing)).ceil())
}

fn step_length(is_diagonal: Bool) -> Int {
  if is_diagonal { diagonal_length } else { straight_length }
}

// Whether there's body at this stop, even if nothing leads to it. A patch is only a guide.
pub fn Network.is_body(self, stop: Int) -> Bool {
  match @decode(stop) {
    :cell(cell) => @sheets.is_plain(cell)
    :patch(_) => false
    :post(index) => not @posts[index].is_cut
  }
}

// Whether this stop is one of the cells that the route has to list.
pub fn Network.is_inside_cell(self, stop: Int) -> Bool {
  @decode(stop) is :cell(cell) and @grid.is_inside(cell)
}

// Whether this stop is a cell that several stretches share.
pub fn Network.is_shared(self, stop: Int) -> Bool {
  @decode(stop) is :cell(cell) and @sheets.is_overlap[cell] and @grid.is_inside(cell)
}

pub fn Network.patches_in(self, cell: Int) -> List<Int> {
  @sheets.patches_in(cell).map(patch => @patch_stop(patch))
}

// Calls `visit` with each step's end and length, and whether it keeps to its stretch of the body.
pub fn Network.each_step(self, stop: Int, visit: fn(Int, Int, Bool)) {
  if @links.get(stop) is some(links) {
    for link in links { visit(link.stop, link.length, link.is_on_body) }
  }

  match @decode(stop) {
    :cell(cell) => {
      if @sheets.twin(cell) is some(patch) { visit(@patch_stop(patch), 0, true) }
      @grid.each_neighbor(cell, (next, is_diagonal) => {
        visit(next, step_length(is_diagonal), @sheets.is_plain(next))
      })
    }
    :patch(index) => {
      patch = @sheets.patches[index]
      if @is_shared(patch.cell) or @sheets.twin(patch.cell) is not none {
        visit(patch.cell, 0, true)
      }

      @sheets.each_neighbor(patch, (next, is_diagonal) => {
        visit(@patch_stop(next), step_length(is_diagonal), true)
      })
    }
    :post(_) => {}  // All of its steps are links.
  }
}

// Where the route starts. A head that's in an overlap is on the stretch whose edge is nearest.
pub fn Network.stop_at(self, head: Vec) -> Int {
  cell = @grid.cell_at(head)
  if @sheets.is_plain(cell) or @posts.is_empty() { return cell }

  nearest = @nearest_post(head)
  if @is_shared(cell) and @sheets.seen_from(@posts[nearest], cell).first() is some(patch) {
    return @patch_stop(patch)
  }

  if not @posts[nearest].is_cut { return @post_stop(nearest) }
  (ahead, behind) = (@next_uncut(nearest, 1), @next_uncut(nearest, -1))
  if ahead.width <= behind.width { ahead.to } else { behind.to }
}

// The ends are stops.
pub data Gap { from: Int, to: Int, width: F64 }

// From the post with this index, along its loop, to the next that isn't cut. `step` is 1 or -1.
pub fn Network.next_uncut(self, index: Int, step: Int) -> Gap {
  (first, count) = @loop_posts.get(@posts[index].owner) else panic("its loop was added")
  var at = index, width = 0.0
  loop {
    at = first + (at - first + step).floor_mod(count)
    if not @posts[at].is_cut {
      return Gap { from: @post_stop(index), to: @post_stop(at), width }
    }

    width += @posts[at].span.length()
  }
}

// The nearest post on the nearest edge. The nearest of all could be across a narrow gap. Of edges
// that touch there, the first counts, since an outline starts at its head.
fn Network.nearest_post(self, place: Vec) -> Int {
  nearest = @posts.min_by(post => post.edge.distance(place)) else panic("an outline has an edge")
  found = @posts.find_min_by(post => (post.edge != nearest.edge, (post.place - place).length()))
  found else panic("so it has")
}
