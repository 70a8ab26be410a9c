// Finds where the separate pieces of a body come nearest to each other.
import ../body { Body }
import ../geometry { Segment, Vec }
import ./network { Gap, Network }
import ../grid { Grid }

// Of gaps that are equally wide, the one that's nearest to the head comes first.
pub fn rank(gap: Gap, ways: Network, head: Vec) -> (F64, F64) {
  (gap.width.round(), (ways.place_of(gap.from).mix(ways.place_of(gap.to), 0.5) - head).length())
}

// The narrowest gap between each two pieces that are neighbors. `pieces` says which each stop is
// in.
pub fn between(ways: Network, pieces: [u32?], head: Vec, is_allowed: fn(Gap) -> Bool) -> List<Gap> {
  var narrowest = Map<(u32?, u32?), Gap>()
  each_facing_pair(ways, pieces, (from, to) => {
    if pieces[from] == pieces[to] { return }
    gap = Gap { from, to, width: extent(ways, from).distance(extent(ways, to)) }
    pair = (pieces[from], pieces[to])
    if narrowest.get(pair) is some(known) and rank(known, ways, head) <= rank(gap, ways, head) {
      return
    }

    if is_allowed(gap) { narrowest[pair] = gap }
  })

  narrowest.values()
}

// Each stretch that holes cut out of the body's own edges.
pub fn in_edges(ways: Network, body: Body) -> List<Gap> {
  var found = List<Gap>()
  for index, post in ways.posts {
    if post.is_cut or body.loops[post.owner].kind is not :solid { continue }
    gap = ways.next_uncut(index, 1)
    if gap.width > 0.0 { found.push(gap) }
  }

  found
}

fn extent(ways: Network, stop: Int) -> Segment {
  if stop >= ways.first_post() { return ways.posts[stop - ways.first_post()].span }
  Segment { from: ways.place_of(stop), to: ways.place_of(stop) }
}

// Two stops face each other if they're in the same cell, or their cells own neighboring ones.
fn each_facing_pair(ways: Network, pieces: [u32?], visit: fn(Int, Int)) {
  grid = ways.grid
  var posts = Map<Int, List<Int>>()  // by cell
  for stop in ways.first_post()..ways.stop_count() {
    if pieces[stop] is not none and not ways.posts[stop - ways.first_post()].is_passing {
      posts.get_or_insert(grid.cell_at(ways.place_of(stop)), []).push(stop)
    }
  }

  // The piece that all of a cell's stops are in, if there's just one.
  var sole_pieces = copy pieces[..ways.first_patch()]
  for cell, stops in posts {
    if stops.all(stop => pieces[stop] == pieces[stops[0]]) { sole_pieces[cell] = pieces[stops[0]] }
    if pieces[cell] is not none { sole_pieces[cell] = none }
  }

  owners = nearest_cells(grid, cell => pieces[cell] is not none or posts.has(cell))
  for cell, owner in owners {
    grid.each_neighbor(cell, (next, _) => {
      if owner is some(a)
          and owners[next] is some(b)
          and (sole_pieces[a] is none or sole_pieces[a] != sole_pieces[b]) {
        here = stops_in(a, posts, pieces)
        for to in stops_in(b, posts, pieces) + here {
          for from in here { visit(min(from, to), max(from, to)) }
        }
      }
    })
  }
}

fn stops_in(cell: Int, posts: Map<Int, List<Int>>, pieces: [u32?]) -> List<Int> {
  var stops: List<Int> = if pieces[cell] is none { [] } else { [cell] }
  if posts.get(cell) is some(found) { stops.extend(found) }
  stops
}

// For each cell, the nearest of the chosen ones, which is its *owner*.
fn nearest_cells(grid: Grid, is_chosen: fn(Int) -> Bool) -> List<u32?> {
  var owners = List<u32?>.filled_by(grid.clearances.size, cell => if is_chosen(cell) {
    u32(cell)
  } else {
    none
  })

  // One sweep down the grid and one back up miss some slanting ways, so there's a third.
  for cell in 0..owners.size { take_nearest(grid, edit owners, cell) }
  for cell in reverse 0..owners.size { take_nearest(grid, edit owners, cell) }
  for cell in 0..owners.size { take_nearest(grid, edit owners, cell) }
  owners
}

// Gives a cell to a neighbor's owner, if that's nearer than its own.
fn take_nearest(grid: Grid, edit owners: [u32?], cell: Int) {
  if owners[cell] == u32(cell) { return }
  place = grid.place_of(cell)
  var least =
    owners[cell].map(owner => (grid.place_of(owner) - place).length_squared()) else F64.infinity()
  grid.each_neighbor(cell, (next, _) => {
    if owners[next] is some(owner) and owners[cell] != owner {
      square = (grid.place_of(owner) - place).length_squared()
      if square < least {
        least = square
        owners[cell] = owner
      }
    }
  })
}
