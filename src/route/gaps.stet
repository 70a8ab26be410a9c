// Finds where the separate pieces of a body come nearest to each other.
import ../body { Body }
import ../geometry { Vec }
import ../grid { Grid }
import ./network { Gap, Network }

// Of gaps that are equally wide, the one that's nearest to the head comes first.
pub fn priority(gap: Gap, network: Network, head: Vec) -> (F64, F64) {
  middle = network.place_of(gap.from).mix(network.place_of(gap.to), 0.5)
  (gap.width.round(), (middle - head).length())
}

// The narrowest gap between each two pieces that are neighbors. `pieces` says which each stop is
// in.
pub fn between(
  network: Network,
  pieces: [u32?],
  head: Vec,
  is_allowed: fn(Gap) -> Bool,
) -> List<Gap> {
  var narrowest = Map<(u32?, u32?), Gap>()
  each_facing_pair(network, pieces, (from, to) => {
    if pieces[from] == pieces[to] { return }
    gap = Gap { from, to, width: network.extent_of(from).distance(network.extent_of(to)) }
    pair = (pieces[from], pieces[to])
    if narrowest.get(pair) is some(known)
        and priority(known, network, head) <= priority(gap, network, head) {
      return
    }

    if is_allowed(gap) { narrowest[pair] = gap }
  })

  narrowest.values()
}

// Each gap that holes cut in the body's own edges.
pub fn in_edges(network: Network, body: Body) -> List<Gap> {
  var found = List<Gap>()
  for index, post in network.posts {
    if post.is_cut or body.loops[post.owner].kind is not :solid { continue }
    gap = network.next_uncut(index, 1)
    if gap.width > 0.0 { found.push(gap) }
  }

  found
}

// Two stops face each other if they're in the same cell, or their cells own neighboring ones.
fn each_facing_pair(network: Network, pieces: [u32?], visit: fn(Int, Int)) {
  grid = network.grid
  var posts = Map<Int, List<Int>>()  // by cell
  for index, post in network.posts {
    stop = network.post_stop(index)
    if pieces[stop] is not none and not post.is_passing {
      posts.get_or_insert(grid.cell_at(post.place), []).push(stop)
    }
  }

  // The piece that all of a cell's stops are in, if there's just one.
  var sole_pieces = copy pieces[..grid.cell_count()]
  for cell, stops in posts {
    if stops.all(stop => pieces[stop] == pieces[stops[0]]) { sole_pieces[cell] = pieces[stops[0]] }
    if pieces[cell] is not none { sole_pieces[cell] = none }
  }

  owners = nearest_cells(grid, cell => pieces[cell] is not none or posts.has(cell))
  for cell, owner in owners {
    grid.each_neighbor(cell, (next, _) => {
      if owner is some(a)
          and owners[next] is some(b)
          and (sole_pieces[a] is none or sole_pieces[a] != sole_pieces[b]) {
        here = stops_in(a, posts, pieces)
        for to in stops_in(b, posts, pieces) + here {
          for from in here { visit(min(from, to), max(from, to)) }
        }
      }
    })
  }
}

fn stops_in(cell: Int, posts: Map<Int, List<Int>>, pieces: [u32?]) -> List<Int> {
  var stops: List<Int> = if pieces[cell] is none { [] } else { [cell] }
  if posts.get(cell) is some(found) { stops.extend(found) }
  stops
}

// For each cell, the nearest of the chosen ones, which is its *owner*.
fn nearest_cells(grid: Grid, is_chosen: fn(Int) -> Bool) -> List<u32?> {
  var owners =
    List<u32?>.filled_by(grid.cell_count(), cell => if is_chosen(cell) { u32(cell) } else { none })

  // One sweep down the grid and one back up miss some slanting ways, so there's a third.
  for cell in 0..owners.size { take_nearest(grid, edit owners, cell) }
  for cell in reverse 0..owners.size { take_nearest(grid, edit owners, cell) }
  for cell in 0..owners.size { take_nearest(grid, edit owners, cell) }
  owners
}

// Gives a cell to a neighbor's owner, if that's nearer than its own.
fn take_nearest(grid: Grid, edit owners: [u32?], cell: Int) {
  if owners[cell] == u32(cell) { return }
  place = grid.place_of(cell)
  var least =
    owners[cell].map(owner => (grid.place_of(owner) - place).length_squared()) else F64.infinity()
  grid.each_neighbor(cell, (next, _) => {
    if owners[next] is some(owner) and owners[cell] != owner {
      square = (grid.place_of(owner) - place).length_squared()
      if square < least {
        least = square
        owners[cell] = owner
      }
    }
  })
}
