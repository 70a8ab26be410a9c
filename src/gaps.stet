// Finds where the separate pieces of a body come nearest to each other.
import ./geometry { Segment, Vec }
import ./network { Network }

// The ends are stops.
pub data Gap { from: Int, to: Int, width: F64 }

// Of gaps that are equally wide, the one that's nearest to the head comes first.
pub fn Gap.rank(self, ways: Network, head: Vec) -> (F64, F64) {
  (@width.round(), (ways.place_of(@from).mix(ways.place_of(@to), 0.5) - head).length())
}

// The narrowest gap between each two pieces that are neighbors. `pieces` says which each stop is
// in.
pub fn between(ways: Network, pieces: [u32?], head: Vec) -> List<Gap> {
  var narrowest = Map<(u32?, u32?), Gap>()
  each_facing_pair(ways, pieces, (from, to) => {
    if pieces[from] == pieces[to] { return }
    gap = Gap { from, to, width: extent(ways, from).distance(extent(ways, to)) }
    pair = (pieces[from], pieces[to])
    if narrowest.get(pair) is some(known) and known.rank(ways, head) <= gap.rank(ways, head) {
      return
    }

    narrowest[pair] = gap
  })

  narrowest.values()
}

fn extent(ways: Network, stop: Int) -> Segment {
  if stop >= ways.first_post() { return ways.posts[stop - ways.first_post()].span }
  Segment { from: ways.place_of(stop), to: ways.place_of(stop) }
}

// Each cell is given to the nearest stop that's in a piece. Two stops face each other if they're
// in the same cell, or are given cells side by side.
fn each_facing_pair(ways: Network, pieces: [u32?], visit: fn(Int, Int)) {
  bed = ways.bed
  var owners = List<u32?>.filled(ways.first_patch(), none)
  for stop, piece in pieces {
    if piece is none or ways.first_patch() <= stop < ways.first_post() { continue }
    if replace(edit owners[bed.cell_at(ways.place_of(stop))], u32(stop)) is some(other) {
      visit(other, stop)
    }
  }

  // One sweep down the grid and one back up miss some slanting ways, so there's a third.
  for cell in 0..owners.size { take_nearest(ways, edit owners, cell) }
  for cell in reverse 0..owners.size { take_nearest(ways, edit owners, cell) }
  for cell in 0..owners.size { take_nearest(ways, edit owners, cell) }

  for cell, owner in owners {
    bed.each_neighbor(cell, (next, _) => {
      if owner is some(a) and owners[next] is some(b) and a < b { visit(a, b) }
    })
  }
}

// Gives a cell to a neighbor's owner, if that's nearer than its own.
fn take_nearest(ways: Network, edit owners: [u32?], cell: Int) {
  if owners[cell] == u32(cell) { return }
  place = ways.bed.place_of(cell)
  var least =
    owners[cell].map(stop => (ways.place_of(stop) - place).length_squared()) else F64.infinity()
  ways.bed.each_neighbor(cell, (next, _) => {
    if owners[next] is some(stop) and owners[cell] != stop {
      square = (ways.place_of(stop) - place).length_squared()
      if square < least {
        least = square
        owners[cell] = stop
      }
    }
  })
}
