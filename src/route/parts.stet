// Works out which parts of the body are separate, and links them across their gaps.
import graph { UnionFind }
import ../body { Body }
import ../geometry { Edge, Segment }
import ./gaps
import ./network { Gap, Network }

// A link that ends at this stop, in this part.
pub data Bridge { length: Int, stop: Int, part: Size }

pub type Parts {
  network: read Network,
  pieces: List<u32?> = [],  // for each stop
  piece_count: Size = 0,
  wholes: List<Size> = [],                               // for each piece
  pub readonly first: Size = 0,                          // the part that the route starts in
  pub readonly bridges: Map<Int, List<Bridge>> = Map(),  // by the stop that they start from
}

pub fn Parts.new(network: Network, body: Body, start: Int) -> Parts {
  var parts = Parts { network }
  if body.outline.size == 1 { return parts }

  parts.find_pieces()
  cuts = gaps.in_edges(network, body)
  var uncut = UnionFind()
  for gap in cuts {
    _ = uncut.union(parts.piece_of(gap.from), parts.piece_of(gap.to))
  }

  parts.wholes = uncut.labels(parts.piece_count)
  if parts.piece_count == 1 { return parts }

  var linked = parts.crossing_pieces()
  part_of = linked.labels(parts.piece_count)
  if parts.pieces[start] is some(piece) { parts.first = part_of[piece] }

  head = network.place_of(start)
  sides = body.loops_of([:solid]).flat_map(corners => geometry.edges(corners))
  open = gaps.between(network, parts.pieces, head, gap => not parts.is_shortcut(gap, sides))
  for gap in (cuts + open).sorted_by(gap => gaps.priority(gap, network, head)) {
    (from, to) = (parts.piece_of(gap.from), parts.piece_of(gap.to))
    if not linked.union(from, to) { continue }
    parts.add_bridge(gap, part_of[to])
    parts.add_bridge(Gap { ..gap, from: gap.to, to: gap.from }, part_of[from])
  }

  parts
}

fn Parts.piece_of(self, stop: Int) -> u32 { @pieces[stop] else panic("the stop is in a piece") }

fn Parts.whole_of(self, stop: Int) -> Size { @wholes[@piece_of(stop)] }

fn Parts.find_pieces(edit self) {
  network = @network
  @pieces = List.filled(network.stop_count(), none)
  for seed in 0..network.stop_count() {
    if @pieces[seed] is not none or not network.is_body(seed) { continue }
    piece = u32(@piece_count)
    @piece_count += 1
    @pieces[seed] = piece
    var pending: List<Int> = [seed]
    while pending.pop() is some(stop) {
      network.each_step(stop, (next, _, is_on_body) => {
        if is_on_body and @pieces[next] is none {
          @pieces[next] = piece
          pending.push(next)
        }
      })
    }
  }
}

// The patches that the route may step onto from this stop. Two stretches of one whole have no
// stile, since that would be a shortcut if a hole cut the body between them.
pub fn Parts.stiles(self, stop: Int) -> List<Int> {
  if @piece_count < 2 or not @network.is_shared(stop) { return [] }
  var patches = @network.patches_in(stop)
  patches.retain(patch => @pieces[patch] is not none)
  wholes = patches.map(patch => @whole_of(patch))
  patches.retain(patch => {
    own = @whole_of(patch)
    wholes.count(whole => whole == own) == 1
  })

  patches
}

// A gap within a whole has to stay in its own stretch, so it mustn't cross the body's sides.
fn Parts.is_shortcut(self, gap: Gap, sides: [Edge]) -> Bool {
  if @whole_of(gap.from) != @whole_of(gap.to) { return false }
  way = Segment { from: @network.place_of(gap.from), to: @network.place_of(gap.to) }
  @network.is_shared(gap.from)
    or @network.is_shared(gap.to)
    or sides.any(side => side.segment().distance(way) < 1.0)
}

fn Parts.crossing_pieces(self) -> UnionFind {
  var crossing = UnionFind()
  for cell in 0..@network.grid.cell_count() {
    pieces = @stiles(cell).map(patch => @piece_of(patch))
    for piece in pieces { _ = crossing.union(pieces[0], piece) }
  }

  crossing
}

// An overlap's cell is a dead end, so a bridge to one ends on its patch.
fn Parts.add_bridge(edit self, gap: Gap, part: Size) {
  patches: List<Int> = if @network.is_shared(gap.to) { @network.patches_in(gap.to) } else { [] }
  stop = patches.first_where(patch => @pieces[patch] == @pieces[gap.to]) else gap.to
  @bridges.get_or_insert(gap.from, [])
    .push(Bridge { length: @network.length_of(gap.width), stop, part })
}
