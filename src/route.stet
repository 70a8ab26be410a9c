// The route is the order in which the grid's cells are filled, from head to tail. It follows the
// body, so a tail that curls back to the head is still last.
//
// It's a search for the shortest ways from the head. The cells alone won't do for that, since they
// miss thin body, and would let the search turn off wherever the body lies over itself. So the
// modules in route/ build a network to search, in this order:
// 1. `holes` says what each hole takes away.
// 2. `sheets` gives each stretch its own patches in an overlap, on the facets from `surface`.
// 3. `fence` puts up posts and joins them to cells, with `post`, `windings` and `crossings`.
//    `lines` has all that's special about the outline's lines.
// 4. `network` numbers the stops, and gives the steps between them.
// 5. `parts` finds what's separate, and adds stiles, and bridges across the gaps from `gaps`.
// `walk`, below, then searches it, in the order that `cost` gives.
//
// Their words:
// - A *stretch* is a length of the body. Two may touch, cross or overlap without being joined.
// - A *facet* is one of the triangles that span a loop. Each belongs to just one stretch.
// - A *sheet* is the grid, laid over the facets of one loop that's in an overlap.
// - A *patch* is one cell of one facet, so a cell has a patch for each stretch that's over it.
// - A *post* is a place on the outline. Posts lead through body that's too thin for the cells, and
//   a *run* is some that follow one another along a loop. A post is *cut* if a hole bars it.
// - A *stop* is anywhere that the search can stand, which is a cell, a patch or a post.
// - A *piece* is all the stops that can be reached from one without leaving the body.
// - A *whole* is the pieces that only holes have parted.
// - A *part* is a piece, with any of other wholes that cross it. Parts are filled one by one.
// - A *stile* is a step from an overlap's cell onto a piece that crosses there.
// - A *bridge* is a step across a gap, from one part to another.
import ./body { Body }
import ./geometry { Point }
import ./grid { Grid }
import ./route/cost { Cost, at_head, unreached }
import ./route/lines
import ./route/network { Network }
import ./route/parts { Parts }

data Step { cost: Cost, stop: u32, part: u32 }

// A part, with how far from the head it's reached, and its cells.
data Visit { distance: Int, cells: List<u32> = [] }

// The cells that are inside the body, on its empty grid. The parts come one by one, in order of how
// far it is to them from the head, and so do each part's cells.
pub fn from_head(grid: Grid, body: Body, head: Point) -> List<u32> {
  unlined = lines.erased(grid, body) else return walk(grid, body, head)
  walk(unlined, body, head).filter(cell => grid.is_inside(cell))
}

fn walk(grid: Grid, body: Body, head: Point) -> List<u32> {
  var left = grid.clearances.count(clearance => clearance > F32(grid.least_clearance()))
  network = Network(grid, body, head.vec())
  start = network.stop_at(head.vec())
  separate = Parts(network, body, start)

  var visits = Map.of_pairs([(separate.first, Visit { distance: 0 })])
  var frontier = Heap<Step>(), costs = List.filled(network.stop_count(), unreached)
  offer(edit frontier, edit costs, at_head, start, separate.first)
  while left > 0 {
    Step { cost, stop, part } = frontier.pop(is_sooner) else panic("every cell can be reached")
    if costs[stop].is_less_than(cost) { continue }
    if network.is_inside_cell(stop) {
      edit visit = visits.get(part) else panic("the part was reached")
      visit.cells.push(u32(stop))
      left -= 1
    }

    network.each_step(stop, (next, length, is_on_body) => {
      arrival = if is_on_body { cost.after_step(length) } else { cost.after_straying(length) }
      offer(edit frontier, edit costs, arrival, next, part)
    })

    for patch in separate.stiles(stop) {
      offer(edit frontier, edit costs, cost.after_stile(), patch, part)
    }

    bridges = separate.bridges.get(stop) else continue
    for bridge in bridges {
      if visits.has(bridge.part) { continue }
      arrival = cost.after_step(bridge.length)
      visits[bridge.part] = Visit { distance: arrival.distance() }
      offer(edit frontier, edit costs, arrival, bridge.stop, bridge.part)
    }
  }

  for _, edit visit in visits { visit.cells.sort_by_int(cell => costs[cell].distance()) }
  visits.values().sorted_by(visit => visit.distance).flat_map(visit => copy visit.cells)
}

fn offer(edit frontier: Heap<Step>, edit costs: [Cost], cost: Cost, stop: Int, part: Size) {
  if not cost.is_less_than(costs[stop]) { return }
  costs[stop] = cost
  frontier.push(Step { cost, stop: u32(stop), part: u32(part) }, is_sooner)
}

// Ties go by the heap's shape, so offering any step more or less changes where the shards land.
fn is_sooner(a: Step, b: Step) -> Bool { a.cost.is_less_than(b.cost) }
