// The way from head to tail. It follows the body, so a tail that curls back to the head is still
// last.
import ./body { Body }
import ./grid { Grid }
import ./geometry { Point }
import ./route/cost { Cost, at_head, unreached }
import ./route/lines
import ./route/network { Network }
import ./route/parts { Parts }

data Step { cost: Cost, stop: u32, part: u32 }

// A part, with how far from the head it's reached, and its cells.
data Visit { distance: Int, cells: List<u32> = [] }

// The cells that are inside the body, on its empty grid. The parts come one by one, in order of how
// far it is to them from the head, and so do each part's cells.
pub fn from_head(grid: Grid, body: Body, head: Point) -> List<u32> {
  unlined = lines.erased(grid, body) else return walk(grid, body, head)
  walk(unlined, body, head).filter(cell => grid.is_inside(cell))
}

fn walk(grid: Grid, body: Body, head: Point) -> List<u32> {
  var left = grid.clearances.count(clearance => clearance > F32(grid.least_clearance()))
  network = Network(grid, body, head.vec())
  start = network.stop_at(head.vec())
  separate = Parts(network, body, start)

  var visits = Map.of_pairs([(separate.first, Visit { distance: 0 })])
  var frontier = Heap<Step>(), costs = List.filled(network.stop_count(), unreached)
  offer(edit frontier, edit costs, at_head, start, separate.first)
  while left > 0 {
    Step { cost, stop, part } = frontier.pop(is_sooner) else panic("every cell can be reached")
    if costs[stop].is_less_than(cost) { continue }
    if network.is_inside_cell(stop) {
      edit visit = visits.get(part) else panic("the part was reached")
      visit.cells.push(u32(stop))
      left -= 1
    }

    network.each_step(stop, (next, length, is_on_body) => {
      arrival = if is_on_body { cost.after_step(length) } else { cost.after_straying(length) }
      offer(edit frontier, edit costs, arrival, next, part)
    })

    for patch in separate.stiles(stop) {
      offer(edit frontier, edit costs, cost.after_stile(), patch, part)
    }

    bridges = separate.bridges.get(stop) else continue
    for bridge in bridges {
      if visits.has(bridge.part) { continue }
      arrival = cost.after_step(bridge.length)
      visits[bridge.part] = Visit { distance: arrival.distance() }
      offer(edit frontier, edit costs, arrival, bridge.stop, bridge.part)
    }
  }

  for _, edit visit in visits { visit.cells.sort_by_int(cell => costs[cell].distance()) }
  visits.values().sorted_by(visit => visit.distance).flat_map(visit => copy visit.cells)
}

fn offer(edit frontier: Heap<Step>, edit costs: [Cost], cost: Cost, stop: Int, part: Size) {
  if not cost.is_less_than(costs[stop]) { return }
  costs[stop] = cost
  frontier.push(Step { cost, stop: u32(stop), part: u32(part) }, is_sooner)
}

// Ties go by the heap's shape, so offering any step more or less changes where the shards land.
fn is_sooner(a: Step, b: Step) -> Bool { a.cost.is_less_than(b.cost) }
