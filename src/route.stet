// The way from head to tail. It follows the body, so a tail that curls back to the head is still
// last.
import ./field { Field }
import ./geometry { Point }

// A step off the bed costs more than any path on it, so a gap is only crossed to reach a part of
// the outline that isn't joined to the rest.
const gap_cost = 1 << 30

data Step { cost: Int, cell: Int }

// The cells of an empty bed, in order of how far it is to them from the head.
pub fn from_head(bed: Field, head: Point) -> List<u32> {
  // With this much clearance at both ends, no step can pass through the outline.
  least = F32(0.75 * bed.spacing)
  total = bed.clearances.count(clearance => clearance > least)

  var order = List<u32>(), costs = List.filled(bed.clearances.size, Int.max_value())
  var frontier = Heap<Step>()
  start = bed.cell_at(head.vec())
  costs[start] = 0
  frontier.push(Step { cost: 0, cell: start }, is_sooner)
  while order.size < total {
    Step { cost, cell } = frontier.pop(is_sooner) else panic("every cell can be reached")
    if cost > costs[cell] { continue }
    if bed.clearances[cell] > least { order.push(u32(cell)) }

    bed.each_neighbor(cell, (next, is_diagonal) => {
      length = if is_diagonal { 7 } else { 5 }
      arrival = cost + if bed.clearances[next] > least { length } else { length * gap_cost }
      if arrival < costs[next] {
        costs[next] = arrival
        frontier.push(Step { cost: arrival, cell: next }, is_sooner)
      }
    })
  }

  order
}

fn is_sooner(a: Step, b: Step) -> Bool { a.cost < b.cost }
