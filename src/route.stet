// The way from head to tail. It follows the body, so a tail that curls back to the head is still
// last.
import ./body { Body }
import ./field { Field }
import ./geometry { Point }
import ./network { Network }

// A *stile* leads from an overlap onto a stretch that crosses it. It costs more than any path that
// takes none, so it's never a shortcut. But this doesn't count in how far a cell is from the head.
const stile_cost = 1 << 27

// A step that leaves the body costs more than any path on it, so a gap is only crossed to reach a
// part of the outline that isn't joined to the rest.
const stray_cost = 1 << 38

data Step { cost: Int, stop: Int }

// The cells of this body's empty bed, in order of how far it is to them from the head.
pub fn from_head(bed: Field, body: Body, head: Point) -> List<u32> {
  ways = Network(bed, body)
  total = bed.clearances.count(clearance => clearance > F32(bed.least_clearance()))

  var order = List<u32>(), frontier = Heap<Step>()
  var costs = List.filled(ways.stop_count(), Int.max_value())
  offer(edit frontier, edit costs, Step { cost: 0, stop: ways.stop_at(head.vec()) })
  while order.size < total {
    Step { cost, stop } = frontier.pop(is_sooner) else panic("every cell can be reached")
    if cost > costs[stop] { continue }
    if stop < ways.first_patch() and bed.is_on_bed(stop) { order.push(u32(stop)) }
    ways.each_step(stop, (next, length, is_on_body) => {
      arrival = cost + if is_on_body { length } else { length * stray_cost }
      offer(edit frontier, edit costs, Step { cost: arrival, stop: next })
    })

    if not ways.is_shared(stop) { continue }
    for patch in ways.patches_in(stop) {
      offer(edit frontier, edit costs, Step { cost: cost + stile_cost, stop: patch })
    }
  }

  if not body.overlaps.is_empty() {
    order.sort_by_int(cell => costs[cell] - costs[cell] % stray_cost + costs[cell] % stile_cost)
  }

  order
}

fn offer(edit frontier: Heap<Step>, edit costs: [Int], step: Step) {
  if step.cost >= costs[step.stop] { return }
  costs[step.stop] = step.cost
  frontier.push(step, is_sooner)
}

fn is_sooner(a: Step, b: Step) -> Bool { a.cost < b.cost }
