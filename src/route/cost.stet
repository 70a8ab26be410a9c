// What it costs to reach a stop. Straying from the body counts for most, then stiles, then
// distance.
//
// The search keeps a cost for each of millions of stops, and spends much of its time comparing
// them. So the three share one Int, each in its own bits, and only this module knows that.

// A stile costs more than any path that takes none, so it's never a shortcut. A path through all of
// the largest grid's cells is shorter than this.
const stile_cost = 1 << 27

// A step that leaves the body costs more than any path on it. It's the last resort, for a cell that
// a simplified loop's facets miss.
const stray_cost = 1 << 38

pub type Cost { packed: Int }

pub const at_head = Cost { packed: 0 }
pub const unreached = Cost { packed: Int.max_value() }

pub fn Cost.after_step(self, length: Int) -> Cost { Cost { packed: @packed + length } }

pub fn Cost.after_stile(self) -> Cost { Cost { packed: @packed + stile_cost } }

pub fn Cost.after_straying(self, length: Int) -> Cost {
  Cost { packed: @packed + length * stray_cost }
}

pub fn Cost.is_less_than(self, other: Cost) -> Bool { @packed < other.packed }

// How far it is from the head, which stiles and straying don't count in.
pub fn Cost.distance(self) -> Int { @packed % stile_cost }

expect at_head.after_step(7 * 16_000_000).is_less_than(at_head.after_stile())
expect at_head.after_stile().after_stile().is_less_than(at_head.after_straying(1))
expect at_head.after_step(5).after_stile().after_straying(7).after_step(7).distance() == 12
