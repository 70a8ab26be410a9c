// Counts how many layers deep the body is all over, as its loops are laid down one by one.
import ./geometry { Point }
import ./trapezoids { Trapezoid }

// A loop is known by its index in the list that this was made from.
pub type Layers {
  cut: List<Trapezoid>,
  covered: List<List<(Size, Int)>>,  // each loop's trapezoids, and how often it winds around them
  counts: List<Int>,                 // for each trapezoid
}

// None of the loops is laid yet.
pub fn Layers.new(loops: [List<Point>]) -> Layers {
  cut = trapezoids.of_loops(loops)
  var covered = List.filled(loops.size, List<(Size, Int)>())
  for at, trapezoid in cut {
    for cover in trapezoid.covers { covered[cover.index].push((at, cover.depth.abs())) }
  }

  Layers { counts: List.filled(cut.size, 0), cut, covered }
}

pub fn Layers.area_of(self, index: Size) -> F64 {
  @covered[index].sum(((at, _)) => @cut[at].area())
}

// What this loop covers that has no layer so far.
pub fn Layers.bare_under(self, index: Size) -> List<read Trapezoid> {
  var bare = List<read Trapezoid>()
  for (at, _) in @covered[index] {
    if @counts[at] == 0 { bare.push(@cut[at]) }
  }

  bare
}

// A loop that doesn't add takes away every layer under it.
pub fn Layers.lay(edit self, index: Size, adds: Bool) {
  for (at, depth) in @covered[index] {
    @counts[at] = if adds { @counts[at] + depth } else { 0 }
  }
}

// The trapezoids that have at least this many layers.
pub fn Layers.at_least(self, least: Int) -> List<Trapezoid> {
  var found = List<Trapezoid>()
  for at, trapezoid in @cut {
    if @counts[at] >= least { found.push(trapezoid) }
  }

  found
}
