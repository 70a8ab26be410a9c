// Traces the border of the dark ground. A viewer lets the wall through along any edge that runs
// inside a filled path, even where two such edges cancel, so the ground mustn't have one.
import ./geometry { Edge, Point, turn, vec }
import ./trapezoids { Trapezoid }

// The filled trapezoids are what's inside an odd number of these loops. They're the outline as it
// was written, if all of that is border.
pub fn border(outline: [List<Point>], filled: [Trapezoid]) -> List<List<Point>> {
  traced = around(filled)
  if (length(traced) - length(outline)).abs() < 0.001 { copy outline } else { traced }
}

fn length(loops: [List<Point>]) -> F64 { loops.sum(corners => geometry.perimeter(corners)) }

fn around(filled: [Trapezoid]) -> List<List<Point>> {
  ends = outer_sides(filled).flat_map(side => [side.from, side.to])

  // At each level, the ends pair off from left to right, and a level edge joins each pair.
  in_rows = List.filled_by(ends.size, at => at).sorted_by(at => (ends[at].y, ends[at].x))
  var partners = List.filled(ends.size, 0)
  for rank, at in in_rows { partners[at] = in_rows[rank ^ 1] }

  var loops = List<List<Point>>(), is_traced = List.filled(ends.size / 2, false)
  for start in 0..ends.size {
    var corners = List<Point>(), at = start
    while not replace(edit is_traced[at / 2], true) {
      corners.extend([ends[at], ends[at ^ 1]])
      at = partners[at ^ 1]
    }

    if corners.is_empty() { continue }
    corners.dedup()
    if corners[0] == corners[corners.size - 1] { _ = corners.pop() }
    loops.push(corners)
  }

  loops
}

// The trapezoids' left and right sides, less what two of them share, and joined up along each line.
fn outer_sides(filled: [Trapezoid]) -> List<Edge> {
  var lines = Map<(Int, Int, Int), (Edge, Set<u64>)>()
  for trapezoid in filled {
    for edge in [trapezoid.left, trapezoid.right] {
      edit levels = lines.get_or_insert(line_of(edge), (edge, Set())).1
      for level in [trapezoid.top.bits(), trapezoid.bottom.bits()] {
        if levels.has(level) { levels.swap_remove(level) } else { levels.add(level) }
      }
    }
  }

  var sides = List<Edge>()
  for _, (edge, levels) in lines {
    ends = levels
      .map(level => F64.from_bits(level))
      .sorted_by(y => y)
      .map(y => Point.near(vec(edge.x_at(y), y)))
    for pair in ends.chunks(2) {
      if pair[0].y != pair[1].y { sides.push(Edge { from: pair[0], to: pair[1] }) }
    }
  }

  sides
}

// This is the same for all edges that are in one line. They mustn't be level.
fn line_of(edge: Edge) -> (Int, Int, Int) {
  along = edge.to.minus(edge.from)
  scale = along.x.abs().gcd(along.y.abs()) * along.y.sign()
  (along.x / scale, along.y / scale, turn(edge.from, edge.to, Point { x: 0, y: 0 }) / scale)
}
