// Works out which of a loop's edges face each other across the body, even where it overlaps itself.
//
// The loop is spanned with triangles, as a wire is with a soap film. Where two stretches overlap,
// each then has triangles of its own, and there's no way from one to the other but along the body.
import ../geometry { Bounds, Edge, Point, turn }

// The time that spanning takes grows with the cube of the corners, so a loop is simplified first.
const max_corners = 800

// `neighbors` are the facets beside this one, each with the edge that they share.
pub data Facet { corners: List<Point>, neighbors: List<(Size, Edge)> = [] }

// A *mark* is how far a place is along its loop.
data Corner { point: Point, mark: F64 }

pub type Surface {
  pub readonly facets: List<Facet> = [],
  pub readonly slack: F64,      // how far its rim may stray from the loop
  rim: List<(F64, Size)> = [],  // in order, the mark where each edge starts, and its facet
}

pub fn Surface.new(outline: [Point], least_slack: F64) -> Surface {
  // Corners about a body's width apart let the facets run across it, and not along it.
  length = geometry.perimeter(outline)
  longest = max(2.0 * geometry.area(outline).abs() / length, length / 200.0)
  all = divided(outline, longest)
  var slack = least_slack, corners = simplified(all, slack, longest)
  while corners.size > max_corners {
    slack *= 1.5
    corners = simplified(all, slack, longest)
  }

  var surface = Surface { slack }
  surface.add_facets(corners, best_apexes(corners.map(corner => corner.point)))
  surface
}

// The facet that's beside this mark of the loop.
pub fn Surface.facet_at(self, mark: F64) -> Size {
  @rim[@rim.partition_point(((start, _)) => start <= mark) - 1].1
}

// The facets that a straight step passes through, from this one, without leaving the surface.
pub fn Surface.along(self, start: Size, step: Edge) -> List<Size> {
  var found: List<Size> = [start], next = 0
  while next < found.size {
    for (facet, edge) in @facets[found[next]].neighbors {
      if edge.touches(step) { found.push_unique(facet) }
    }

    next += 1
  }

  found
}

// The loop's corners, with more along each edge that's longer than this.
fn divided(outline: [Point], longest: F64) -> List<Corner> {
  var corners = List<Corner>(), start = 0.0
  for edge in geometry.edges(outline) {
    count = geometry.whole((edge.length() / longest).ceil())
    for at in 0..count {
      share = F64(at) / F64(count)
      point = Point.near(edge.from.vec().mix(edge.to.vec(), share))
      corners.push(Corner { point, mark: start + share * edge.length() })
    }

    start += edge.length()
  }

  corners
}

// Douglas and Peucker's method, which also halves a chord that's too long.
fn simplified(corners: [Corner], slack: F64, longest: F64) -> List<Corner> {
  var kept = List<Corner>(), pending: List<(Int, Int)> = [(0, corners.size)]
  while pending.pop() is some((first, last)) {
    chord = Edge { from: corners[first].point, to: corners[last % corners.size].point }
    inner = corners[first + 1..last]
    farthest = inner.find_max_by(corner => chord.distance(corner.point.vec()))
    split = match farthest {
      some(at) if chord.distance(inner[at].point.vec()) > slack => first + 1 + at
      some(_) if chord.length() > longest => (first + last) / 2
      else => {
        kept.push(corners[first])
        continue
      }
    }

    pending.extend([(split, last), (first, split)])
  }

  kept
}

// For each chord from one corner to a later one, the corner between them that its facet reaches.
//
// The facets cover the least area, so none is turned over unless the loop is twisted. Of ways that
// do that, the one with the shortest sides wins, which makes the body the narrowest.
fn best_apexes(points: [Point]) -> List<List<Size>> {
  bounds = Bounds.around(points)
  area_weight = 100.0 * F64(bounds.width() + bounds.height()).powi(2)
  squares = points.map(a => points.map(b => a.minus(b).vec().length_squared()))
  var costs = List.filled(points.size, List.filled(points.size, 0.0))
  var apexes = List.filled(points.size, List.filled(points.size, Size(0)))
  for first in reverse 0..points.size {
    for last in first + 2..points.size {
      var least = F64.infinity()
      for apex in first + 1..last {
        area = F64(turn(points[first], points[last], points[apex]).abs())
        sides = squares[first][last] + squares[first][apex] + squares[last][apex]
        cost = costs[first][apex] + costs[last][apex] + area * (area_weight + sides)
        if cost < least {
          least = cost
          apexes[first][last] = apex
        }
      }

      costs[first][last] = least
      costs[last][first] = least
    }
  }

  apexes
}

// Starts from the loop's last edge, and works inward from each facet's other two.
fn Surface.add_facets(edit self, corners: [Corner], apexes: [List<Size>]) {
  var pending: List<(Int, Int, Size?)> = [(0, corners.size - 1, none)]
  while pending.pop() is some((first, last, behind)) {
    chord = Edge { from: corners[first].point, to: corners[last].point }
    if behind is some(facet) and last == first + 1 {
      @rim.push((corners[first].mark, facet))
      continue
    }

    (index, apex) = (@facets.size, apexes[first][last])
    @facets.push(Facet { corners: [chord.from, corners[apex].point, chord.to] })
    if behind is some(facet) {
      @facets[facet].neighbors.push((index, chord))
      @facets[index].neighbors.push((facet, chord))
    }

    if last > first + 1 {
      pending.push((apex, last, index))
      pending.push((first, apex, index))
    }
  }

  @rim.push((if @rim.is_empty() { 0.0 } else { corners[corners.size - 1].mark }, 0))
}
