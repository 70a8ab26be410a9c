// The terms that the claims about shapes are stated in. None of this runs, and it calls none of the
// code that it's used to judge.
import ./body { Loop }
import ./geometry { Edge, Point }

// The point (x / parts, y / parts). So a claim about every Place also covers what lies between the
// whole-numbered Points.
pub spec data Place { x: Int, y: Int, parts: Int } where parts > 0

pub spec fn place_of(point: Point) -> Place { Place { x: point.x, y: point.y, parts: 1 } }

pub spec fn Place.minus(self, origin: Point) -> Place {
  Place { x: @x - origin.x * @parts, y: @y - origin.y * @parts, parts: @parts }
}

// The edge from one of a loop's corners to the next.
pub spec fn side(corners: [Point], at: Int) -> Edge {
  require 0 <= at < corners.size

  Edge { from: corners[at], to: if at + 1 < corners.size { corners[at + 1] } else { corners[0] } }
}

// How many times a loop covers a place: its winding number, counted along a ray to the right. SVG
// fills a shape wherever this isn't 0.
pub spec fn depth(corners: [Point], place: Place) -> Int { crossings(corners, corners.size, place) }

pub spec fn adds(each: Loop) -> Bool { each.kind is :solid | :line(true) }

// Whether the place is in the body. Each loop in turn adds what it covers, or as a hole takes it
// away.
pub spec fn is_in_body(loops: [Loop], place: Place) -> Bool {
  last = loops.last() else return false
  if depth(last.corners, place) != 0 { return adds(last) }
  is_in_body(loops[..loops.size - 1], place)
}

// Every place that the loop covers is in the body.
pub spec fn is_within(corners: [Point], loops: [Loop]) -> Bool {
  every place: Place { depth(corners, place) == 0 or is_in_body(loops, place) }
}

// No place is covered by both loops.
pub spec fn never_overlap(a: [Point], b: [Point]) -> Bool {
  every place: Place { depth(a, place) == 0 or depth(b, place) == 0 }
}

// What the loop's first `count` sides add to its depth.
pub spec fn crossings(corners: [Point], count: Int, place: Place) -> Int {
  if not 0 < count <= corners.size { return 0 }
  crossings(corners, count - 1, place) + crossing(side(corners, count - 1), place)
}

pub spec fn crossing(edge: Edge, place: Place) -> Int {
  Int(passes_downward(edge.from, edge.to, place)) - Int(passes_downward(edge.to, edge.from, place))
}

spec fn passes_downward(top: Point, bottom: Point, place: Place) -> Bool {
  top.y * place.parts <= place.y < bottom.y * place.parts and lean(top, bottom, place) > 0
}

// Positive if going from a to b to the place turns clockwise, and 0 if they're in line.
pub spec fn lean(a: Point, b: Point, place: Place) -> Int {
  (b.x - a.x) * (place.y - a.y * place.parts) - (b.y - a.y) * (place.x - a.x * place.parts)
}

// A fraction from 0 to 1.
pub spec data Share { part: Int, whole: Int } where 0 <= part <= whole and whole > 0

// The place that's this share of the way along an edge.
pub spec fn along(edge: Edge, share: Share) -> Place {
  Place {
    x: edge.from.x * share.whole + (edge.to.x - edge.from.x) * share.part,
    y: edge.from.y * share.whole + (edge.to.y - edge.from.y) * share.part,
    parts: share.whole,
  }
}

pub spec fn coincide(a: Place, b: Place) -> Bool {
  a.x * b.parts == b.x * a.parts and a.y * b.parts == b.y * a.parts
}

// Whether it's less than `gap` from one place to the other.
pub spec fn are_near(a: Place, b: Place, gap: Int) -> Bool {
  is_shorter(a.x * b.parts - b.x * a.parts, a.y * b.parts - b.y * a.parts, gap * a.parts * b.parts)
}

pub spec fn is_shorter(x: Int, y: Int, length: Int) -> Bool { x * x + y * y < length * length }

// The edges have no place in common.
pub spec fn never_meet(a: Edge, b: Edge) -> Bool {
  every s: Share {
    every t: Share { not coincide(along(a, s), along(b, t)) }
  }
}

// Every place on the edge is at least `gap` from the point.
pub spec fn point_keeps_gap(point: Point, edge: Edge, gap: Int) -> Bool {
  every share: Share { not are_near(place_of(point), along(edge, share), gap) }
}

// Every place on one edge is at least `gap` from every place on the other.
pub spec fn edges_keep_gap(a: Edge, b: Edge, gap: Int) -> Bool {
  every s: Share {
    every t: Share { not are_near(along(a, s), along(b, t), gap) }
  }
}

pub spec fn loops_keep_gap(a: [Point], b: [Point], gap: Int) -> Bool {
  every i in 0..a.size {
    every j in 0..b.size { edges_keep_gap(side(a, i), side(b, j), gap) }
  }
}
