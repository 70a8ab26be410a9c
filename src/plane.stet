// The terms that the claims about shapes are stated in. None of this runs, and it calls none of the
// code that it's used to judge.
import ./geometry { Edge, Point }

// The point (x / parts, y / parts). So a claim about every Place also covers what lies between the
// whole-numbered Points.
pub spec data Place { x: Int, y: Int, parts: Int } where parts > 0

pub spec fn place_of(point: Point) -> Place { Place { x: point.x, y: point.y, parts: 1 } }

pub spec fn Place.minus(self, origin: Point) -> Place {
  Place { x: @x - origin.x * @parts, y: @y - origin.y * @parts, parts: @parts }
}

// The edge from one of a loop's corners to the next.
pub spec fn side(corners: [Point], at: Int) -> Edge {
  require 0 <= at < corners.size

  Edge { from: corners[at], to: if at + 1 < corners.size { corners[at + 1] } else { corners[0] } }
}

// How many times a loop covers a place: its winding number, counted along a ray to the right. SVG
// fills a shape wherever this isn't 0.
pub spec fn depth(corners: [Point], place: Place) -> Int { crossings(corners, corners.size, place) }

// What the loop's first `count` sides add to its depth.
pub spec fn crossings(corners: [Point], count: Int, place: Place) -> Int {
  if not 0 < count <= corners.size { return 0 }
  crossings(corners, count - 1, place) + crossing(side(corners, count - 1), place)
}

pub spec fn crossing(edge: Edge, place: Place) -> Int {
  Int(passes_downward(edge.from, edge.to, place)) - Int(passes_downward(edge.to, edge.from, place))
}

spec fn passes_downward(top: Point, bottom: Point, place: Place) -> Bool {
  top.y * place.parts <= place.y < bottom.y * place.parts and lean(top, bottom, place) > 0
}

// Positive if going from a to b to the place turns clockwise, and 0 if they're in line.
pub spec fn lean(a: Point, b: Point, place: Place) -> Int {
  (b.x - a.x) * (place.y - a.y * place.parts) - (b.y - a.y) * (place.x - a.x * place.parts)
}
