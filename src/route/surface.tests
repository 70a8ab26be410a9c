import ../path_data
import ../shapes { Small, point, points }

// Those of the facets that cover this place.
fn Surface.covering(self, place: Point) -> List<Size> {
  List
    .filled_by(@facets.size, at => Size(at))
    .filter(at => geometry.winding(@facets[at].corners, place) != 0)
}

test "a coil's facets cover each place as often as the coil does" (x: u16, y: u16) {
  coil = path_data.parse(shapes.double_coil)[0]
  place = point(x, Int(y) / 2)
  if geometry.distance_to_loop(coil, place.vec()) <= 50.0 { return }
  expect Surface(coil, 50.0).covering(place).size == geometry.winding(coil, place).abs()
}

test "a step stays on its own arm of a hairpin, though the arms touch or overlap" {
  y = each(350, 300, 150)
  hairpin =
    points([(0, 0), (2000, 0), (2000, 700), (0, 700), (0, y), (1700, y), (1700, 350), (0, 350)])
  surface = Surface(hairpin, 10.0)
  for (x, is_joined) in [(101, false), (1201, false), (1901, true)] {
    step = Edge { from: point(x, 53), to: point(x, 647) }
    reached = surface.along(surface.covering(step.from)[0], step)
    expect reached.has(surface.covering(step.to)[0]) == is_joined
  }
}

test "any loop has a facet beside each of its edges" (pairs: [(Small, Small); 6], slack: u8) {
  outline = pairs[..].map(((x, y)) => point(20 * x, 20 * y))
  if geometry.perimeter(outline) == 0.0 { return }
  surface = Surface(outline, F64(slack) + 1.0)
  var start = 0.0
  for edge in geometry.edges(outline) {
    facet = surface.facets[surface.facet_at(start + edge.length() / 2.0)]
    start += edge.length()
    middle = edge.from.vec().mix(edge.to.vec(), 0.5)
    expect geometry.distance_to_loop(facet.corners, middle) <= surface.slack + 1.0
  }
}

test "a loop with thousands of teeth is simplified" {
  var saw = geometry.circle(geometry.vec(0.0, 0.0), 100_000.0, 6000)
  for at, edit corner in saw { corner.x += 300 * (at % 2) }
  surface = Surface(saw, 50.0)
  expect surface.facets.size < max_corners and surface.slack < 450.0
}
