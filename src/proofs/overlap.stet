// Why two loops that never meet only need one corner of each tested against the other.
//
// One loop's depth is the same all along the other. And going right from any place, neither depth
// changes until the first edge is reached.
import /src/geometry { Bounds, Edge, Point }
import /src/plane {
  Place, Share, along, coincide, crossing, crossings, depth, lean, loops_keep_gap, never_meet,
  place_of, side,
}
import ./distance

// Wherever `a` covers a place, `b` is as deep as it is at the first corner of `a`.
pub proof fn one_corner_decides(a: [Point], b: [Point], gap: Int) {
  spec is_clear = a.size > 0
    and b.size > 0
    and gap > 0
    and loops_keep_gap(b, a, gap)
    and depth(a, place_of(b[0])) == 0
  claim if is_clear {
    every place: Place {
      depth(a, place) == 0 or depth(b, place) == depth(b, place_of(a[0]))
    }
  }

  if is_clear {
    prove every i in 0..a.size {
      every j in 0..b.size {
        never_meet(side(a, i), side(b, j)) and never_meet(side(b, j), side(a, i))
      }
    }

    prove every place: Place {
      depth(a, place) == 0 or depth(b, place) == depth(b, place_of(a[0]))
    } by {
      first_edge_decides(a, b, place)
    }
  }
}

spec fn misses(edge: Edge, corners: [Point]) -> Bool {
  every at in 0..corners.size { never_meet(edge, side(corners, at)) }
}

spec fn loop_misses(a: [Point], b: [Point]) -> Bool {
  every at in 0..a.size { misses(side(a, at), b) }
}

spec fn have_one_sign(a: Int, b: Int) -> Bool { (a > 0 and b > 0) or (a < 0 and b < 0) }

proof fn sign_of_product(a: Int, b: Int) {
  claim (a * b > 0) == have_one_sign(a, b) and (a * b < 0) == have_one_sign(a, -b)
}

// An end of one of two edges: its y, and how it leans from the other edge.
spec data End { y: Int, lean: Int }

// The signs that three products can have if they add up to 0.
spec fn can_cancel(a: Int, x: Int, b: Int, y: Int, c: Int, z: Int) -> Bool {
  (have_one_sign(a, x) or have_one_sign(b, y) or have_one_sign(c, z))
    == (have_one_sign(a, -x) or have_one_sign(b, -y) or have_one_sign(c, -z))
}

proof fn products_cancel(a: Int, x: Int, b: Int, y: Int, c: Int, z: Int) {
  require a * x + b * y + c * z == 0
  claim can_cancel(a, x, b, y, c, z)
}

// How the edge from a to b crosses the ray from an end of the other edge.
spec fn crossed(a: End, b: End, from: End) -> Int {
  Int(a.y <= from.y < b.y and from.lean > 0) - Int(b.y <= from.y < a.y and from.lean < 0)
}

// Which way a ray passes over this corner, if it does, as its start moves from p to q.
spec fn swept(p: End, q: End, corner: End) -> Int {
  Int(p.y < corner.y <= q.y and corner.lean < 0) - Int(q.y < corner.y <= p.y and corner.lean > 0)
}

spec fn never_cross(a: End, b: End, p: End, q: End) -> Bool {
  have_one_sign(a.lean, b.lean)
    or have_one_sign(p.lean, q.lean)
    or (a.lean == 0 and b.lean == 0 and p.lean == 0 and q.lean == 0)
}

proof fn sweep_by_ends(a: End, b: End, p: End, q: End) {
  require never_cross(a, b, p, q), q.lean - p.lean == a.lean - b.lean
  require q.lean * p.y - p.lean * q.y == a.lean * b.y - b.lean * a.y
  claim crossed(a, b, p) - crossed(a, b, q) == swept(p, q, b) - swept(p, q, a)

  products_cancel(p.lean, p.y - q.y, a.lean, p.y - b.y, b.lean, a.y - p.y)
}

spec fn corner_end(corner: Point, path: Edge, share: Share) -> End {
  End { y: corner.y * share.whole, lean: lean(path.from, path.to, place_of(corner)) * share.part }
}

spec fn swept_along(path: Edge, share: Share, corner: Point) -> Int {
  opaque
  start = End { y: path.from.y * share.whole, lean: 0 }
  swept(start, End { y: along(path, share).y, lean: 0 }, corner_end(corner, path, share))
}

// As a ray's start moves along a path that misses an edge, the ray only gains or loses that edge by
// passing over one of its ends.
proof fn sweep_edge(path: Edge, share: Share, edge: Edge) {
  require never_meet(path, edge)
  claim crossing(edge, place_of(path.from)) - crossing(edge, along(path, share))
    == swept_along(path, share, edge.to) - swept_along(path, share, edge.from)

  first = lean(edge.from, edge.to, place_of(path.from))
  last = lean(edge.from, edge.to, place_of(path.to))
  (a, b) = (corner_end(edge.from, path, share), corner_end(edge.to, path, share))
  p = End { y: path.from.y * share.whole, lean: first * share.whole }
  q = End { y: along(path, share).y, lean: first * share.whole + (last - first) * share.part }
  prove never_cross(a, b, p, q) by {
    distance.beside_or_in_line(path, edge)
    distance.stays_between(first, last, share)
    sign_of_product(first, share.whole)
    sign_of_product(last, share.whole)
    sign_of_product(lean(path.from, path.to, place_of(edge.from)), share.part)
    sign_of_product(lean(path.from, path.to, place_of(edge.to)), share.part)
  }

  sweep_by_ends(a, b, p, q)
  crossing_by_ends(edge, place_of(path.from), share.whole, a, b, p)
  crossing_by_ends(edge, along(path, share), 1, a, b, q)
}

proof fn crossing_by_ends(edge: Edge, place: Place, scale: Int, a: End, b: End, from: End) {
  require scale > 0,
    a.y == edge.from.y * place.parts * scale,
    b.y == edge.to.y * place.parts * scale
  require from.y == place.y * scale, from.lean == lean(edge.from, edge.to, place) * scale
  claim crossing(edge, place) == crossed(a, b, from)
}

// What one side of a loop loses at a corner, the next one gains.
proof fn sweep_loop(path: Edge, share: Share, corners: [Point], count: Int) {
  require misses(path, corners), 0 < count <= corners.size
  claim crossings(corners, count, place_of(path.from))
      - crossings(corners, count, along(path, share))
    == swept_along(path, share, side(corners, count - 1).to) - swept_along(path, share, corners[0])

  sweep_edge(path, share, side(corners, count - 1))
  if count > 1 { sweep_loop(path, share, corners, count - 1) }
}

proof fn same_depth_all_along(a: [Point], at: Int, share: Share, b: [Point]) {
  require loop_misses(a, b), 0 <= at < a.size, b.size > 0
  claim depth(b, along(side(a, at), share)) == depth(b, place_of(a[0]))

  sweep_loop(side(a, at), share, b, b.size)
  if at > 0 {
    same_depth_all_along(a, at - 1, Share { part: 1, whole: 1 }, b)
  }
}

// If the place's ray crosses the edge, it does so after `run / rise / place.parts` units.
spec fn run(edge: Edge, place: Place) -> Int {
  max(lean(edge.from, edge.to, place), -lean(edge.from, edge.to, place))
}

spec fn rise(edge: Edge) -> Int {
  claim result > 0

  max(max(edge.to.y - edge.from.y, edge.from.y - edge.to.y), 1)
}

spec fn moved_right(place: Place, over: Int, under: Int) -> Place {
  require under > 0

  Place { x: place.x * under + over, y: place.y * under, parts: place.parts * under }
}

spec fn is_no_later(a: Edge, b: Edge, place: Place) -> Bool {
  opaque
  run(a, place) * rise(b) <= run(b, place) * rise(a)
}

// How far along the edge the place's ray crosses it.
spec fn hit(edge: Edge, place: Place) -> Share {
  opaque
  drop = place.y - edge.from.y * place.parts
  whole = rise(edge) * place.parts
  Share { part: min(max(drop, -drop), whole), whole }
}

proof fn hit_is_on_ray(edge: Edge, place: Place) {
  require crossing(edge, place) != 0
  claim along(edge, hit(edge, place)) == moved_right(place, run(edge, place), rise(edge))

  drop = place.y - edge.from.y * place.parts
  height = edge.to.y - edge.from.y
  if height > 0 {
    prove rise(edge) == height and run(edge, place) == lean(edge.from, edge.to, place)
    prove hit(edge, place).part == drop and hit(edge, place).whole == height * place.parts
  } else {
    prove hit(edge, place).part == -drop and hit(edge, place).whole == -height * place.parts
  }
}

// The ray crosses none of the loop's first `count` sides before this edge.
spec fn comes_first(edge: Edge, corners: [Point], count: Int, place: Place) -> Bool {
  require count <= corners.size

  every at in 0..count {
    crossing(side(corners, at), place) == 0 or is_no_later(edge, side(corners, at), place)
  }
}

proof fn sooner_comes_first(a: Edge, b: Edge, corners: [Point], count: Int, place: Place) {
  require count <= corners.size, comes_first(b, corners, count, place), is_no_later(a, b, place)
  claim comes_first(a, corners, count, place)
}

// Which of the loop's first `count` sides the ray crosses first, or -1 if it crosses none.
spec fn first_side(corners: [Point], count: Int, place: Place) -> Int {
  require 0 <= count <= corners.size
  claim -1 <= result < count

  if count == 0 { return -1 }
  best = first_side(corners, count - 1, place)
  last = side(corners, count - 1)
  if crossing(last, place) == 0 { return best }
  if best >= 0 and is_no_later(side(corners, best), last, place) { best } else { count - 1 }
}

proof fn first_side_is_first(corners: [Point], count: Int, place: Place) {
  require 0 <= count <= corners.size

  spec first = first_side(corners, count, place)
  claim if first < 0 {
    crossings(corners, count, place) == 0
      and every at in 0..count { crossing(side(corners, at), place) == 0 }
  } else {
    crossing(side(corners, first), place) != 0
      and comes_first(side(corners, first), corners, count, place)
  }

  if count > 0 {
    first_side_is_first(corners, count - 1, place)
    best = first_side(corners, count - 1, place)
    last = side(corners, count - 1)
    if best >= 0 and first != best {
      sooner_comes_first(last, side(corners, best), corners, count - 1, place)
    }
  }
}

proof fn still_crossed(edge: Edge, place: Place, over: Int, under: Int) {
  require over >= 0, under > 0
  require crossing(edge, place) == 0 or over * rise(edge) < run(edge, place) * under
  claim crossing(edge, moved_right(place, over, under)) == crossing(edge, place)

  scaling_keeps_order(edge.from.y * place.parts, place.y, under)
  sign_of_product(lean(edge.from, edge.to, place), under)
  sign_of_product(edge.to.y - edge.from.y, over)
}

proof fn moved_alike(place: Place, a: Int, p: Int, b: Int, q: Int) {
  require p > 0, q > 0
  claim if a * q == b * p { coincide(moved_right(place, a, p), moved_right(place, b, q)) }
}

proof fn crossed_at_hit(first: Edge, edge: Edge, place: Place) {
  require crossing(first, place) != 0, never_meet(first, edge)
  require crossing(edge, place) == 0 or is_no_later(first, edge, place)
  claim crossing(edge, along(first, hit(first, place))) == crossing(edge, place)

  hit_is_on_ray(first, place)
  if crossing(edge, place) != 0 {
    // If the ray crossed both at once, they would meet there.
    hit_is_on_ray(edge, place)
    moved_alike(place, run(first, place), rise(first), run(edge, place), rise(edge))
  }

  still_crossed(edge, place, run(first, place), rise(first))
}

proof fn same_depth_at_hit(first: Edge, corners: [Point], count: Int, place: Place) {
  require 0 <= count <= corners.size, crossing(first, place) != 0, misses(first, corners)
  require comes_first(first, corners, corners.size, place)
  claim crossings(corners, count, along(first, hit(first, place)))
    == crossings(corners, count, place)

  if count > 0 {
    same_depth_at_hit(first, corners, count - 1, place)
    crossed_at_hit(first, side(corners, count - 1), place)
  }
}

proof fn first_edge_decides(a: [Point], b: [Point], place: Place) {
  require a.size > 0,
    b.size > 0,
    loop_misses(a, b),
    loop_misses(b, a),
    depth(a, place_of(b[0])) == 0
  claim depth(a, place) == 0 or depth(b, place) == depth(b, place_of(a[0]))

  (i, j) = (first_side(a, a.size, place), first_side(b, b.size, place))
  first_side_is_first(a, a.size, place)
  first_side_is_first(b, b.size, place)
  if i >= 0 and (j < 0 or is_no_later(side(a, i), side(b, j), place)) {
    same_depth_at_hit(side(a, i), b, b.size, place)
    same_depth_all_along(a, i, hit(side(a, i), place), b)
  } else if i >= 0 {
    sooner_comes_first(side(b, j), side(a, i), a, a.size, place)

    // The ray reaches `b` first, so the place is outside `a`, as all of that edge is.
    same_depth_at_hit(side(b, j), a, a.size, place)
    same_depth_all_along(b, j, hit(side(b, j), place), a)
  }
}

// A loop covers nothing beyond its bounds.
pub proof fn nothing_beyond(corners: [Point], bounds: Bounds, point: Point) {
  require bounds.holds(corners)
  claim bounds.holds([point]) or depth(corners, place_of(point)) == 0

  if corners.size > 0 and not bounds.holds([point]) {
    crossings_beyond(corners, corners.size, bounds, point)
  }
}

// A ray from the left crosses a path just as often as the path changes sides.
proof fn crossings_beyond(corners: [Point], count: Int, bounds: Bounds, point: Point) {
  require bounds.holds(corners), not bounds.holds([point]), 0 < count <= corners.size
  claim crossings(corners, count, place_of(point))
    == if point.x < bounds.left {
      Int(side(corners, count - 1).to.y > point.y) - Int(corners[0].y > point.y)
    } else {
      0
    }

  crossing_beyond(side(corners, count - 1), point)
  if count > 1 { crossings_beyond(corners, count - 1, bounds, point) }
}

proof fn crossing_beyond(edge: Edge, point: Point) {
  claim if point.x > max(edge.from.x, edge.to.x)
      or (edge.to.y > point.y) == (edge.from.y > point.y) {
    crossing(edge, place_of(point)) == 0
  }

  claim if point.x < min(edge.from.x, edge.to.x) {
    crossing(edge, place_of(point)) == Int(edge.to.y > point.y) - Int(edge.from.y > point.y)
  }

  sign_of_product(edge.to.x - point.x, point.y - edge.from.y)
}
