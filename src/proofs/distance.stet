// Why a few tests on two edges' ends are enough to know about every place along them.
import /src/geometry { Edge, Point }
import /src/plane {
  Place, Share, along, are_near, coincide, edges_keep_gap, is_shorter, lean, never_meet, place_of,
  point_keeps_gap,
}

// One edge is more than `gap` to the left of the other, or above it.
pub spec fn is_before(a: Edge, b: Edge, gap: Int) -> Bool {
  max(a.from.x, a.to.x) + gap < min(b.from.x, b.to.x)
    or max(a.from.y, a.to.y) + gap < min(b.from.y, b.to.y)
}

// Both ends of the edge are on the same side of the line.
pub spec fn is_beside(line: Edge, edge: Edge) -> Bool {
  first = lean(line.from, line.to, place_of(edge.from))
  second = lean(line.from, line.to, place_of(edge.to))
  (first > 0 and second > 0) or (first < 0 and second < 0)
}

pub proof fn stays_between(from: Int, to: Int, share: Share) {
  claim min(from, to) * share.whole
    <= from * share.whole + (to - from) * share.part
    <= max(from, to) * share.whole
}

proof fn stays_before(a: Int, b: Int, s: Share, c: Int, d: Int, t: Share, gap: Int) {
  claim if max(a, b) + gap < min(c, d) {
    (a * s.whole + (b - a) * s.part) * t.whole + gap * s.whole * t.whole
      < (c * t.whole + (d - c) * t.part) * s.whole
  }
}

proof fn short_both_ways(x: Int, y: Int, length: Int) {
  claim if length >= 0 and is_shorter(x, y, length) {
    -length < x < length and -length < y < length
  }
}

proof fn places_before(a: Edge, s: Share, b: Edge, t: Share, gap: Int) {
  require gap >= 0, is_before(a, b, gap)
  claim not coincide(along(a, s), along(b, t))
  claim not are_near(along(a, s), along(b, t), gap) and not are_near(along(b, t), along(a, s), gap)

  (p, q) = (along(a, s), along(b, t))
  stays_before(a.from.x, a.to.x, s, b.from.x, b.to.x, t, gap)
  stays_before(a.from.y, a.to.y, s, b.from.y, b.to.y, t, gap)
  prove gap * s.whole * t.whole >= 0
  short_both_ways(
    p.x * q.parts - q.x * p.parts,
    p.y * q.parts - q.y * p.parts,
    gap * p.parts * q.parts,
  )
}

pub proof fn apart_by_bounds(a: Edge, b: Edge, gap: Int) {
  claim if gap >= 0 and is_before(a, b, gap) {
    edges_keep_gap(a, b, gap)
      and edges_keep_gap(b, a, gap)
      and never_meet(a, b)
      and never_meet(b, a)
  }

  if gap >= 0 and is_before(a, b, gap) {
    prove every s: Share {
      every t: Share {
        not coincide(along(a, s), along(b, t))
          and not are_near(along(a, s), along(b, t), gap)
          and not are_near(along(b, t), along(a, s), gap)
      }
    } by {
      places_before(a, s, b, t, gap)
    }
  }
}

proof fn places_beside(a: Edge, s: Share, b: Edge, t: Share) {
  require is_beside(a, b)
  claim not coincide(along(a, s), along(b, t))

  (p, q) = (along(a, s), along(b, t))
  stays_between(lean(a.from, a.to, place_of(b.from)), lean(a.from, a.to, place_of(b.to)), t)
  prove lean(a.from, a.to, q) != 0
  if coincide(p, q) {
    multiply_both_sides(p.x * q.parts, q.x * p.parts, a.to.y - a.from.y)
    scaling_keeps_order(lean(a.from, a.to, q), 0, p.parts)
  }
}

pub proof fn apart_by_line(a: Edge, b: Edge) {
  claim if is_beside(a, b) { never_meet(a, b) and never_meet(b, a) }

  if is_beside(a, b) {
    prove every s: Share {
      every t: Share { not coincide(along(a, s), along(b, t)) }
    } by {
      places_beside(a, s, b, t)
    }
  }
}

// In these, a point is at (x, y) from the start of an edge that runs by (dx, dy).
proof fn far_behind(x: Int, y: Int, dx: Int, dy: Int, share: Share, gap: Int) {
  claim if x * dx + y * dy <= 0 and not is_shorter(x, y, gap) {
    not is_shorter(
      x * share.whole - dx * share.part,
      y * share.whole - dy * share.part,
      gap * share.whole,
    )
  }
}

proof fn far_from_line(x: Int, y: Int, dx: Int, dy: Int, share: Share, gap: Int) {
  spec height = dx * y - dy * x
  spec span = dx * dx + dy * dy
  spec u = x * share.whole - dx * share.part
  spec v = y * share.whole - dy * share.part
  claim if (dx != 0 or dy != 0) and height * height >= gap * gap * span {
    not is_shorter(u, v, gap * share.whole)
  }

  cauchy_schwarz(u, v, -dy, dx)
  prove if dx != 0 or dy != 0 { span > 0 }
  scaling_keeps_order(u * u + v * v, gap * share.whole * (gap * share.whole), span)
}

proof fn cauchy_schwarz(a: Int, b: Int, c: Int, d: Int) {
  claim (a * c + b * d) * (a * c + b * d) <= (a * a + b * b) * (c * c + d * d)
}

// The point is beyond this end of an edge, and at least `gap` from it.
pub spec fn is_far_beyond(point: Point, end: Point, other_end: Point, gap: Int) -> Bool {
  (x, y) = (point.x - end.x, point.y - end.y)
  x * (other_end.x - end.x) + y * (other_end.y - end.y) <= 0 and not is_shorter(x, y, gap)
}

pub spec fn is_far_from_line(point: Point, line: Edge, gap: Int) -> Bool {
  (dx, dy) = (line.to.x - line.from.x, line.to.y - line.from.y)
  height = dx * (point.y - line.from.y) - dy * (point.x - line.from.x)
  line.from != line.to and height * height >= gap * gap * (dx * dx + dy * dy)
}

pub proof fn point_is_far(point: Point, edge: Edge, gap: Int) {
  spec is_far = is_far_beyond(point, edge.from, edge.to, gap)
    or is_far_beyond(point, edge.to, edge.from, gap)
    or is_far_from_line(point, edge, gap)
  claim if is_far { point_keeps_gap(point, edge, gap) }

  (x, y) = (point.x - edge.from.x, point.y - edge.from.y)
  (dx, dy) = (edge.to.x - edge.from.x, edge.to.y - edge.from.y)
  if is_far {
    prove every share: Share { not are_near(place_of(point), along(edge, share), gap) } by {
      far_behind(x, y, dx, dy, share, gap)
      far_behind(x - dx, y - dy, -dx, -dy, Share { ..share, part: share.whole - share.part }, gap)
      far_from_line(x, y, dx, dy, share, gap)
    }
  }
}

// A place on each of two edges' lines, at `first / whole` and `second / whole` of the way along.
spec data Pair { first: Int, second: Int, whole: Int }

spec fn across(a: Edge, b: Edge, pair: Pair) -> Int {
  (a.from.x - b.from.x) * pair.whole
    + (a.to.x - a.from.x) * pair.first
    - (b.to.x - b.from.x) * pair.second
}

spec fn down(a: Edge, b: Edge, pair: Pair) -> Int {
  (a.from.y - b.from.y) * pair.whole
    + (a.to.y - a.from.y) * pair.first
    - (b.to.y - b.from.y) * pair.second
}

spec fn is_close(a: Edge, b: Edge, pair: Pair, gap: Int) -> Bool {
  opaque
  pair.whole > 0 and is_shorter(across(a, b, pair), down(a, b, pair), gap * pair.whole)
}

// How far short the pair is of one of the edges' four ends. It's negative beyond that end.
spec fn margin(pair: Pair, end: Int) -> Int {
  if end == 0 { return pair.first }
  if end == 1 { return pair.whole - pair.first }
  if end == 2 { pair.second } else { pair.whole - pair.second }
}

spec fn mixed(p: Pair, m: Int, q: Pair, n: Int) -> Pair {
  Pair {
    first: p.first * m + q.first * n,
    second: p.second * m + q.second * n,
    whole: p.whole * m + q.whole * n,
  }
}

pub spec fn ends_keep_gap(a: Edge, b: Edge, gap: Int) -> Bool {
  point_keeps_gap(a.from, b, gap)
    and point_keeps_gap(a.to, b, gap)
    and point_keeps_gap(b.from, a, gap)
    and point_keeps_gap(b.to, a, gap)
}

proof fn triangle_inequality(a: Int, b: Int, r: Int, m: Int, c: Int, d: Int, s: Int, n: Int) {
  require r > 0, s > 0, m > 0, n >= 0, is_shorter(a, b, r), is_shorter(c, d, s)
  claim is_shorter(a * m + c * n, b * m + d * n, r * m + s * n)

  cauchy_schwarz(a, b, c, d)
  product_grows(a * a + b * b, c * c + d * d, r * r, s * s)
  root_keeps_order(a * c + b * d, r * s)
}

proof fn root_keeps_order(a: Int, b: Int) {
  require b >= 0, a * a <= b * b
  claim a <= b
}

proof fn mix_is_close(a: Edge, b: Edge, p: Pair, m: Int, q: Pair, n: Int, gap: Int) {
  require gap > 0, m > 0, n >= 0, is_close(a, b, p, gap), is_close(a, b, q, gap)
  claim is_close(a, b, mixed(p, m, q, n), gap)

  triangle_inequality(
    across(a, b, p),
    down(a, b, p),
    gap * p.whole,
    m,
    across(a, b, q),
    down(a, b, q),
    gap * q.whole,
    n,
  )
}

spec fn is_on_edges(pair: Pair) -> Bool {
  0 <= pair.first <= pair.whole and 0 <= pair.second <= pair.whole
}

spec fn is_between_ends(pair: Pair) -> Bool {
  0 < pair.first < pair.whole and 0 < pair.second < pair.whole
}

proof fn not_at_an_end(a: Edge, b: Edge, pair: Pair, gap: Int) {
  require ends_keep_gap(a, b, gap), is_close(a, b, pair, gap), is_on_edges(pair)
  claim is_between_ends(pair)

  on_a = along(a, Share { part: pair.first, whole: pair.whole })
  on_b = along(b, Share { part: pair.second, whole: pair.whole })

  // At any of the four ends, that end would be too near the other edge.
  prove if pair.first == 0 { are_near(place_of(a.from), on_b, gap) }
  prove if pair.first == pair.whole { are_near(place_of(a.to), on_b, gap) }
  prove if pair.second == 0 { are_near(place_of(b.from), on_a, gap) }
  prove if pair.second == pair.whole { are_near(place_of(b.to), on_a, gap) }
}

// Sliding from one close pair to another keeps it close. So if the second were beyond an end, there
// would be a close pair at that end. The ends before `end` have been dealt with.
proof fn cannot_slide_off(a: Edge, b: Edge, from: Pair, to: Pair, gap: Int, end: Int) {
  require gap > 0, ends_keep_gap(a, b, gap), is_close(a, b, from, gap), is_close(a, b, to, gap)
  require is_on_edges(from), 0 <= end <= 4, every earlier in 0..end { margin(to, earlier) >= 0 }
  decreases 4 - end
  claim is_between_ends(to)

  if end == 4 {
    prove margin(to, 0) >= 0 and margin(to, 1) >= 0 and margin(to, 2) >= 0 and margin(to, 3) >= 0
    not_at_an_end(a, b, to, gap)
  } else if margin(to, end) >= 0 {
    cannot_slide_off(a, b, from, to, gap, end + 1)
  } else {
    (m, n) = (-margin(to, end), margin(from, end))
    mix_is_close(a, b, from, m, to, n, gap)

    // This mix is where the slide reaches the end.
    prove margin(mixed(from, m, to, n), end) == 0
    cannot_slide_off(a, b, from, mixed(from, m, to, n), gap, end + 1)
  }
}

// On parallel edges, a close pair could slide along for ever. On others it could slide to where
// their lines cross, which isn't on both.
proof fn no_close_pair(a: Edge, b: Edge, pair: Pair, gap: Int) {
  require gap > 0, ends_keep_gap(a, b, gap), never_meet(a, b), is_on_edges(pair)
  claim not is_close(a, b, pair, gap)

  if is_close(a, b, pair, gap) {
    if meeting(a, b).whole == 0 {
      slides_along(a, b, pair, gap)
      cannot_slide_off(a, b, pair, slid(a, b, pair), gap, 0)
    } else {
      lines_meet(a, b, gap)
      cannot_slide_off(a, b, pair, meeting(a, b), gap, 0)
    }
  }
}

// Where the edges' lines cross. Its `whole` is 0 if they're parallel.
spec fn meeting(a: Edge, b: Edge) -> Pair {
  claim result.whole >= 0 and across(a, b, result) == 0 and down(a, b, result) == 0

  first = lean(b.from, b.to, place_of(a.from))
  second = -lean(a.from, a.to, place_of(b.from))
  whole = first - lean(b.from, b.to, place_of(a.to))
  if whole >= 0 {
    Pair { first, second, whole }
  } else {
    Pair { first: -first, second: -second, whole: -whole }
  }
}

proof fn lines_meet(a: Edge, b: Edge, gap: Int) {
  require gap > 0, never_meet(a, b), meeting(a, b).whole != 0
  claim is_close(a, b, meeting(a, b), gap) and not is_on_edges(meeting(a, b))

  same_place(a, b, meeting(a, b), gap)
}

proof fn same_place(a: Edge, b: Edge, pair: Pair, gap: Int) {
  require gap > 0, never_meet(a, b), pair.whole > 0, across(a, b, pair) == 0, down(a, b, pair) == 0
  claim is_close(a, b, pair, gap) and not is_on_edges(pair)

  if is_on_edges(pair) {
    on_a = along(a, Share { part: pair.first, whole: pair.whole })
    on_b = along(b, Share { part: pair.second, whole: pair.whole })
    prove on_a == on_b and not coincide(on_a, on_b)
  }
}

// The pair, moved along two parallel edges by at least the length of one.
spec fn slid(a: Edge, b: Edge, pair: Pair) -> Pair {
  if a.from == a.to { return Pair { ..pair, first: 0 } }
  (dx, dy) = (a.to.x - a.from.x, a.to.y - a.from.y)
  step = Pair {
    first: dx * (b.to.x - b.from.x) + dy * (b.to.y - b.from.y),
    second: dx * dx + dy * dy,
    whole: 0,
  }

  mixed(pair, 1, step, pair.whole)
}

proof fn slides_along(a: Edge, b: Edge, pair: Pair, gap: Int) {
  require meeting(a, b).whole == 0, is_on_edges(pair), is_close(a, b, pair, gap)
  claim is_close(a, b, slid(a, b, pair), gap) and not is_between_ends(slid(a, b, pair))

  (dx, dy) = (a.to.x - a.from.x, a.to.y - a.from.y)
  multiply_both_sides(dx * (b.to.y - b.from.y), dy * (b.to.x - b.from.x), dx * pair.whole)
  multiply_both_sides(dx * (b.to.y - b.from.y), dy * (b.to.x - b.from.x), dy * pair.whole)
  prove across(a, b, slid(a, b, pair)) == across(a, b, pair)
  prove down(a, b, slid(a, b, pair)) == down(a, b, pair)
}

pub proof fn apart_by_ends(a: Edge, b: Edge, gap: Int) {
  claim if gap > 0 and never_meet(a, b) and ends_keep_gap(a, b, gap) { edges_keep_gap(a, b, gap) }

  if gap > 0 and never_meet(a, b) and ends_keep_gap(a, b, gap) {
    prove every s: Share {
      every t: Share { not are_near(along(a, s), along(b, t), gap) }
    } by {
      no_close_pair(
        a,
        b,
        Pair { first: s.part * t.whole, second: t.part * s.whole, whole: s.whole * t.whole },
        gap,
      )
    }
  }
}

pub spec fn is_in_line(line: Edge, edge: Edge) -> Bool {
  lean(line.from, line.to, place_of(edge.from)) == 0
    and lean(line.from, line.to, place_of(edge.to)) == 0
}

pub proof fn beside_or_in_line(a: Edge, b: Edge) {
  require never_meet(a, b)
  claim is_beside(a, b) or is_beside(b, a) or (is_in_line(a, b) and is_in_line(b, a))

  if meeting(a, b).whole != 0 { lines_meet(a, b, 1) }
}
