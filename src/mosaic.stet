// The shards that have been laid. A search may propose any place for a shard, and only the exact
// tests here decide whether it goes there.
import ./body { Body, Loop }
import ./geometry { Bounds, Edge, Point, Pose, turn, winding }
import ./plane { Place, depth, loops_keep_gap }
import ./proofs/distance
import ./proofs/overlap

// Tiles are tested by their rounded corners, so two of them may be this much closer when drawn.
const rounding = 2

// A shard in a pose. The tests here go by `corners`, and what's drawn is `edge` in `pose`.
pub type Tile {
  pub readonly shard: Size,
  pub readonly edge: ProofOnly<List<Point>>,
  pub readonly pose: Pose,
  pub readonly corners: List<Point>,
  pub readonly bounds: Bounds,
}
  claim @corners == @pose.place(@edge)
  claim @corners.size > 0 and @bounds.holds(@corners)

pub fn Tile.new(shard: Size, edge: [Point], pose: Pose) -> Tile {
  claim result.shard == shard and result.edge == edge and result.pose == pose

  corners = pose.place(edge)
  Tile { shard, edge: proof_only(edge), pose, bounds: Bounds.around(corners), corners }
}

pub type Mosaic {
  pub readonly body: Body,
  pub readonly grout: Size,
  pub readonly tiles: List<Tile> = [],
}
  // All along its edge, a tile has room for grout, with a unit to spare on each side of the joint.
  claim every tile in @tiles {
    every corners in @body.outline { loops_keep_gap(corners, tile.corners, @grout + 2) }
  }
  claim every later in 0..@tiles.size {
    every earlier in 0..later {
      loops_keep_gap(@tiles[later].corners, @tiles[earlier].corners, @grout + 2)
    }
  }
  // No part of a tile is outside the body, in a hole, or on another tile.
  claim every tile in @tiles { plane.is_within(tile.corners, @body.loops) }
  claim every later in 0..@tiles.size {
    every earlier in 0..later {
      plane.never_overlap(@tiles[earlier].corners, @tiles[later].corners)
    }
  }
  // No shard is laid twice.
  claim every shard: Int { @tiles.count(tile => tile.shard == shard) <= 1 }

pub fn Mosaic.new(body: Body, grout: Size) -> Mosaic { Mosaic { body, grout } }

// Returns false if there's no room for the tile, or its shard is already laid.
pub fn Mosaic.lay(edit self, tile: Tile) -> Bool {
  claim @tiles == if result { old @tiles + [tile] } else { old @tiles }
  claim @body == old @body and @grout == old @grout

  // The latest tiles are the likeliest to be in the way.
  for other in reverse @tiles {
    if other.shard == tile.shard or not are_apart(other, tile, @grout) { return false }
  }

  if not fits_in_body(tile, @body, @grout) { return false }
  @tiles.push(tile)
  true
}

pub fn are_apart(a: Tile, b: Tile, grout: Size) -> Bool {
  claim if result { loops_keep_gap(b.corners, a.corners, grout + rounding) }
  claim if result { plane.never_overlap(a.corners, b.corners) }

  proof overlap.one_corner_decides(a.corners, b.corners, grout + rounding)
  proof overlap.nothing_beyond(a.corners, a.bounds, b.corners[0])
  proof overlap.nothing_beyond(b.corners, b.bounds, a.corners[0])
  if not a.bounds.grown(grout + rounding).meets(b.bounds) {
    prove every at in 0..b.corners.size {
      a.is_clear_of_edge(plane.side(b.corners, at), grout + rounding)
    } by {
      clear_by_bounds(a, plane.side(b.corners, at), grout + rounding)
    }

    return true
  }

  is_clear_of(a, b.corners, grout) and winding(b.corners, a.corners[0]) == 0
}

fn fits_in_body(tile: Tile, body: Body, grout: Size) -> Bool {
  claim if result {
    every corners in body.outline { loops_keep_gap(corners, tile.corners, grout + rounding) }
  }

  claim if result { plane.is_within(tile.corners, body.loops) }

  proof one_corner_is_enough(tile, body.loops)
  body.covers(tile.corners[0]) and body.outline.all(corners => is_clear_of(tile, corners, grout))
}

// Whether a loop stays outside the tile, with room for grout between them.
fn is_clear_of(tile: Tile, corners: [Point], grout: Size) -> Bool {
  claim if result { loops_keep_gap(corners, tile.corners, grout + rounding) }
  claim if result { tile.is_level_on(corners) }

  proof overlap.one_corner_decides(tile.corners, corners, grout + rounding)
  gap = grout + rounding
  near = tile.bounds.grown(gap)
  for at in 0..corners.size {
    invariant every done in 0..at { tile.is_clear_of_edge(plane.side(corners, done), gap) }

    edge = geometry.edge_at(corners, at)
    proof clear_by_bounds(tile, edge, gap)
    if not edge.bounds().meets(near) { continue }
    for side in 0..tile.corners.size {
      invariant every done in 0..side {
        plane.edges_keep_gap(edge, plane.side(tile.corners, done), gap)
      }

      if not edges_are_apart(edge, geometry.edge_at(tile.corners, side), gap) { return false }
    }
  }

  winding(tile.corners, corners[0]) == 0
}

fn edges_are_apart(a: Edge, b: Edge, gap: Int) -> Bool {
  claim if result and gap > 0 { plane.edges_keep_gap(a, b, gap) }

  proof distance.apart_by_bounds(a, b, gap)
  proof distance.apart_by_bounds(b, a, gap)
  proof distance.apart_by_ends(a, b, gap)
  if not a.bounds().grown(gap).meets(b.bounds()) { return true }
  not a.touches(b)
    and is_far(a.from, b, gap)
    and is_far(a.to, b, gap)
    and is_far(b.from, a, gap)
    and is_far(b.to, a, gap)
}

// Whether a point is at least `gap` from every point of an edge.
fn is_far(point: Point, edge: Edge, gap: Int) -> Bool {
  claim if result { plane.point_keeps_gap(point, edge, gap) }

  proof distance.point_is_far(point, edge, gap)
  along = edge.to.minus(edge.from)
  from_start = point.minus(edge.from)
  from_end = point.minus(edge.to)
  if dot(from_start, along) <= 0 { return dot(from_start, from_start) >= gap * gap }
  if dot(from_end, along) >= 0 { return dot(from_end, from_end) >= gap * gap }
  height_by_length = i128(turn(edge.from, edge.to, point))
  height_by_length * height_by_length >= i128(gap * gap) * i128(dot(along, along))
}

fn dot(a: Point, b: Point) -> Int { a.x * b.x + a.y * b.y }

// The loop is equally deep under all of the tile.
spec fn Tile.is_level_on(self, corners: [Point]) -> Bool {
  every place: Place {
    depth(@corners, place) == 0
      or depth(corners, place) == depth(corners, plane.place_of(@corners[0]))
  }
}

spec fn Tile.is_clear_of_edge(self, edge: Edge, gap: Int) -> Bool {
  every at in 0..@corners.size { plane.edges_keep_gap(edge, plane.side(@corners, at), gap) }
}

proof fn clear_by_bounds(tile: Tile, edge: Edge, gap: Int) {
  spec diagonal = Edge {
    from: Point { x: tile.bounds.left, y: tile.bounds.top },
    to: Point { x: tile.bounds.right, y: tile.bounds.bottom },
  }

  spec is_away = gap >= 0
    and (distance.is_before(edge, diagonal, gap) or distance.is_before(diagonal, edge, gap))
  claim if is_away { tile.is_clear_of_edge(edge, gap) }

  if is_away {
    prove every at in 0..tile.corners.size {
      plane.edges_keep_gap(edge, plane.side(tile.corners, at), gap)
    } by {
      distance.apart_by_bounds(edge, plane.side(tile.corners, at), gap)
      distance.apart_by_bounds(plane.side(tile.corners, at), edge, gap)
    }
  }
}

// If no loop runs through a tile, then all of it is in the body or none is.
proof fn one_corner_is_enough(tile: Tile, loops: [Loop]) {
  claim if (every each in loops { tile.is_level_on(each.corners) }) {
    every place: Place {
      depth(tile.corners, place) == 0
        or plane.is_in_body(loops, place)
          == plane.is_in_body(loops, plane.place_of(tile.corners[0]))
    }
  }

  if not loops.is_empty() { one_corner_is_enough(tile, loops[..loops.size - 1]) }
}
