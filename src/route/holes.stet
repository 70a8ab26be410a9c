// Says what the holes take away. Each one takes only from the loops that come before it.
import ../body { Body, Loop }
import ../geometry { Point, Segment, Vec, vec }
import ../grid { Grid }
import ../trapezoids

// An edge is filed in each square that's within reach of it. Both lengths are in cells.
const reach = 4.0
const square_width = 9.0

pub type Holes {
  grid: read Grid,
  body: read Body,
  ranks: List<u32>,  // for each cell, that of the last hole on it or just beside it, or else 0
  edges: Map<Point, List<(Size, Segment)>> = Map(),  // by square, each with its loop's rank
}

pub fn Holes.new(grid: Grid, body: Body) -> Holes {
  var holes = Holes { grid, body, ranks: List.filled(grid.cell_count(), u32(0)) }
  if not body.loops.any(each => each.kind is :hole) { return holes }

  for each in body.loops {
    if each.kind is :line(_) { continue }
    for edge in geometry.edges(each.corners) { holes.add_edge(each, edge.segment()) }
    if each.kind is not :hole { continue }
    for trapezoid in trapezoids.of_loops([copy each.corners]) {
      holes.mark(grid.cells_in(trapezoid.corners()), each)
    }
  }

  holes
}

fn Holes.add_edge(edit self, owner: Loop, edge: Segment) {
  count = geometry.whole(edge.length() / @grid.spacing) + 1
  for at in 0..=count {
    place = edge.from.mix(edge.to, F64(at) / F64(count))
    for corner in [vec(-1.0, -1.0), vec(1.0, -1.0), vec(-1.0, 1.0), vec(1.0, 1.0)] {
      edit filed = @edges.get_or_insert(@square_at(place + corner * (reach * @grid.spacing)), [])
      if filed.last() != (owner.rank, edge) { filed.push((owner.rank, edge)) }
    }

    if owner.kind is not :hole { continue }
    beside = @grid.block(@grid.cell_at(place), 1).filter(cell => {
      geometry.distance_to_segment(edge.from, edge.to, @grid.place_of(cell))
        < @grid.least_clearance()
    })

    @mark(beside, owner)
  }
}

fn Holes.mark(edit self, cells: [Int], hole: Loop) {
  for cell in cells { @ranks[cell] = max(@ranks[cell], u32(hole.rank)) }
}

fn Holes.square_at(self, place: Vec) -> Point { Point.near(place / (square_width * @grid.spacing)) }

// Whether a hole takes this cell from a loop, or is so near that a step from it could cross the
// hole.
pub fn Holes.take_cell(self, from: Loop, cell: Int) -> Bool { Int(@ranks[cell]) > from.rank }

// Whether a step of up to three cells, from a loop's edge, is in a hole or touches one. A step from
// a hole's own edge is cut by any other loop, since another stretch may be beyond that.
pub fn Holes.cut(self, from: Loop, step: Segment) -> Bool {
  cell = @grid.cell_at(step.from)
  if @take_cell(from, cell)
      and geometry.winding(@body.loops[@ranks[cell]].corners, Point.near(step.from)) != 0 {
    return true
  }

  near = @edges.get(@square_at(step.from)) else return false
  near.any(((rank, edge)) => {
    may_cut = if from.kind is :hole {
      rank != from.rank
    } else {
      rank > from.rank and @body.loops[rank].kind is :hole
    }

    may_cut and edge.distance(step) < F64(@body.blur)
  })
}
