// Says how often one loop winds around a place, by looking only at the edges in that row of the
// grid.
import ../geometry { Edge, Point, Vec }
import ../grid { Grid }

pub type Windings { grid: read Grid, by_row: Map<Int, List<Edge>> }

pub fn Windings.new(grid: Grid, corners: [Point]) -> Windings {
  from grid

  var by_row = Map<Int, List<Edge>>()
  for edge in geometry.edges(corners) {
    from = grid.cell_at(edge.from.vec()) / grid.columns
    to = grid.cell_at(edge.to.vec()) / grid.columns
    for row in min(from, to)..=max(from, to) { by_row.get_or_insert(row, []).push(edge) }
  }

  Windings { grid, by_row }
}

pub fn Windings.at(self, place: Vec) -> Int {
  point = Point.near(place)
  in_row = @by_row.get(@grid.cell_at(point.vec()) / @grid.columns) else return 0
  in_row.sum(edge => edge.winding(point))
}

pub fn Windings.at_cell(self, cell: Int) -> Int { @at(@grid.place_of(cell)) }
