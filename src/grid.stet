// A grid that says how much room there is at each place in the body. It only guides the search, so
// an error here can loosen the mosaic but can't make two shards overlap.
import ./body { Body }
import ./geometry { Bounds, Point, Vec, vec }

// An outline that would need more cells gets coarser ones, which bounds the memory.
const max_cells = 16_000_000.0

// With cells more than this many times too coarse, the search would leave much of the body bare.
pub const max_coarsening = 6.0

pub data OutlineTooLarge {}

// A cell's clearance is its distance to the outline or the nearest tile, up to `reach`. It's
// negative outside the body or under a tile.
pub type Grid {
  origin: Vec,
  pub readonly spacing: F64,
  pub readonly columns: Size,
  pub readonly rows: Size,
  pub readonly reach: F64,
  pub readonly clearances: List<F32>,
}

// `slope` points toward more room.
pub data Reading { clearance: F64, slope: Vec }

pub fn Grid.new(body: Body, finest_spacing: F64, reach: F64) -> Grid {
  bounds = Bounds.around(body.outline.join([])).grown(geometry.whole(reach))
  spacing = max(finest_spacing, (F64(bounds.width()) * F64(bounds.height()) / max_cells).sqrt())
  if spacing > max_coarsening * finest_spacing { fail OutlineTooLarge {} }

  columns = geometry.whole(F64(bounds.width()) / spacing) + 2
  rows = geometry.whole(F64(bounds.height()) / spacing) + 2
  clearances = List.filled(columns * rows, F32(reach))
  origin = vec(F64(bounds.left), F64(bounds.top))
  var grid = Grid { origin, spacing, columns, rows, reach, clearances }
  grid.add_obstacle(bounds, body.outline, body.ground, is_open_inside: true)
  grid
}

// The same cells, as they would be if no tile were laid and no line made a joint in the body.
pub fn Grid.without_lines(self, body: Body) -> Grid {
  var grid = Grid { ..self, clearances: List.filled(@clearances.size, F32(@reach)) }
  bounds = Bounds.around(body.outline.join([]))
  grid.add_obstacle(bounds, body.loops_of([:solid, :hole]), body.ground, is_open_inside: true)
  grid
}

pub fn Grid.add_tile(edit self, corners: [Point]) {
  loops = [copy corners]
  @add_obstacle(Bounds.around(corners), loops, loops, is_open_inside: false)
}

pub fn Grid.cell_count(self) -> Size { @clearances.size }

pub fn Grid.place_of(self, cell: Int) -> Vec {
  @origin + vec(F64(cell % @columns), F64(cell / @columns)) * @spacing
}

// The nearest cell, even to a place beyond the grid.
pub fn Grid.cell_at(self, place: Vec) -> Int {
  in_cells = (place - @origin) / @spacing
  in_cells.y.round().to_int_clamped(0, @rows - 1) * @columns
    + in_cells.x.round().to_int_clamped(0, @columns - 1)
}

// With this much clearance at both ends, no step between neighbors can pass through the outline.
pub fn Grid.least_clearance(self) -> F64 { 0.75 * @spacing }

// Whether the cell is in the body, and clear of the outline and of any tile.
pub fn Grid.is_inside(self, cell: Int) -> Bool { @clearances[cell] > F32(@least_clearance()) }

// In order, the cells inside a loop that doesn't cross itself.
pub fn Grid.cells_in(self, corners: [Point]) -> List<Int> {
  bounds = Bounds.around(corners)
  var cells = List<Int>()
  for row in @line_after(F64(bounds.top) - @origin.y)..@line_after(F64(bounds.bottom) - @origin.y) {
    crossings = geometry.row_crossings([copy corners], @origin.y + F64(row) * @spacing)
    for span in crossings.map(x => @line_after(x - @origin.x)).chunks(2) {
      for column in span[0]..span[1] { cells.push(row * @columns + column) }
    }
  }

  cells
}

// The first row or column that's at least this far from the origin.
fn Grid.line_after(self, length: F64) -> Int { geometry.whole((length / @spacing).ceil()) }

// Calls `visit` with each of the eight cells around this one, and whether it's a diagonal step.
pub fn Grid.each_neighbor(self, cell: Int, visit: fn(Int, Bool)) {
  column = cell % @columns
  row = cell / @columns
  for y in max(row - 1, 0)..min(row + 2, @rows) {
    for x in max(column - 1, 0)..min(column + 2, @columns) {
      if x != column or y != row { visit(y * @columns + x, x != column and y != row) }
    }
  }
}

// The cells that are at most `steps` columns and rows from this one, including itself.
pub fn Grid.block(self, cell: Int, steps: Int) -> List<Int> {
  column = cell % @columns
  row = cell / @columns
  var cells = List<Int>()
  for y in max(row - steps, 0)..min(row + steps + 1, @rows) {
    for x in max(column - steps, 0)..min(column + steps + 1, @columns) {
      cells.push(y * @columns + x)
    }
  }

  cells
}

pub inline fn Grid.read(self, place: Vec) -> Reading {
  in_cells = (place - @origin) * (1.0 / @spacing)
  if not (0.0 <= in_cells.x < F64(@columns - 1) and 0.0 <= in_cells.y < F64(@rows - 1)) {
    return Reading { clearance: -@reach, slope: vec(0.0, 0.0) }
  }

  column = in_cells.x.to_int_clamped()
  row = in_cells.y.to_int_clamped()
  across = in_cells.x - F64(column)
  down = in_cells.y - F64(row)
  cell = row * @columns + column
  top_left = F64(@clearances[cell])
  bottom_left = F64(@clearances[cell + @columns])
  top_rise = F64(@clearances[cell + 1]) - top_left
  bottom_rise = F64(@clearances[cell + @columns + 1]) - bottom_left
  top = top_left + top_rise * across
  bottom = bottom_left + bottom_rise * across
  Reading {
    clearance: top + (bottom - top) * down,
    slope: vec(top_rise + (bottom_rise - top_rise) * down, bottom - top) * (1.0 / @spacing),
  }
}

// The cells that are within reach of these bounds, as columns and rows.
fn Grid.window(self, bounds: Bounds) -> Bounds {
  first = @cell_at(vec(F64(bounds.left) - @reach, F64(bounds.top) - @reach))
  last = @cell_at(
    vec(F64(bounds.right) + @reach, F64(bounds.bottom) + @reach) + vec(@spacing, @spacing) * 2.0
  )
  Bounds {
    left: first % @columns,
    top: first / @columns,
    right: last % @columns,
    bottom: last / @columns,
  }
}

// An obstacle is the outline or a tile. Its edge follows `loops`, and its inside is whatever is in
// an odd number of `inside`.
fn Grid.add_obstacle(
  edit self,
  bounds: Bounds,
  loops: [List<Point>],
  inside: [List<Point>],
  is_open_inside: Bool,
) {
  window = @window(bounds)
  distances = @distances(loops, window)
  for row in window.top..=window.bottom {
    crossings = geometry.row_crossings(inside, @origin.y + F64(row) * @spacing)
    var passed = 0
    for column in window.left..=window.right {
      x = @origin.x + F64(column) * @spacing
      while passed < crossings.size and crossings[passed] < x { passed += 1 }
      distance = distances[index_in(window, column, row)]
      edit clearance = @clearances[row * @columns + column]
      clearance =
        min(clearance, if (passed % 2 == 1) == is_open_inside { distance } else { -distance })
    }
  }
}

// For each cell in the window, how far it is to the nearest loop.
fn Grid.distances(self, loops: [List<Point>], window: Bounds) -> List<F32> {
  var distances = List.filled((window.width() + 1) * (window.height() + 1), F32(@reach))
  for edge in loops.flat_map(corners => geometry.edges(corners)) {
    // A long slanting edge is near few of the cells in its bounds, so it's taken a piece at a time.
    pieces = geometry.whole(edge.length() / (2.0 * max(@reach, @spacing))) + 1
    for piece in 0..pieces {
      start = Point.near(edge.from.vec().mix(edge.to.vec(), F64(piece) / F64(pieces)))
      end = Point.near(edge.from.vec().mix(edge.to.vec(), F64(piece + 1) / F64(pieces)))
      near = @window(Bounds.between(start, end))
      for row in near.top..=near.bottom {
        for column in near.left..=near.right {
          edit distance = distances[index_in(window, column, row)]
          distance =
            min(distance, F32(edge.distance(@origin + vec(F64(column), F64(row)) * @spacing)))
        }
      }
    }
  }

  distances
}

fn index_in(window: Bounds, column: Int, row: Int) -> Int {
  (row - window.top) * (window.width() + 1) + column - window.left
}
