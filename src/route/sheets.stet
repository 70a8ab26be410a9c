// Lays a sheet over each loop that's in an overlap, so that each stretch has its own patches there.
import ../body { Body, Loop }
import ../geometry { Edge, Point, Vec }
import ../grid { Grid }
import ./holes { Holes }
import ./post { Post }
import ./surface { Surface }

// Beyond an overlap, a sheet only needs to go on for this many cells to meet the plain grid.
const hem = 3.0

// `sheet` is its loop's rank, and `under` is the patch before it in the same cell.
pub data Patch { cell: u32, sheet: u32, facet: u32, under: u32? }

pub type Sheets {
  grid: read Grid,
  pub readonly is_overlap: List<Bool>,  // for each cell
  pub readonly patches: List<Patch> = [],
  tops: List<u32?>,  // each cell's last patch
  by_loop: List<Surface?>,
}

pub fn Sheets.new(grid: Grid, body: Body, holes: Holes) -> Sheets {
  from grid

  var is_overlap = List.filled(grid.cell_count(), false), overlapping = Set<Size>()
  for overlap in body.overlaps {
    cells = grid.cells_in(overlap.corners)
    for cell in cells { is_overlap[cell] = true }
    if cells.any(cell => grid.is_inside(cell)) { overlapping.extend(overlap.ranks) }
  }

  var sheets = Sheets {
    grid,
    is_overlap,
    tops: List.filled(grid.cell_count(), none),
    by_loop: List.filled(body.loops.size, none),
  }

  for each in body.as_written() {
    if each.kind is :solid and overlapping.has(each.rank) { sheets.add(each, holes) }
  }

  sheets
}

fn Sheets.add(edit self, own: Loop, holes: Holes) {
  spanned = Surface(own.corners, 0.5 * @grid.spacing)
  hem_width = F32(spanned.slack + hem * @grid.spacing)
  for index, facet in spanned.facets {
    for cell in @grid.cells_in(facet.corners) {
      if @is_plain(cell) and @grid.clearances[cell] > hem_width { continue }
      if holes.take_cell(own, cell) { continue }
      under = replace(edit @tops[cell], u32(@patches.size))
      @patches.push(Patch { cell: u32(cell), sheet: u32(own.rank), facet: u32(index), under })
    }
  }

  @by_loop[own.rank] = spanned
}

// Whether the cell is inside, and in just one layer of the body.
pub fn Sheets.is_plain(self, cell: Int) -> Bool { @grid.is_inside(cell) and not @is_overlap[cell] }

// The patch that's the same piece of body as this cell, if that's certain.
pub fn Sheets.twin(self, cell: Int) -> Int? {
  top = try @tops[cell]
  patch = @patches[top]
  is_clear = F64(@grid.clearances[cell]) > @surface_of(patch.sheet).slack
  if is_clear and @is_plain(cell) and patch.under is none { Int(top) } else { none }
}

pub fn Sheets.patches_in(self, cell: Int) -> List<Int> {
  var found = List<Int>(), next = @tops[cell]
  while next is some(patch) {
    found.push(patch)
    next = @patches[patch].under
  }

  found
}

// Calls `visit` with each patch around this one in its own stretch, and whether that's diagonal.
pub fn Sheets.each_neighbor(self, patch: Patch, visit: fn(Int, Bool)) {
  @grid.each_neighbor(patch.cell, (cell, is_diagonal) => {
    if @find(patch.sheet, patch.facet, cell) is some(next) { return visit(next, is_diagonal) }
    for next in @in_sight(patch.sheet, patch.facet, @grid.place_of(patch.cell), cell) {
      visit(next, is_diagonal)
    }
  })
}

// The patches in a cell that are in the same stretch as this post.
pub fn Sheets.seen_from(self, post: Post, cell: Int) -> List<Int> {
  sheet = @by_loop[post.owner] else return []
  @in_sight(post.owner, sheet.facet_at(post.mark), post.place, cell)
}

// Whether straight steps from two posts of a loop meet at this place without leaving its sheet. A
// loop that has no sheet overlaps too little for that to matter.
pub fn Sheets.is_between(self, place: Vec, a: Post, b: Post) -> Bool {
  sheet = @by_loop[a.owner] else return true
  from_b = sheet.along(sheet.facet_at(b.mark), step(b.place, place))
  sheet.along(sheet.facet_at(a.mark), step(a.place, place)).any(facet => {
    from_b.has(facet) and geometry.winding(sheet.facets[facet].corners, Point.near(place)) != 0
  })
}

fn step(from: Vec, to: Vec) -> Edge { Edge { from: Point.near(from), to: Point.near(to) } }

fn Sheets.in_sight(self, sheet: Size, facet: Size, from: Vec, cell: Int) -> List<Int> {
  if @tops[cell] is none { return [] }
  passed = @surface_of(sheet).along(facet, step(from, @grid.place_of(cell)))
  passed.filter_map(reached => @find(sheet, reached, cell))
}

fn Sheets.find(self, sheet: Size, facet: Size, cell: Int) -> Int? {
  var next = @tops[cell]
  while next is some(index) {
    patch = @patches[index]
    if Int(patch.sheet) == sheet and Int(patch.facet) == facet { return index }
    next = patch.under
  }

  none
}

fn Sheets.surface_of(self, sheet: Size) -> read Surface {
  @by_loop[sheet] else panic("a patch is on a sheet")
}
