// Fills the outline from head to tail. At the first open spot on the route it tries many shards at
// many angles, and lays the one that hugs its neighbors best.
import math { tau }
import parallel
import ./geometry { Point, Pose, Vec, direction, vec }
import ./grid { Grid, max_coarsening }
import ./mosaic { Mosaic, Tile }
import ./nestle { Feeler, Fit, Joint, Trial }
import ./route
import ./scene { Scene }
import ./shards { Shard }

const cells_per_shard = 26.0
const shards_per_spot = 40
const angles_per_shard = 24

// The best rough fits are nestled again with more feelers, which notice a neighbor's sharp corner.
const finalists = 16
const rough_draws = [0.3, 0.3, 0.3, 0.2, 0.1, 0.03, 0.0]
const fine_draws = [0.1, 0.05, 0.02, 0.01, 0.0, 0.0, 0.0, 0.0]

// The last two fields say how far toward the tail something is, from 0 to 1.
pub data Fitting {
  mosaic: Mosaic,
  bare_at: F64?,     // the first stretch that has room, where none of the remaining shards fit
  ran_out_at: F64?,  // the first spot that has room, after the last shard was laid
}

// The mosaic has the scene's body and grout, and each tile has the shape of its shard.
pub spec fn is_made_for(mosaic: Mosaic, scene: Scene, shards: [Shard]) -> Bool {
  mosaic.body == scene.body and mosaic.grout == scene.grout and every tile in mosaic.tiles {
    tile.shard < shards.size and tile.edge == shards[tile.shard].edge
  }
}

// The mosaic's tiles are in the order that they were laid.
pub fn fit(scene: Scene, shards: [Shard]) -> Fitting {
  claim if succeeds { is_made_for(result.mosaic, scene, shards) }

  var fitter = Fitter(scene, shards)
  cells = route.from_head(fitter.grid, scene.body, scene.head)
  empty_clearances = copy fitter.grid.clearances
  var laid_at: List<Int> = [0], ran_out_at: F64? = none
  for index, cell in cells {
    progress = F64(index) / F64(cells.size)
    while fitter.is_open(cell) and not fitter.unused.is_empty() {
      if fitter.fill(cell, stripe_plate(scene, progress)) { laid_at.push(index) }
    }

    if fitter.is_open(cell) {
      ran_out_at = progress
      break
    }
  }

  if ran_out_at is none { laid_at.push(cells.size) }
  passed = cells[..laid_at[laid_at.size - 1]]
  bare = [
    fitter.first_bare_stretch(cells, laid_at),
    fitter.first_clearing(passed, empty_clearances),
  ]
  bare_at = bare.filter_map(index => index).min().map(index => F64(index) / F64(cells.size))
  Fitting { bare_at, ran_out_at, mosaic: fitter.mosaic }
}

// The body is striped with the plates in turn. Each one's stripes are in proportion to its area.
fn stripe_plate(scene: Scene, progress: F64) -> Size {
  var left = (progress * F64(scene.stripes)).floor_mod(1.0)
    * scene.plates.sum(plate => plate.radius * plate.radius)
  for index, plate in scene.plates {
    left -= plate.radius * plate.radius
    if left < 0.0 { return index }
  }

  scene.plates.size - 1
}

// What the search needs to know of a shard. `girth` is the radius of a circle that fits in it.
data Piece {
  plate: Size,
  edge: List<Point>,
  rough: List<Feeler>,
  area: F64,
  perimeter: F64,
  girth: F64,
}

fn Piece.new(shard: Shard) -> Piece {
  Piece {
    plate: shard.plate,
    edge: shard.edge,
    rough: nestle.feelers(shard.edge, 1),
    area: geometry.area(shard.edge),
    perimeter: geometry.perimeter(shard.edge),
    girth: geometry.distance_to_loop(shard.edge, geometry.inner_point(shard.edge).vec()),
  }
}

type Fitter {
  pieces: List<Piece>,
  unused: List<Size>,  // from the smallest to the largest
  mosaic: Mosaic,
  grid: Grid,
  joint: Joint,
  is_abandoned: List<Bool>,  // for each cell
}
  claim every tile in @mosaic.tiles {
    tile.shard < @pieces.size and tile.edge == @pieces[tile.shard].edge
  }
  claim every method {
    identical(@pieces, old @pieces)
      and @mosaic.body == old @mosaic.body
      and @mosaic.grout == old @mosaic.grout
  }

fn Fitter.new(scene: Scene, shards: [Shard]) -> Fitter {
  pieces = shards.map(shard => Piece(shard))
  shard_size = (pieces.sum(piece => piece.area) / F64(pieces.size)).sqrt()
  grout = F64(scene.grout)
  finest = (shard_size + grout) / cells_per_shard

  // However coarse the grid turns out, it has to see room for a shard beyond the joint.
  reach = joint_width(grout, max_coarsening * finest) + 0.55 * shard_size
  grid = Grid(scene.body, finest, reach)
  joint = Joint { width: joint_width(grout, grid.spacing), shard_size }
  Fitter {
    unused: List
      .filled_by(pieces.size, index => Size(index))
      .sorted_by(index => pieces[index].area),
    mosaic: Mosaic(scene.body, scene.grout),
    is_abandoned: List.filled(grid.clearances.size, false),
    pieces,
    grid,
    joint,
  }
}

// The grid is a little wrong near corners, so the search aims wider than the grout.
fn joint_width(grout: F64, spacing: F64) -> F64 { grout + 0.25 * spacing + 3.0 }

// A place with less room than this can't hold the middle of even a small shard.
fn Fitter.least_room(self) -> F64 { 0.1 * @joint.shard_size }

fn Fitter.room_at(self, cell: Int) -> F64 { F64(@grid.clearances[cell]) - @joint.width }

fn Fitter.is_open(self, cell: Int) -> Bool {
  not @is_abandoned[cell] and @room_at(cell) >= @least_room()
}

// Whether this many cells add up to the area of a shard and its grout.
fn Fitter.is_room_for_a_shard(self, cell_count: Size) -> Bool {
  F64(cell_count).sqrt() * @grid.spacing >= @joint.shard_size + @joint.width
}

// `laid_at` says where on the route the shards were laid. The stretch from one to the next is bare
// if its cells with room add up to enough, even in separate pockets.
fn Fitter.first_bare_stretch(self, cells: [u32], laid_at: [Int]) -> Int? {
  for at in 1..laid_at.size {
    count = cells[laid_at[at - 1]..laid_at[at]].count(cell => @room_at(cell) >= @least_room())
    if @is_room_for_a_shard(count) { return laid_at[at - 1] }
  }

  none
}

// Where on the route the first large *clearing*, or joined bare area, starts. The route may take in
// a limb along with a wider place that's being filled, so that no stretch of it is bare. A clearing
// only has cells that no shard has come nearer to than the outline is, which leaves out the joints
// between shards.
fn Fitter.first_clearing(self, cells: [u32], empty_clearances: [F32]) -> Int? {
  var is_bare = List.filled(empty_clearances.size, false)
  for cell in cells {
    is_bare[cell] = @room_at(cell) >= 0.0 and @grid.clearances[cell] == empty_clearances[cell]
  }

  for index, start in cells {
    if not replace(edit is_bare[start], false) { continue }
    var clearing: List<Int> = [start], next = 0
    while next < clearing.size {
      if @is_room_for_a_shard(clearing.size) { return index }
      @grid.each_neighbor(clearing[next], (cell, _) => {
        if replace(edit is_bare[cell], false) { clearing.push(cell) }
      })

      next += 1
    }
  }

  none
}

// The cells with room that are joined to this one, and within `radius` shard sizes of it.
fn Fitter.pocket(self, start: Int, radius: F64) -> List<Int> {
  var cells: List<Int> = [start], seen = Set.of([start]), next = 0
  center = @grid.place_of(start)
  while next < cells.size {
    @grid.each_neighbor(cells[next], (cell, _) => {
      if @room_at(cell) >= @least_room()
          and (@grid.place_of(cell) - center).length() <= radius * @joint.shard_size
          and not seen.has(cell) {
        seen.add(cell)
        cells.push(cell)
      }
    })

    next += 1
  }

  cells
}

// Where a shard is wanted. `inward` points to open space, and `room` is the most there is nearby.
data Spot { place: Vec, inward: Vec, room: F64 }

// Lays a shard at this cell, from the given plate if one fits. If none does, it gives up on the
// spot, and returns false.
fn Fitter.fill(edit self, cell: Int, plate: Size) -> Bool {
  place = @grid.place_of(cell)
  var pull = vec(0.0, 0.0), room = 0.0
  for near in @pocket(cell, 0.9) {
    pull += (@grid.place_of(near) - place) * @room_at(near)
    room = max(room, @room_at(near))
  }

  spot = Spot { place, inward: pull.normalize() else vec(1.0, 0.0), room }
  if @lay_best(spot, @choices(spot, from => from == plate)) { return true }
  if @lay_best(spot, @choices(spot, from => from != plate)) { return true }

  for near in @pocket(cell, 0.2) { @is_abandoned[near] = true }
  false
}

// Unused shards that may be thin enough for the spot, spread evenly from the smallest up.
fn Fitter.choices(self, spot: Spot, is_wanted: fn(Size) -> Bool) -> List<Size> {
  is_roomy = spot.room + @joint.width > 0.99 * @grid.reach
  possible = @unused.filter(shard => {
    is_wanted(@pieces[shard].plate)
      and (is_roomy or @pieces[shard].girth <= spot.room + @grid.spacing)
  })

  count = min(possible.size, shards_per_spot)
  List.filled_by(count, index => possible[index * (possible.size - 1) / max(count - 1, 1)])
}

data Candidate { shard: Size, fit: Fit, score: F64 }

fn Fitter.lay_best(edit self, spot: Spot, choices: [Size]) -> Bool {
  var rough = parallel.map(choices, shard => @rough_fits(spot, shard)).join([])
  rough.sort_by(candidate => -candidate.score)
  var fine = parallel.map(rough.first_items(finalists), candidate => @refined(candidate))
  fine.sort_by(candidate => -candidate.score)

  for Candidate { shard, fit, .. } in fine {
    pose = Pose { at: Point.near(fit.trial.at), angle: geometry.to_angle(fit.trial.angle) }
    tile = Tile(shard, @pieces[shard].edge, pose)
    if @mosaic.lay(tile) {
      @grid.add_tile(tile.corners)
      @unused.retain(other => other != shard)
      return true
    }
  }

  false
}

// The shard's two best ways to lie at the spot, of those that come near to fitting.
fn Fitter.rough_fits(self, spot: Spot, shard: Size) -> List<Candidate> {
  piece = @pieces[shard]
  var found = List<Candidate>()
  for step in 0..angles_per_shard {
    // Start with the shard's back against the spot.
    angle = tau * F64(step) / F64(angles_per_shard)
    backward = -spot.inward.rotate(direction(-angle))
    var back = 0.0
    for feeler in piece.rough { back = max(back, feeler.offset.dot(backward)) }
    start = Trial { at: spot.place + spot.inward * (back - @least_room()), angle }

    fit = nestle.nestle(@grid, piece.rough, @joint, start, rough_draws)
    if fit.intrusion < 0.03 * @joint.shard_size and @takes_spot(spot, piece, fit.trial) {
      found.push(@scored(shard, fit))
    }
  }

  found.sort_by(candidate => -candidate.score)
  found.truncate(2)
  found
}

// Whether the shard is still at the spot, and hasn't slid off to an easier one.
fn Fitter.takes_spot(self, spot: Spot, piece: Piece, trial: Trial) -> Bool {
  local = (spot.place - trial.at).rotate(direction(-trial.angle))
  piece.rough.any(
    feeler => (feeler.offset - local).length() < 0.25 * @joint.shard_size + @grid.spacing
  ) or geometry.winding(piece.edge, Point.near(local)) != 0
}

fn Fitter.refined(self, candidate: Candidate) -> Candidate {
  edge = nestle.feelers(@pieces[candidate.shard].edge, 4)
  @scored(candidate.shard, nestle.nestle(@grid, edge, @joint, candidate.fit.trial, fine_draws))
}

// A large shard needs less of its edge in contact, which saves the small ones for the gaps.
fn Fitter.scored(self, shard: Size, fit: Fit) -> Candidate {
  piece = @pieces[shard]
  share = (fit.contact - 15.0 * fit.intrusion) / piece.perimeter
  Candidate { shard, fit, score: share + 0.2 * piece.area.sqrt() / @joint.shard_size }
}
