// Breaks a scene's plates, and lifts each shard out with its piece of the decoration.
import parallel
import random
import ./cracks { Breakage }
import ./decoration { Coat, Decoration }
import ./fracture { Fracture }
import ./geometry { Point }
import ./plane { Place, depth }
import ./scene { Scene }

// A shard's edge and decoration are measured from its center of mass, which it turns about. That
// was at `home` on its plate.
pub data Shard { plate: Size, home: Point, edge: List<Point>, decoration: Decoration }

// `breakages` has an item for each plate.
pub data Debris { breakages: List<Breakage>, shards: List<Shard> }

// How many layers deep a plate's shards lie at a place on it, when each is put back at its home.
pub spec fn layers(shards: [Shard], plate: Int, place: Place) -> Int {
  shards.sum(shard => if shard.plate == plate {
    depth(shard.edge, place.minus(shard.home))
  } else {
    0
  })
}

// Each of the scene's plates is made up of its shards, at every point.
pub spec fn Debris.makes_up(self, scene: Scene) -> Bool {
  @breakages.size == scene.plates.size and every plate, breakage in @breakages {
    every place: Place {
      layers(@shards, plate, place) == depth(breakage.fracture.rim, place)
    }
  }
}

pub fn break_plates(scene: Scene) -> Debris {
  claim result.makes_up(scene)
  claim every index, plate in scene.plates {
    result.breakages[index].fracture.rim == cracks.rim(plate.radius, scene.shard_size)
  }

  // Each shard is one of its plate's solid pieces, so none can cancel an overlap of two others.
  claim every shard in result.shards { is_piece_of(shard, result.breakages) }

  var breakages = List<Breakage>(), shards = List<Shard>()
  for index, plate in scene.plates {
    invariant breakages.size == index
    invariant every shard in shards { is_piece_of(shard, breakages) }
    invariant every done in 0..index {
      every place: Place {
        layers(shards, done, place) == depth(breakages[done].fracture.rim, place)
      }
    }

    rng = random.stream(scene.seed, index)
    breakage = cracks.shatter(plate.radius, plate.impacts, scene.shard_size, rng)
    lifted = lift_all(index, breakage.fracture, plate.decoration)
    prove every done in 0..=index {
      every place: Place {
        layers(shards + lifted, done, place)
          == if done < index { layers(shards, done, place) } else { layers(lifted, done, place) }
      }
    }

    shards.append(lifted)
    breakages.push(breakage)
  }

  Debris { breakages, shards }
}

pub spec fn is_piece_of(shard: Shard, breakages: [Breakage]) -> Bool {
  shard.plate < breakages.size and any piece in breakages[shard.plate].fracture.shards {
    is_moved(piece, shard.home, shard.edge)
  }
}

// Whether `moved` is the same loop, measured from this origin.
spec fn is_moved(corners: [Point], origin: Point, moved: [Point]) -> Bool {
  moved.size == corners.size and every at, corner in corners {
    moved[at].x == corner.x - origin.x and moved[at].y == corner.y - origin.y
  }
}

fn lift_all(plate: Size, fracture: Fracture, decoration: Decoration) -> List<Shard> {
  claim result.size == fracture.shards.size
  claim every at, shard in result {
    shard.plate == plate and is_moved(fracture.shards[at], shard.home, shard.edge)
  }

  claim every place: Place { layers(result, plate, place) == depth(fracture.rim, place) }

  parallel.map(fracture.shards, edge => lift(plate, edge, decoration))
}

fn lift(plate: Size, edge: [Point], decoration: Decoration) -> Shard {
  claim result.plate == plate and is_moved(edge, result.home, result.edge)
  claim every place: Place {
    depth(result.edge, place.minus(result.home)) == depth(edge, place)
  } by {
    moving_keeps_crossings(edge, result.home, result.edge, edge.size, place)
  }

  home = geometry.centroid(edge)
  piece = decoration.cut(edge)
  coats = piece.coats.map(coat => {
    Coat { color: coat.color, loops: coat.loops.map(corners => measured_from(home, corners)) }
  })

  Shard { plate, home, edge: measured_from(home, edge), decoration: Decoration { ..piece, coats } }
}

fn measured_from(origin: Point, corners: [Point]) -> List<Point> {
  claim is_moved(corners, origin, result)

  corners.map(corner => corner.minus(origin))
}

proof fn moving_keeps_crossings(
  corners: [Point],
  origin: Point,
  moved: [Point],
  count: Int,
  place: Place,
) {
  require is_moved(corners, origin, moved), 0 <= count <= corners.size
  claim plane.crossings(moved, count, place.minus(origin)) == plane.crossings(corners, count, place)

  if count > 0 {
    moving_keeps_crossings(corners, origin, moved, count - 1, place)
  }
}
