// Breaks a scene's plates, and lifts each shard out with its piece of the decoration.
import parallel
import random
import ./cracks { Breakage }
import ./decoration { Coat, Decoration }
import ./geometry { Point }
import ./scene { Scene }

// A shard's edge and decoration are measured from its center of mass, which it turns about. That
// was at `home` on its plate.
pub data Shard { plate: Size, home: Point, edge: List<Point>, decoration: Decoration }

// `breakages` has an item for each plate.
pub data Debris { breakages: List<Breakage>, shards: List<Shard> }

pub fn break_plates(scene: Scene) -> Debris {
  var breakages = List<Breakage>(), shards = List<Shard>()
  for index, plate in scene.plates {
    rng = random.stream(scene.seed, index)
    breakage = cracks.shatter(plate.radius, plate.impacts, scene.shard_size, rng)
    shards.append(
      parallel.map(breakage.fracture.shards, edge => lift(index, edge, plate.decoration))
    )
    breakages.push(breakage)
  }

  Debris { breakages, shards }
}

fn lift(plate: Size, edge: [Point], decoration: Decoration) -> Shard {
  home = geometry.centroid(edge)
  piece = decoration.cut(edge)
  coats = piece.coats.map(coat => {
    Coat { color: coat.color, loops: coat.loops.map(corners => measured_from(home, corners)) }
  })

  Shard { plate, home, edge: measured_from(home, edge), decoration: Decoration { ..piece, coats } }
}

fn measured_from(origin: Point, corners: [Point]) -> List<Point> {
  corners.map(corner => corner.minus(origin))
}
