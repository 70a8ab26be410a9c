import ./decoration { Color }
import ./geometry { winding }
import ./shapes { point }

fn Decoration.color_at(self, place: Point) -> Color {
  top = @coats.last_where(coat => coat.loops.sum(corners => winding(corners, place)) != 0)
  if top is some(coat) { coat.color } else { @glaze }
}

test "put back at home, the shards show the plate's own pattern" {
  name = each("delft", "imari", "iznik", "jade", "talavera")
  plate = `{"diameter": 120, "impacts": [[9, 20], [-30, 0]], "pattern": "` + name + `"}`
  one_plate = scene.read(`{"outline": "M0 0h9v9", "plates": [` + plate + "]}").scene
  shards = break_plates(one_plate).shards
  for x in -4200..4200 by 431 {
    for y in -4200..4200 by 397 {
      place = point(x, y)
      [shard] = shards.filter(shard => winding(shard.edge, place.minus(shard.home)) != 0) else {
        panic("{place} isn't in just one shard")
      }

      // Cutting can move the edge of the paint by a unit.
      nearby = [(0, 0), (2, 0), (-2, 0), (0, 2), (0, -2)].map(((dx, dy)) => point(x + dx, y + dy))
      color = shard.decoration.color_at(place.minus(shard.home))
      expect nearby.any(near => one_plate.plates[0].decoration.color_at(near) == color)
    }
  }
}
