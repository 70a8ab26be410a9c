import ./shapes { points, rectangle }

test "each cell has its distance to the nearest obstacle, and is negative inside one" {
  outline = [points([(0, 0), (3000, 700), (900, 2500)]), rectangle(700, 500, 1000, 800)]
  tile = points([(1500, 800), (2100, 900), (1300, 1500)])
  var grid = Grid(Body(outline), 50.0, 300.0)
  grid.add_tile(tile)
  for cell, clearance in grid.clearances {
    place = grid.place_of(cell)
    var expected = 300.0
    for (corners, is_open_inside) in [(outline[0], true), (outline[1], false), (tile, false)] {
      distance = min(geometry.distance_to_loop(corners, place), 300.0)
      is_open = (geometry.winding(corners, Point.near(place)) != 0) == is_open_inside
      expected = min(expected, if is_open { distance } else { -distance })
    }

    expect F64(clearance).is_near(expected, 0.01)
  }
}

test "a reading between cells has the clearance and the way to more room" {
  grid = Grid(Body([rectangle(0, 0, 2000, 2000)]), 50.0, 300.0)
  reading = grid.read(vec(1010.0, 1877.0))
  expect reading.clearance.is_near(123.0, 0.01) and (reading.slope - vec(0.0, -1.0)).length() < 0.01
  expect grid.read(vec(-9000.0, 0.0)).clearance == -300.0
}
