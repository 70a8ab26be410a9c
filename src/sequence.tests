import ./film { Frame, Phases }
import ./fitting

data Planned { debris: Debris, laid: Mosaic, sequence: Sequence }

// The outlines leave some shards over, all of them, and none.
fn planned() -> Planned {
  outline = each("M0 0 H120 V35 H0", "M0 0 h3 v3", "M0 0 H400 V50 H0")
  plate = `{"pattern": "jade", "diameter": 60, "impacts": [[8, 3]]}`
  given = scene.read(`{"plates": [` + "{plate}, {plate}], \"outline\": \"{outline}\"}").scene
  debris = shards.break_plates(given)
  laid = fitting.fit(given, debris.shards).mosaic
  rushed = Phases { breaking: 500, scatter: 500, settle: 500, hold: 500 }
  directed = each(Film {}, Film { phases: rushed, frame: Frame { width: 90, height: 160 } })
  Planned { sequence: plan(given, directed, debris, laid), debris, laid }
}

test "each shard starts at its place in its plate, and moves only after the cracks have grown" {
  Planned { debris, sequence, .. } = planned()
  for Flight { shard, burst, slowed, takeoff, landing } in sequence.flights {
    plate = debris.shards[shard].plate
    center = sequence.stage.plates[plate]
    on_plate = burst.pose.place(debris.shards[shard].edge).map(corner => corner.minus(center))
    expect debris.breakages[plate].fracture.shards.has(on_plate)
    expect sequence.timing.breaks[plate].cracked
      < burst.time
      < slowed.time
      < takeoff.time
      < landing.time
  }
}

test "shards stay in view, and land in order, with the leftovers below the outline" {
  Planned { debris, laid, sequence } = planned()
  view = sequence.stage.view
  expect sequence.flights.size == debris.shards.size
  expect sequence.flights.map(flight => flight.landing.time).is_sorted()
  for index, flight in sequence.flights {
    edge = debris.shards[flight.shard].edge
    for key in [flight.burst, flight.slowed, flight.takeoff, flight.landing] {
      expect view.joined(Bounds.around(key.pose.place(edge))) == view
    }

    landed = Bounds.around(flight.landing.pose.place(edge))
    is_below = landed.top > Bounds.around(laid.body.outline[0]).bottom
    expect is_below == (index >= laid.tiles.size)
  }
}
