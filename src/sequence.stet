// Decides where each shard is, and when: the break, the scatter and the settling. Times are in
// milliseconds from the start.
import random { Rng }
import ./cracks { Breakage }
import ./film { Film }
import ./fitting
import ./geometry { Bounds, Point, Pose, Vec, direction, full_turn }
import ./mosaic { Mosaic }
import ./pile
import ./scene { Scene }
import ./shards { Debris, Shard }
import ./stage { Stage, Zoom }
import ./timing { Break, Span, Timing }

pub data Key { time: Int, pose: Pose }

// A shard bursts from its plate, slows to a drift, takes off, and lands for good.
pub data Flight { shard: Size, burst: Key, slowed: Key, takeoff: Key, landing: Key }

// The whole plates are zoomed until they start shrinking. It never applies to a shard.
pub data CloseUp { zoom: Zoom, shrinking: Span }

// The flights are in order of landing.
pub data Sequence { stage: Stage, timing: Timing, flights: List<Flight>, close_up: CloseUp? }

pub fn plan(scene: Scene, film: Film, debris: Debris, mosaic: Mosaic) -> Sequence {
  proved require debris.makes_up(scene), fitting.is_made_for(mosaic, scene, debris.shards)

  // No shard is lost, and none is shown twice.
  claim every shard in 0..debris.shards.size {
    result.flights.count(flight => flight.shard == shard) == 1
  }

  // Those in the mosaic land just where they were laid.
  claim result.flights.size >= mosaic.tiles.size
  claim every index, tile in mosaic.tiles {
    result.flights[index].shard == tile.shard and result.flights[index].landing.pose == tile.pose
  }

  // So the mosaic's claims are about the shards that are drawn.
  claim every index, tile in mosaic.tiles {
    result.flights[index].landing.pose.place(debris.shards[tile.shard].edge) == tile.corners
  }

  // Every other shard lands in full view, clear of the mosaic.
  claim every flight in result.flights[mosaic.tiles.size..] {
    every corner in flight.landing.pose.place(debris.shards[flight.shard].edge) {
      result.stage.shows(corner.x, corner.y, scene.body.outline)
    }
  }

  // The outline and the title are in view above the shelf, and the pile is below the title too.
  claim every corners in scene.body.outline { result.stage.wall().holds(corners) }
  claim if film.title is some(title) {
    every corners in title.loops { result.stage.wall().holds(corners) }
  }

  claim if film.title is some(title) {
    every flight in result.flights[mosaic.tiles.size..] {
      every corner in flight.landing.pose.place(debris.shards[flight.shard].edge) {
        result.stage.shows(corner.x, corner.y, title.loops)
      }
    }
  }

  claim every flight in result.flights {
    leaves_its_plate(flight, debris, result.stage, result.timing.breaks)
  }

  // They land in the order that they were laid, and then the leftovers do.
  claim every at in 1..result.flights.size {
    result.flights[at - 1].landing.time <= result.flights[at].landing.time
  }

  // The first lands as the film's scatter ends, and the last as its settling does.
  claim if film.phases is some(phases) and result.flights.size > 1 {
    result.flights[0].landing.time == phases.breaking + phases.scatter
      and result.flights[result.flights.size - 1].landing.time
        == phases.breaking + phases.scatter + phases.settle
  }

  // So the timing's claims are about what's drawn.
  claim result.timing == Timing(
    film.phases,
    scene.plates.size,
    mosaic.tiles.size,
    result.flights.size - mosaic.tiles.size,
  )
  claim every at, flight in result.flights { flight.landing.time == result.timing.landings[at] }

  // There's only a close-up if the film asks for one, and it keeps to its time.
  claim if result.close_up is some(shot) {
    film.close_up is some(deadline) and shot.shrinking.ends_close_up(deadline, result.timing.breaks)
  }

  // No shard flies until the plates are back at their true size.
  claim if result.close_up is some(shot) {
    every flight in result.flights {
      shot.shrinking.begin + shot.shrinking.duration <= flight.burst.time
    }
  }

  heap = pile.of_leftovers(debris.shards, mosaic)
  longest = debris.shards.map(shard => reach(shard)).max() else panic("there's a shard")
  layout = stage.arrange(scene, film, heap, longest)
  times = Timing(film.phases, scene.plates.size, mosaic.tiles.size, heap.size)
  director = Director { scene, debris, layout, times }

  var flights = List<Flight>()
  for index, tile in mosaic.tiles {
    time = times.landings[index]
    flights.push(director.flight(tile.shard, Key { time, pose: tile.pose }))
  }

  for index, tile in heap {
    invariant every shard: Int {
      flights.count(flight => flight.shard == shard)
        == mosaic.tiles.count(laid => laid.shard == shard)
          + heap[..index].count(left => left.shard == shard)
    }

    time = times.landings[mosaic.tiles.size + index]
    pose = Pose { ..tile.pose, at: tile.pose.at.plus(layout.pile) }
    flights.push(director.flight(tile.shard, Key { time, pose }))
  }

  close_up = director.close_up(film)
  Sequence { stage: layout, timing: times, flights, close_up }
}

// The shard starts at its home in its plate, unturned, when that plate bursts.
spec fn leaves_its_plate(flight: Flight, debris: Debris, layout: Stage, breaks: [Break]) -> Bool {
  shard = debris.shards.get(flight.shard) else return false
  center = layout.plates.get(shard.plate) else return false
  times = breaks.get(shard.plate) else return false
  Key { time, pose } = flight.burst
  time == times.burst
    and pose.angle == 0
    and pose.at.x == center.x + shard.home.x
    and pose.at.y == center.y + shard.home.y
}

type Director { scene: read Scene, debris: read Debris, layout: read Stage, times: read Timing }

fn Director.close_up(self, film: Film) -> CloseUp? {
  claim if result is some(shot) {
    film.close_up is some(deadline) and shot.shrinking.ends_close_up(deadline, @times.breaks)
  }

  deadline = try film.close_up
  CloseUp { zoom: try @layout.zoom_on_plates(@scene), shrinking: @times.shrinking(deadline) }
}

fn Director.flight(self, index: Size, landing: Key) -> Flight {
  claim result.shard == index and result.landing == landing
  claim leaves_its_plate(result, @debris, @layout, @times.breaks)

  shard = @debris.shards[index]
  start = @layout.plates[shard.plate].plus(shard.home)
  time = @times.breaks[shard.plate].burst
  var rng = random.stream(@scene.seed, @scene.plates.size + index)
  throw = @throw(shard, start, edit rng)
  spin = rng.between(-full_turn * 2 / 3, full_turn * 2 / 3)
  slowed = Pose { at: start.plus(Point.near(throw * 0.9)), angle: spin * 3 / 4 }
  adrift = Pose { at: start.plus(Point.near(throw)), angle: spin }
  Flight {
    shard: index,
    burst: Key { time, pose: Pose { at: start } },
    slowed: Key { time: time + @times.slowing, pose: slowed },
    takeoff: Key { time: @times.takeoff(landing.time), pose: adrift },
    landing,
  }
}

// How far a shard has gone from its plate by takeoff. It tries to stop beside the body, so that the
// shards that are waiting don't hide those that have settled.
fn Director.throw(self, shard: Shard, start: Point, edit rng: Rng) -> Vec {
  heading = away_from_blow(shard, @debris.breakages[shard.plate])
  air = Bounds { ..@layout.view, bottom: @layout.pile.y }.grown(-reach(shard))
  var attempt = 0
  loop {
    way = direction(heading + (rng.float() - 0.5) * (0.4 + 0.2 * F64(attempt)))
    throw = way * room_ahead(start, way, air) * (0.15 + 0.85 * rng.float())
    is_over_body = [0.85, 0.9, 0.95, 1.0].any(share => {
      @scene.body.covers(start.plus(Point.near(throw * share)))
    })

    attempt += 1
    if not is_over_body or attempt == 12 { return throw }
  }
}

fn away_from_blow(shard: Shard, breakage: Breakage) -> F64 {
  nearest = breakage.blows.min_by(blow => blow.point.distance(shard.home))
  offset = shard.home.minus((nearest else panic("the plate was struck")).point).vec()
  offset.y.atan2(offset.x)
}

// A shard stays within this distance of its center, however it's turned.
fn reach(shard: Shard) -> Int {
  farthest = shard.edge.map(corner => corner.vec().length()).max() else panic("it has corners")
  geometry.whole(farthest) + 2
}

// How far it is to the side of the bounds, going this way from a point inside.
fn room_ahead(from: Point, way: Vec, bounds: Bounds) -> F64 {
  across = if way.x > 0.0 { bounds.right - from.x } else { from.x - bounds.left }
  down = if way.y > 0.0 { bounds.bottom - from.y } else { from.y - bounds.top }
  (F64(across) / way.x.abs()).min_ignoring_nan(F64(down) / way.y.abs())
}
