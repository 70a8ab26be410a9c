// When each crack grows, how a shard moves between its flight's keys, and how the plates shrink
// after a close-up. The animation is given these numbers, and a still plays them as a viewer would.
import ./cracks { Blow, Breakage, Crack }
import ./geometry { Pose, Vec, vec }
import ./sequence { CloseUp, Flight, Key }
import ./stage { Zoom }
import ./timing { Break, Span }

const flash_time = 250

// How a shard's speed changes as it bursts, drifts and flies, as SVG's keySplines.
pub const easing: Str = ".1 .7 .3 .97;0 0 1 1;.5 0 .15 1"

const splines: List<Spline> = easing.split(';').map(text => Spline(text))

// The plates start and stop shrinking gently.
pub const zoom_easing: Str = ".42 0 .58 1"

const zoom_spline = Spline(zoom_easing)

// A curve from (0, 0) to (1, 1), by its two control points. x is time, and y is the way covered.
data Spline { first: Vec, second: Vec }

fn Spline.new(text: Str) -> Spline {
  numbers = text.words().map(word => word.to_float() else panic("the easing is numbers"))
  Spline { first: vec(numbers[0], numbers[1]), second: vec(numbers[2], numbers[3]) }
}

fn Spline.point(self, t: F64) -> Vec {
  @first.mix(@second, t) * (3.0 * t * (1.0 - t)) + vec(1.0, 1.0) * (t * t * t)
}

fn Spline.eased(self, progress: F64) -> F64 {
  var low = 0.0, high = 1.0
  for _ in 0..40 {
    middle = (low + high) / 2.0
    if @point(middle).x <= progress { low = middle } else { high = middle }
  }

  @point(low).y
}

// Fits the cracks' own time into their plate's break. `pace` is the milliseconds that a unit of it
// takes.
pub type Cracking { times: Break, pace: F64 }

pub fn Cracking.new(breakage: Breakage, times: Break) -> Cracking {
  ends = breakage.cracks.map(crack => crack.end) + breakage.blows.map(blow => blow.time + 1.0)
  latest = ends.max() else panic("the plate was struck")
  Cracking { times, pace: F64(times.cracked - times.struck) / latest }
}

pub fn Cracking.growth(self, crack: Crack) -> Span {
  begin = @film_time(crack.start)
  Span { begin, duration: max(@film_time(crack.end) - begin, 1) }
}

pub fn Cracking.flash(self, blow: Blow) -> Span {
  Span { begin: @film_time(blow.time), duration: min(flash_time, @times.burst - @times.cracked) }
}

fn Cracking.film_time(self, own_time: F64) -> Int {
  @times.struck + geometry.whole(own_time * @pace)
}

pub fn keys(flight: Flight) -> List<Key> {
  [flight.burst, flight.slowed, flight.takeoff, flight.landing]
}

// How far through the flight each key is, from 0 to 1.
pub fn key_times(flight: Flight) -> List<F64> {
  start = flight.burst.time
  keys(flight).map(key => (F64(key.time - start) / F64(flight.landing.time - start)).round_to(4))
}

// A pose that may lie between whole units.
pub data Passing { at: Vec, degrees: F64 }

pub fn Passing.new(pose: Pose) -> Passing {
  Passing { at: pose.at.vec(), degrees: F64(pose.angle) / 10.0 }
}

// Where the shard is after this many milliseconds. It's nowhere until its plate bursts.
pub fn pose_at(flight: Flight, time: F64) -> Passing? {
  (start, end) = (F64(flight.burst.time), F64(flight.landing.time))
  if time < start { return none }
  if time >= end { return Passing(flight.landing.pose) }

  progress = (time - start) / (end - start)
  times = key_times(flight)
  leg = times[1..3].count(key_time => key_time <= progress)
  share = splines[leg].eased((progress - times[leg]) / (times[leg + 1] - times[leg]))
  poses = keys(flight).map(key => Passing(key.pose))
  (from, to) = (poses[leg], poses[leg + 1])
  Passing {
    at: from.at.mix(to.at, share),
    degrees: from.degrees + (to.degrees - from.degrees) * share,
  }
}

// How the plates are zoomed after this many milliseconds. It's none once the close-up is over.
pub fn zoom_at(close_up: CloseUp, time: F64) -> Zoom? {
  progress = close_up.shrinking.progress(time)
  if progress == 1.0 { return none }

  Zoom { pivot, scale, at } = close_up.zoom
  share = zoom_spline.eased(progress)
  Zoom { pivot, scale: scale + (1.0 - scale) * share, at: at.mix(pivot, share) }
}
