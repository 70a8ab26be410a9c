// Decides when things happen. Times are in milliseconds from the start.
import ./film { Milliseconds, Phases }

// The usual timing. A film that gives its own stretches each phase evenly.
const first_blow = 900
const all_blows_within = 2000
const cracking_time = 1300
const pause_before_burst = 600

const pause_before_ground = 500
const ground_time = 1500
const slowing_time = 1500
const flight_time = 1100
const usual_scatter = pause_before_ground + ground_time + flight_time

const laying_time = 6000
const pause_before_pile = 550
const piling_time = 1200
const usual_settle = laying_time + pause_before_pile + piling_time

const usual_hold = 2000
const title_time = 1000

const shrinking_time = 500

// A plate's cracks grow from `struck` to `cracked`, and its shards fly apart at `burst`.
pub data Break { struck: Int, cracked: Int, burst: Int }

pub data Span { begin: Int, duration: Int }

// How much of the span has passed, from 0 to 1.
pub fn Span.progress(self, time: F64) -> F64 {
  ((time - F64(@begin)) / F64(@duration)).clamp(0.0, 1.0)
}

// The span is a close-up's last half second, or all of a shorter one. It ends at the deadline or
// the first burst, whichever is sooner.
pub spec fn Span.ends_close_up(self, deadline: Int, breaks: [Break]) -> Bool {
  end = @begin + @duration
  @begin == max(end - 500, 0)
    and end <= deadline
    and (every each in breaks { end <= each.burst })
    and (end == deadline or any each in breaks { end == each.burst })
}

// By way of nanoseconds, since in floats 1.001 * 1000 is before 1001, when a plate may burst.
pub fn from_seconds(seconds: F64) -> F64 { (seconds * 1e9).round() / 1e6 }

pub data Timing {
  breaks: List<Break>,  // for each plate
  last_burst: Int,
  slowing: Int,  // how long a shard takes from its burst to a drift
  ground_fade: Span,
  landings: List<Int>,  // the mosaic's, and then the pile's
  title_fade: Span,
  length: Int,
}

pub fn Timing.new(phases: Phases?, plate_count: Size, laid: Size, piled: Size) -> Timing {
  require plate_count > 0, laid + piled > 0

  // The film opens on whole plates, and each finishes cracking before it bursts.
  claim result.breaks.size == plate_count
  claim every each in result.breaks {
    0 < each.struck < each.cracked < each.burst <= result.last_burst
  }

  claim result.landings.size == laid + piled and is_in_order(result.landings)
  claim result.ground_fade.begin + result.ground_fade.duration <= result.landings[0]

  // Each phase that's given ends exactly on time.
  claim if phases is some(given) {
    result.breaks[plate_count - 1].burst == given.breaking
      and result.last_burst == given.breaking
      and result.landings[0] == given.breaking + given.scatter
      and if laid + piled > 1 {
        result.landings[laid + piled - 1] == given.breaking + given.scatter + given.settle
          and result.length == given.breaking + given.scatter + given.settle + given.hold
      }
  }

  last_burst: Int = phases?.breaking else usual_break(plate_count - 1, plate_count).burst
  breaks = List.filled_by(plate_count, plate => break_of(plate, plate_count, last_burst))

  scatter: Int = phases?.scatter else usual_scatter
  ground_fade = Span {
    begin: last_burst + pause_before_ground * scatter / usual_scatter,
    duration: ground_time * scatter / usual_scatter,
  }

  landings = landing_times(last_burst + scatter, phases?.settle, laid, piled)
  slowing = slowing_time * scatter / usual_scatter
  hold: Int = phases?.hold else usual_hold
  title_fade = Span { begin: landings[landings.size - 1], duration: min(title_time, hold / 2) }
  length = title_fade.begin + hold
  Timing { breaks, last_burst, slowing, ground_fade, landings, title_fade, length }
}

pub spec fn is_in_order(times: [Int]) -> Bool {
  every at in 1..times.size { times[at - 1] <= times[at] }
}

pub type FrameRate = Int where 10 <= it <= 60

pub fn Timing.frame_count(self, per_second: FrameRate) -> Int {
  // There's a frame for just those times that are before the film's end.
  claim every frame: Int { (frame < result) == (1000 * frame < @length * per_second) }

  (@length * per_second).ceil_div(1000)
}

// When the plates ease back from a close-up that has to be over by `deadline`. No shard may change
// size in flight, so it ends sooner if a plate bursts first.
pub fn Timing.shrinking(self, deadline: Milliseconds) -> Span {
  claim result.ends_close_up(deadline, @breaks)

  var end: Int = deadline
  for times in @breaks { end = min(end, times.burst) }

  duration = min(shrinking_time, end)
  Span { begin: end - duration, duration }
}

// A shard that lands soon after the last burst flies faster, so that it has time to slow first.
pub fn Timing.takeoff(self, landing: Int) -> Int {
  landing - flight_time * min(landing - @last_burst, usual_scatter) / usual_scatter
}

fn break_of(plate: Int, plate_count: Int, last_burst: Int) -> Break {
  require 0 <= plate < plate_count, last_burst >= 500
  claim 0 < result.struck < result.cracked < result.burst <= last_burst
  claim if plate == plate_count - 1 { result.burst == last_burst }

  usual = usual_break(plate, plate_count)
  usual_end = usual_break(plate_count - 1, plate_count).burst
  Break {
    struck: usual.struck * last_burst / usual_end,
    cracked: usual.cracked * last_burst / usual_end,
    burst: usual.burst * last_burst / usual_end,
  }
}

fn usual_break(plate: Int, plate_count: Int) -> Break {
  struck = first_blow + all_blows_within * plate / max(plate_count, 4)
  cracked = struck + cracking_time
  Break { struck, cracked, burst: cracked + pause_before_burst }
}

fn landing_times(first: Int, settle: Milliseconds?, laid: Size, piled: Size) -> List<Int> {
  require laid + piled > 0
  claim result.size == laid + piled and is_in_order(result) and result[0] >= first
  claim if settle is some(whole) {
    result[0] == first and if result.size > 1 { result[result.size - 1] == first + whole }
  }

  whole: Int = settle else return spaced(first, laying_time, laid)
    + spaced(first + laying_time + pause_before_pile, piling_time, piled)

  last = first + whole
  if laid + piled == 1 { return [first] }
  if laid == 0 or piled == 0 { return spaced(first, whole, laid + piled - 1) + [last] }

  piling = whole * piling_time / usual_settle
  spaced(first, whole * laying_time / usual_settle, laid)
    + spaced(last - piling, piling, piled - 1)
    + [last]
}

// Evenly spaced times, of which the next would be at the end of the duration.
fn spaced(begin: Int, duration: Size, count: Size) -> List<Int> {
  claim result.size == count and is_in_order(result)
  claim every time in result { begin <= time <= begin + duration }
  claim if count > 0 { result[0] == begin }

  List.filled_by(count, index => begin + duration * index / count)
}
