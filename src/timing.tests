type Few = Int where 0 <= it <= 40

test "without phases, the timing is the usual one" {
  expect Timing(none, 2, 3, 2) == Timing {
    breaks: [
      Break { struck: 900, cracked: 2200, burst: 2800 },
      Break { struck: 1400, cracked: 2700, burst: 3300 },
    ],
    last_burst: 3300,
    slowing: 1500,
    ground_fade: Span { begin: 3800, duration: 1500 },
    landings: [6400, 8400, 10_400, 12_950, 13_550],
    title_fade: Span { begin: 13_550, duration: 1000 },
    length: 15_550,
  }

  expect Timing(none, 2, 3, 2).takeoff(6400) == 5300
}

test "the phases end on time, even if the mosaic or the pile is empty" {
  (laid, piled) = each((13, 16), (29, 0), (0, 29), (1, 1), (2, 0), (9000, 1))
  phases = Phases { breaking: 3000, scatter: 1000, settle: 4000, hold: 2000 }
  timing = Timing(phases, each(1, 7), laid, piled)
  expect timing.breaks.last()?.burst == 3000
  expect timing.landings.first() == 4000 and timing.landings.last() == 8000
}

test "whatever the phases, each shard has time to slow, to drift and to fly" (
  phases: Phases?,
  other_plates: Few,
  laid: Few,
  piled: Few,
) {
  if laid + piled == 0 { return }
  timing = Timing(phases, other_plates + 1, laid, piled)
  expect timing.slowing >= 240
  for landing in timing.landings {
    expect timing.last_burst + timing.slowing + 80 <= timing.takeoff(landing) <= landing - 175
  }
}

test "the title fades in from the last landing, over a second or half of the hold" {
  (hold, duration) = each((500, 250), (1999, 999), (2000, 1000), (60_000, 1000))
  phases = Phases { breaking: 3000, scatter: 1000, settle: 4000, hold }
  expect Timing(phases, 1, 13, 16).title_fade == Span { begin: 8000, duration }
}

test "the plates shrink in a close-up's last half second, which is over by the first burst" {
  (deadline, begin) = each((500, 0), (2000, 1500), (2800, 2300), (2801, 2300), (60_000, 2300))
  expect Timing(none, 2, 3, 2).shrinking(deadline) == Span { begin, duration: 500 }
}

test "if a plate bursts within half a second, the plates shrink from the start until then" {
  phases = Phases { breaking: 500, scatter: 500, settle: 500, hold: 500 }
  timing = Timing(phases, 5, 3, 2)
  expect timing.breaks[0].burst == 318
  expect timing.shrinking(each(500, 60_000)) == Span { begin: 0, duration: 318 }
}

type InFilm = Int where 0 <= it <= 240_000

test "a time in whole milliseconds is read exactly" (time: InFilm) {
  expect from_seconds(F64(time) / 1000.0) == F64(time)
}
