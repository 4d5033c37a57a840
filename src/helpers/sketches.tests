// Generated satellites, each with its passes and the station's closures.
import random
import ../../share/downtime { Downtime }
import ../../share/figures { Figures, Quantity }
import ../../share/minutes { Minute, day }
import ../../share/slots { Worked, longest_pass }
import ../basis { Basis }
import ../forecast { Forecast }
import ../past { History }
import ../records { Downtimes, Entry, NumberedPass, Satellite }
import ./rows { entry, numbered_pass, satellite_with }

// None of the passes is summed up, however old it is.
pub fn forecast_for(
  satellite: Satellite,
  passes: [NumberedPass],
  closed: Downtimes,
  now: Minute,
) -> Forecast {
  history = History { ..History.empty(), recent: passes }
  Forecast(Basis { satellite, history, closed, now })
}

// ## A few hours

type Tenths = Int where 0 <= it <= 10

pub data DrawnEntry { gap: u8, size: u8, fill: u8, downlink: u8, reading: Tenths? }
pub data DrawnPass { gap: u8, minutes: Tenths, worked: Tenths? }
pub data DrawnClosure { gap: u8, minutes: u8 }

pub data Sketch {
  satellite: Satellite,
  passes: List<NumberedPass>,
  closed: Downtimes = [],
  now: Minute,
}

pub fn Sketch.forecast(self) -> Forecast { forecast_for(@satellite, @passes, @closed, @now) }

// They begin a little before now, so that some have ended and some cut a pass that's under way.
pub fn Sketch.closing(self, drawn: [DrawnClosure]) -> Sketch {
  var closed = List<Downtime>(), end = max(0, @now - 40)
  for it in drawn[..min(drawn.size, 6)] {
    start = end + it.gap
    end = start + 1 + it.minutes
    closed.push(Downtime { start, end })
  }

  Sketch { ..self, closed: Downtimes(closed) }
}

pub fn short_sketch(
  first: DrawnEntry,
  later: [DrawnEntry],
  drawn: [DrawnPass],
  wait: u8,
) -> Sketch {
  var entries = List<Entry>(), clock = 0
  for it in [first] + later[..min(later.size, 3)] {
    clock += Int(it.gap)
    size = 1 + Int(it.size)
    figures = Figures {
      capacity: Quantity.units(size * 10),
      fill: Quantity.units(Int(it.fill) * 25),
      downlink: Quantity.units(1 + Int(it.downlink) * 70),
      on_board: it.reading.map(tenths => Quantity.units(size * tenths)),
    }

    entries.push(entry(clock, figures))
  }

  now = clock + Int(wait)
  var passes = List<NumberedPass>(), start = 0
  for it in drawn[..min(drawn.size, 12)] {
    (minutes, gap) = (1 + 3 * it.minutes, Int(it.gap))
    start += if gap > 200 { gap * 8 } else { gap }
    worked = if start + minutes <= now {
      it.worked.map(t => Worked(minutes * t / 10))
    } else {
      none
    }

    passes.push(numbered_pass(start, minutes, worked))
    start += minutes
  }

  Sketch { satellite: satellite_with(entries), passes, now }
}

// ## At the sizes that the app takes

// The longest that a pass and the gap after it can be. A low orbit has some 500 passes a month.
pub table Orbit  | longest: Int | widest_gap: Int {
  low            | 15           | 180
  high           | longest_pass | 600
  always_in_view | longest_pass | 0
}

// A month of passes on each side of now, and up to nine entries, many of them during a pass. Two
// seeds in three also have up to eight closures, from the last day on.
pub fn long_sketch(orbit: Orbit, seed: Int) -> Sketch {
  var rng = random.new(seed)
  now = 31 * day
  var passes = List<NumberedPass>(), start = now - 30 * day
  while start <= now + 30 * day {
    minutes = up_to(edit rng, orbit.longest - 1) + 1
    is_reported = start + minutes <= now and rng.below(4) > 0
    worked = if is_reported { some(Worked(up_to(edit rng, minutes))) } else { none }
    passes.push(numbered_pass(start, minutes, worked))
    start += minutes + up_to(edit rng, orbit.widest_gap)
  }

  // Half of the entries are in the last day, where they can cut the pass that's under way.
  times = List.filled_by(1 + rng.below(9), i => now - up_to(edit rng, [30 * day, day][i % 2]))
  entries = times.sorted().map(from => entry(from, close_figures(edit rng, orbit)))
  var closed = List<Downtime>(), end = now - day
  for _ in 0..seed % 3 * 4 {
    from = end + up_to(edit rng, day)
    end = from + 1 + up_to(edit rng, [orbit.longest, day][rng.below(2)])
    closed.push(Downtime { start: from, end })
  }

  Sketch { satellite: satellite_with(entries), passes, closed: Downtimes(closed), now }
}

// Each end of the range comes one time in eight.
fn up_to(edit rng: random.Rng, most: Int) -> Int {
  match rng.below(8) {
    0 => 0
    1 => most
    else => rng.below(most + 1)
  }
}

// Figures of any size at which the passes only about keep up, so that some can't be missed.
fn close_figures(edit rng: random.Rng, orbit: Orbit) -> Figures {
  fill = 1 + up_to(edit rng, 10.pow(1 + rng.below(7)) - 1)
  size = (fill * (1 + rng.below(40)) / 10).clamp(1, 100_000_000)
  break_even = fill * 10 * (orbit.longest + orbit.widest_gap) / orbit.longest / 108
  Figures {
    capacity: Quantity.units(size),
    fill: Quantity.units(fill),
    downlink: Quantity.units((break_even * (7 + rng.below(10)) / 10).clamp(1, 1_000_000)),
    on_board: if rng.below(2) == 0 { some(Quantity.units(up_to(edit rng, size))) } else { none },
  }
}
