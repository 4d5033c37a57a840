import random
import ../share/amounts { grains_per_gigabyte }
import ../share/downtime { Downtime }
import ../share/figures { Figures, Naming, Quantity }
import ../share/minutes { hour }
import ../share/slots { Outcome, PassLength, Slot, Worked, longest_pass }
import ./helpers/stations { round_figures }
import ./past { History }
import ./records { Downtimes, Satellite, Entry, Pass, Report }

const gb = grains_per_gigabyte

pub fn tracked(entries: List<Entry>) -> Satellite {
  Satellite { naming: Naming { name: "Tern", mission: "Ice Watch" }, entries }
}

pub fn entry(from: Minute, figures: Figures) -> Entry { Entry { id: "{from}", from, figures } }

pub fn pass_at(start: Minute, minutes: PassLength, worked: Worked? = none) -> NumberedPass {
  report = worked.map(it => Report { outcome: Outcome { worked: it }, reporter_id: "olga" })
  NumberedPass { id: "{start}", pass: Pass { slot: Slot { start, minutes }, report } }
}

// None of the passes is summed up, however old it is.
fn forecast_for(
  satellite: Satellite,
  passes: [NumberedPass],
  closed: Downtimes,
  now: Minute,
) -> Forecast {
  history = History { ..History.empty(), recent: passes }
  Forecast(Basis { satellite, history, closed, now })
}

// ## Worked out by hand
// This satellite has 40 of its 100 GB on board at minute 0, and gains 6 an hour.

fn tern() -> Satellite { tracked([entry(0, round_figures(40))]) }

test "with no passes, storage fills and the rest is lost" {
  expect forecast_for(tern(), [], [], 5 * hour).outlook() == Outlook {
    capacity: 100 * gb,
    backlog: 70 * gb,
    lost: 0,
    at_risk: 402 * gb,
    overflows_at: 10 * hour,
  }

  late = forecast_for(tern(), [], [], 12 * hour).outlook()
  expect (late.backlog, late.lost, late.overflows_at) == (100 * gb, 12 * gb, some(12 * hour))
}

test "a past pass delivers the minutes that were reported, and nothing without a report" {
  (worked, left) = each((some(10), 22), (some(4), 40), (some(0), 52), (none, 52))
  passes = [pass_at(hour, 10, worked.map(it => Worked(it)))]
  expect forecast_for(tern(), passes, [], 2 * hour).outlook().backlog == left * gb
}

test "a pass is counted on until the minute that it ends" {
  expect forecast_for(tern(), [pass_at(hour, 10)], [], hour + 9).outlook().overflows_at == 15 * hour
  expect forecast_for(tern(), [pass_at(hour, 10)], [], hour + 10).outlook().overflows_at
    == 10 * hour
}

test "a pass that could send more than is on board leaves nothing, and no credit" {
  forecast = forecast_for(tern(), [pass_at(hour, 60, 60)], [], 3 * hour)
  expect forecast.outlook().backlog == 6 * gb
}

test "only the last pass before storage fills can't be missed" {
  // 24 GB a day fills it at hour 60. Either pass could empty it, but the second has to carry it on.
  slow = tracked([entry(0, round_figures(40, fill: 24))])
  expect forecast_for(slow, [pass_at(10 * hour, 60), pass_at(50 * hour, 60)], [], 0).stakes
    .is_empty()
  expect forecast_for(slow, [pass_at(50 * hour, 60)], [], 0).stakes.into_list()
    == [("3000", 15 * gb)]
}

test "a pass that's weeks away is judged too" {
  slow = tracked([entry(0, round_figures(0, fill: 5))])
  passes = [pass_at(19 * day, 60), pass_at(25 * day, 60)]
  expect forecast_for(slow, passes, [], 0).stakes.get("{19 * day}") == 25 * gb
}

test "the last listed pass can't be missed if storage would fill within a day of it" {
  // This fills at hour 100.
  slow = tracked([entry(0, round_figures(0, fill: 24))])
  expect forecast_for(slow, [pass_at(90 * hour, 60)], [], 0).stakes.get("5400") == 15 * gb
  expect forecast_for(slow, [pass_at(75 * hour, 60)], [], 0).stakes.is_empty()
}

test "a satellite that collects nothing never overflows, even when it's full" {
  idle = tracked([entry(0, round_figures(100, fill: 0))])
  expect forecast_for(idle, [], [], day).outlook().overflows_at is none
}

test "new figures leave the past as it was, and a reading replaces the estimate" {
  slower = entry(12 * hour, round_figures(fill: 24))
  measured = entry(14 * hour, round_figures(30, fill: 24))
  outlook = forecast_for(tracked(tern().entries + [slower, measured]), [], [], 20 * hour).outlook()
  expect (outlook.backlog, outlook.lost) == (36 * gb, 14 * gb)
}

test "the largest figures don't overflow the arithmetic in fifty years" {
  huge = Figures { capacity: 1_000_000, fill: 100_000, downlink: 10_000, on_board: 1_000_000 }
  outlook = forecast_for(tracked([entry(0, huge)]), [], [], 50 * 365 * day).outlook()
  expect outlook.lost == 50 * 365 * 100_000 * gb
}

test "a clock that has been set back gives the forecast from the latest entry" {
  expect forecast_for(tracked([entry(hour, round_figures(40))]), [], [], 0).outlook().backlog
    == 40 * gb
}

test "a pass counts up to its first closed minute, even if the station reopens during it" {
  // The pass is from minute 60 to 70, and each of its minutes puts the overflow off by 30.
  (start, end, counted) =
    each((0, 60, 10), (0, 61, 0), (60, 61, 0), (62, 63, 2), (69, 200, 9), (70, 200, 10))
  forecast = forecast_for(tern(), [pass_at(hour, 10)], [Downtime { start, end }], each(0, hour + 9))
  expect forecast.outlook().overflows_at == 10 * hour + counted * 30
}

test "a pass that's over goes by its report alone, though the station was closed" {
  (worked, left) = each((some(10), 22), (some(4), 40), (none, 52))
  passes = [pass_at(hour, 10, worked.map(it => Worked(it)))]
  closed: Downtimes = [Downtime { start: hour + 2, end: day }]
  expect forecast_for(tern(), passes, closed, 2 * hour).outlook().backlog == left * gb
}

// ## Against a slow model
// The model steps through every minute, and does its own arithmetic.

type Tenths = Int where 0 <= it <= 10

pub data DrawnEntry { gap: u8, size: u8, fill: u8, downlink: u8, reading: Tenths? }
pub data DrawnPass { gap: u8, minutes: Tenths, worked: Tenths? }
pub data DrawnClosure { gap: u8, minutes: u8 }

pub data Sketch {
  satellite: Satellite,
  passes: List<NumberedPass>,
  closed: Downtimes = [],
  now: Minute,
}

pub fn Sketch.forecast(self) -> Forecast { forecast_for(@satellite, @passes, @closed, @now) }

// They begin a little before now, so that some have ended and some cut a pass that's under way.
pub fn Sketch.closing(self, drawn: [DrawnClosure]) -> Sketch {
  var closed = List<Downtime>(), end = max(0, @now - 40)
  for it in drawn[..min(drawn.size, 6)] {
    start = end + it.gap
    end = start + 1 + it.minutes
    closed.push(Downtime { start, end })
  }

  Sketch { ..self, closed: Downtimes(closed) }
}

pub fn history(first: DrawnEntry, later: [DrawnEntry], drawn: [DrawnPass], wait: u8) -> Sketch {
  var entries = List<Entry>(), clock = 0
  for it in [first] + later[..min(later.size, 3)] {
    clock += Int(it.gap)
    size = 1 + Int(it.size)
    figures = Figures {
      capacity: Quantity.units(size * 10),
      fill: Quantity.units(Int(it.fill) * 25),
      downlink: Quantity.units(1 + Int(it.downlink) * 70),
      on_board: it.reading.map(tenths => Quantity.units(size * tenths)),
    }

    entries.push(entry(clock, figures))
  }

  now = clock + Int(wait)
  var passes = List<NumberedPass>(), start = 0
  for it in drawn[..min(drawn.size, 12)] {
    (minutes, gap) = (1 + 3 * it.minutes, Int(it.gap))
    start += if gap > 200 { gap * 8 } else { gap }
    worked = if start + minutes <= now {
      it.worked.map(t => Worked(minutes * t / 10))
    } else {
      none
    }

    passes.push(pass_at(start, minutes, worked))
    start += minutes
  }

  Sketch { satellite: tracked(entries), passes, now }
}

fn counted_minutes(given: Sketch, it: NumberedPass) -> List<Int> {
  Slot { start, minutes } = it.pass.slot
  worked =
    it.pass.report?.outcome.worked else (if start + minutes > given.now { minutes } else { 0 })
  var counted = List<Int>()
  for minute in start..start + worked {
    is_closed = given.closed.any(closure => closure.start <= minute < closure.end)
    if is_closed and it.pass.report is none { break }
    counted.push(minute)
  }

  counted
}

// Gives the backlog and the loss as each minute begins. The pass `missed` sends nothing.
pub fn replay(given: Sketch, until: Int, missed: Str = "") -> List<(Int, Int)> {
  var is_sending = List.filled(until + 1, false)
  for it in given.passes {
    for minute in counted_minutes(given, it) {
      if minute < until { is_sending[minute] = it.id != missed }
    }
  }

  var seen = List<(Int, Int)>(), held = 0, lost = 0, size = 0, fill = 0, downlink = 0
  for minute in 0..=until {
    for it in given.satellite.entries {
      if it.from != minute { continue }
      size = it.figures.capacity.units * gb / 100
      fill = it.figures.fill.units * gb / 100 / (24 * 60)
      downlink = it.figures.downlink.units * gb * 60 / 8 / 1_000 / 100
      if it.figures.on_board is some(reading) { held = reading.units * gb / 100 }
      if held > size { (held, lost) = (size, lost + held - size) }
    }

    seen.push((held, lost))
    held += fill
    if is_sending[minute] { held -= min(held, downlink) }
    if held > size { (held, lost) = (size, lost + held - size) }
  }

  seen
}

// Each of the `judged` passes takes a replay of its own.
fn expect_as_replayed(given: Sketch, judged: [NumberedPass]) {
  (now, forecast) = (given.now, given.forecast())
  end = max(now + 3 * day, given.passes.map(it => it.pass.slot.end() + day).max() else 0)
  (seen, outlook) = (replay(given, end), forecast.outlook())

  expect (outlook.backlog, outlook.lost) == seen[now]
  expect outlook.at_risk == seen[now + 3 * day].1 - seen[now].1
  match seen[now..].find_where(it => it.1 > seen[now].1) {
    some(steps) => expect outlook.overflows_at == now + steps - 1
    none => expect (outlook.overflows_at else end) >= end
  }

  for it in judged {
    is_ahead = counted_minutes(given, it).any(minute => minute >= now)
    expect it.pass.is_shut_out(given.closed, now) == (it.pass.slot.end() > now and not is_ahead)
    stake = if is_ahead { replay(given, end, missed: it.id)[end].1 - seen[end].1 } else { 0 }
    expect forecast.stakes.get(it.id) == if stake > 0 { some(stake) } else { none }
  }
}

test "the forecast agrees with a replay of every minute" (
  first: DrawnEntry,
  later: List<DrawnEntry>,
  drawn: List<DrawnPass>,
  wait: u8,
  closures: List<DrawnClosure>,
) {
  set_time_limit(2m)
  given = history(first, later, drawn, wait).closing(closures)
  expect_as_replayed(given, given.passes)
}

// ## At the sizes that the app takes

// The longest that a pass and the gap after it can be. A low orbit has some 500 passes a month.
pub table Orbit  | longest: Int | widest_gap: Int {
  low            | 15           | 180
  high           | longest_pass | 600
  always_in_view | longest_pass | 0
}

// A month of passes on each side of now, and up to nine entries, many of them during a pass. Two
// seeds in three also have up to eight closures, from the last day on.
pub fn long_history(orbit: Orbit, seed: Int) -> Sketch {
  var rng = random.new(seed)
  now = 31 * day
  var passes = List<NumberedPass>(), start = now - 30 * day
  while start <= now + 30 * day {
    minutes = up_to(edit rng, orbit.longest - 1) + 1
    is_reported = start + minutes <= now and rng.below(4) > 0
    worked = if is_reported { some(Worked(up_to(edit rng, minutes))) } else { none }
    passes.push(pass_at(start, minutes, worked))
    start += minutes + up_to(edit rng, orbit.widest_gap)
  }

  // Half of the entries are in the last day, where they can cut the pass that's under way.
  times = List.filled_by(1 + rng.below(9), i => now - up_to(edit rng, [30 * day, day][i % 2]))
  entries = times.sorted().map(from => entry(from, close_figures(edit rng, orbit)))
  var closed = List<Downtime>(), end = now - day
  for _ in 0..seed % 3 * 4 {
    from = end + up_to(edit rng, day)
    end = from + 1 + up_to(edit rng, [orbit.longest, day][rng.below(2)])
    closed.push(Downtime { start: from, end })
  }

  Sketch { satellite: tracked(entries), passes, closed: Downtimes(closed), now }
}

// Each end of the range comes one time in eight.
fn up_to(edit rng: random.Rng, most: Int) -> Int {
  match rng.below(8) {
    0 => 0
    1 => most
    else => rng.below(most + 1)
  }
}

// Figures of any size at which the passes only about keep up, so that some can't be missed.
fn close_figures(edit rng: random.Rng, orbit: Orbit) -> Figures {
  fill = 1 + up_to(edit rng, 10.pow(1 + rng.below(7)) - 1)
  size = (fill * (1 + rng.below(40)) / 10).clamp(1, 100_000_000)
  break_even = fill * 10 * (orbit.longest + orbit.widest_gap) / orbit.longest / 108
  Figures {
    capacity: Quantity.units(size),
    fill: Quantity.units(fill),
    downlink: Quantity.units((break_even * (7 + rng.below(10)) / 10).clamp(1, 1_000_000)),
    on_board: if rng.below(2) == 0 { some(Quantity.units(up_to(edit rng, size))) } else { none },
  }
}

test "the forecast agrees with a replay of two months of passes" (orbit: Orbit, seed: u16) {
  set_time_limit(2m)
  given = long_history(orbit, seed)
  coming = given.passes.filter(it => it.pass.slot.end() > given.now)
  past = given.passes[..given.passes.size - coming.size]
  picked = [0, Int(seed) % coming.size, coming.size - 1].map(i => coming[i])
  expect_as_replayed(given, past.list() + picked)
}

// This doesn't use either replay, so it shares no mistake with them.
test "a pass's mark warns of just what the board shows if it then goes unreported" (
  orbit: Orbit,
  seed: u16,
) {
  Sketch { satellite, passes, closed, now } = long_history(orbit, seed)
  next = passes.first_where(it => it.pass.slot.end() > now) else panic("there's a month to come")
  (forecast, slot) = (forecast_for(satellite, passes, closed, now), next.pass.slot)
  if next.pass.is_shut_out(closed, now) {
    expect not forecast.stakes.has(next.id)
    return
  }

  afterward = forecast_for(satellite, passes, closed, slot.end())
  lost_if_missed = afterward.timeline.storage_at(forecast.horizon).lost
  expect (forecast.stakes.get(next.id) else 0)
    == lost_if_missed - forecast.timeline.storage_at(forecast.horizon).lost
}

test "those histories have the longest passes, and passes on both sides of the mark" {
  orbit = each(Orbit.all)
  histories = List.filled_by(10, seed => long_history(orbit, seed))
  expect histories.any(given => given.passes.any(it => it.pass.slot.minutes == orbit.longest))
  expect histories.any(given => {
    marked = given.forecast().stakes.size
    0 < marked < given.passes.count(it => it.pass.slot.start > given.now)
  })

  expect histories.any(
    given => given.passes.any(it => it.pass.is_shut_out(given.closed, given.now))
  )
  expect histories.any(given => given.passes.any(it => {
    it.pass.report is none and 0 < counted_minutes(given, it).size < it.pass.slot.minutes
  }))
}

test "all of a day-long pass is at stake while it lasts, and it counts for nothing once over" {
  // It takes all that's collected. Without it, storage is full at hour 10 and never emptied.
  passes = [pass_at(0, longest_pass)]
  expect forecast_for(tern(), passes, [], 12 * hour).stakes.get("0") == 184 * gb
  updated = tracked(tern().entries + [entry(12 * hour, round_figures())])
  expect forecast_for(updated, passes, [], 12 * hour).stakes.get("0") == 184 * gb

  // A reading makes up for its first half, but not for the 12 GB that would be lost by then.
  measured = tracked(tern().entries + [entry(12 * hour, round_figures(0))])
  expect forecast_for(measured, passes, [], 12 * hour).stakes.get("0") == (12 + 72) * gb
  expect forecast_for(tern(), passes, [], day - 1).outlook().lost == 0
  expect forecast_for(tern(), passes, [], day).outlook().lost == 84 * gb
}
