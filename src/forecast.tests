import ../share/amounts { grains_per_gigabyte }
import ../share/downtime { Downtime }
import ../share/figures { Figures }
import ../share/minutes { hour }
import ../share/slots { Worked, longest_pass }
import ./helpers/replay { counted_minutes, replay }
import ./helpers/rows { entry, numbered_pass, satellite_with }
import ./helpers/sketches {
  DrawnClosure, DrawnEntry, DrawnPass, Orbit, Sketch, forecast_for, long_sketch, short_sketch,
}
import ./helpers/stations { round_figures }
import ./records { Downtimes, Satellite }

const gb = grains_per_gigabyte

// ## Worked out by hand
// This satellite has 40 of its 100 GB on board at minute 0, and gains 6 an hour.

fn swan() -> Satellite { satellite_with([entry(0, round_figures(40))]) }

test "with no passes, storage fills and the rest is lost" {
  expect forecast_for(swan(), [], [], 5 * hour).outlook() == Outlook {
    capacity: 100 * gb,
    backlog: 70 * gb,
    lost: 0,
    at_risk: 402 * gb,
    overflows_at: 10 * hour,
  }

  late = forecast_for(swan(), [], [], 12 * hour).outlook()
  expect (late.backlog, late.lost, late.overflows_at) == (100 * gb, 12 * gb, some(12 * hour))
}

test "a past pass delivers the minutes that were reported, and nothing without a report" {
  (worked, left) = each((some(10), 22), (some(4), 40), (some(0), 52), (none, 52))
  passes = [numbered_pass(hour, 10, worked.map(it => Worked(it)))]
  expect forecast_for(swan(), passes, [], 2 * hour).outlook().backlog == left * gb
}

test "a pass is counted on until the minute that it ends" {
  expect forecast_for(swan(), [numbered_pass(hour, 10)], [], hour + 9).outlook().overflows_at
    == 15 * hour
  expect forecast_for(swan(), [numbered_pass(hour, 10)], [], hour + 10).outlook().overflows_at
    == 10 * hour
}

test "a pass that could send more than is on board leaves nothing, and no credit" {
  forecast = forecast_for(swan(), [numbered_pass(hour, 60, 60)], [], 3 * hour)
  expect forecast.outlook().backlog == 6 * gb
}

test "only the last pass before storage fills can't be missed" {
  // 24 GB a day fills it at hour 60. Either pass could empty it, but the second has to carry it on.
  slow = satellite_with([entry(0, round_figures(40, fill: 24))])
  expect forecast_for(
    slow,
    [numbered_pass(10 * hour, 60), numbered_pass(50 * hour, 60)],
    [],
    0,
  ).stakes.is_empty()
  expect forecast_for(slow, [numbered_pass(50 * hour, 60)], [], 0).stakes.into_list()
    == [("3000", 15 * gb)]
}

test "a pass that's weeks away is judged too" {
  slow = satellite_with([entry(0, round_figures(0, fill: 5))])
  passes = [numbered_pass(19 * day, 60), numbered_pass(25 * day, 60)]
  expect forecast_for(slow, passes, [], 0).stakes.get("{19 * day}") == 25 * gb
}

test "the last listed pass can't be missed if storage would fill within a day of it" {
  // This fills at hour 100.
  slow = satellite_with([entry(0, round_figures(0, fill: 24))])
  expect forecast_for(slow, [numbered_pass(90 * hour, 60)], [], 0).stakes.get("5400") == 15 * gb
  expect forecast_for(slow, [numbered_pass(75 * hour, 60)], [], 0).stakes.is_empty()
}

test "a satellite that collects nothing never overflows, even when it's full" {
  idle = satellite_with([entry(0, round_figures(100, fill: 0))])
  expect forecast_for(idle, [], [], day).outlook().overflows_at is none
}

test "new figures leave the past as it was, and a reading replaces the estimate" {
  slower = entry(12 * hour, round_figures(fill: 24))
  measured = entry(14 * hour, round_figures(30, fill: 24))
  outlook =
    forecast_for(satellite_with(swan().entries + [slower, measured]), [], [], 20 * hour).outlook()
  expect (outlook.backlog, outlook.lost) == (36 * gb, 14 * gb)
}

test "the largest figures don't overflow the arithmetic in fifty years" {
  huge = Figures { capacity: 1_000_000, fill: 100_000, downlink: 10_000, on_board: 1_000_000 }
  outlook = forecast_for(satellite_with([entry(0, huge)]), [], [], 50 * 365 * day).outlook()
  expect outlook.lost == 50 * 365 * 100_000 * gb
}

test "a clock that has been set back gives the forecast from the latest entry" {
  expect forecast_for(satellite_with([entry(hour, round_figures(40))]), [], [], 0).outlook().backlog
    == 40 * gb
}

test "a pass counts up to its first closed minute, even if the station reopens during it" {
  // The pass is from minute 60 to 70, and each of its minutes puts the overflow off by 30.
  (start, end, counted) =
    each((0, 60, 10), (0, 61, 0), (60, 61, 0), (62, 63, 2), (69, 200, 9), (70, 200, 10))
  forecast =
    forecast_for(swan(), [numbered_pass(hour, 10)], [Downtime { start, end }], each(0, hour + 9))
  expect forecast.outlook().overflows_at == 10 * hour + counted * 30
}

test "a pass that's over goes by its report alone, though the station was closed" {
  (worked, left) = each((some(10), 22), (some(4), 40), (none, 52))
  passes = [numbered_pass(hour, 10, worked.map(it => Worked(it)))]
  closed: Downtimes = [Downtime { start: hour + 2, end: day }]
  expect forecast_for(swan(), passes, closed, 2 * hour).outlook().backlog == left * gb
}

// ## Against the slow replay

// Each of the `judged` passes takes a replay of its own.
fn expect_as_replayed(given: Sketch, judged: [NumberedPass]) {
  (now, forecast) = (given.now, given.forecast())
  end = max(now + 3 * day, given.passes.map(it => it.pass.slot.end() + day).max() else 0)
  (seen, outlook) = (replay(given, end), forecast.outlook())

  expect (outlook.backlog, outlook.lost) == seen[now]
  expect outlook.at_risk == seen[now + 3 * day].1 - seen[now].1
  match seen[now..].find_where(it => it.1 > seen[now].1) {
    some(steps) => expect outlook.overflows_at == now + steps - 1
    none => expect (outlook.overflows_at else end) >= end
  }

  for it in judged {
    is_ahead = counted_minutes(given, it).any(minute => minute >= now)
    expect it.pass.is_shut_out(given.closed, now) == (it.pass.slot.end() > now and not is_ahead)
    stake = if is_ahead { replay(given, end, missed: it.id)[end].1 - seen[end].1 } else { 0 }
    expect forecast.stakes.get(it.id) == if stake > 0 { some(stake) } else { none }
  }
}

test "the forecast agrees with a replay of every minute" (
  first: DrawnEntry,
  later: List<DrawnEntry>,
  drawn: List<DrawnPass>,
  wait: u8,
  closures: List<DrawnClosure>,
) {
  set_time_limit(2m)
  given = short_sketch(first, later, drawn, wait).closing(closures)
  expect_as_replayed(given, given.passes)
}

// ## At the sizes that the app takes

test "the forecast agrees with a replay of two months of passes" (orbit: Orbit, seed: u16) {
  set_time_limit(2m)
  given = long_sketch(orbit, seed)
  coming = given.passes.filter(it => it.pass.slot.end() > given.now)
  past = given.passes[..given.passes.size - coming.size]
  picked = [0, Int(seed) % coming.size, coming.size - 1].map(i => coming[i])
  expect_as_replayed(given, past.list() + picked)
}

// This doesn't use either replay, so it shares no mistake with them.
test "a pass's mark warns of just what the board shows if it then goes unreported" (
  orbit: Orbit,
  seed: u16,
) {
  Sketch { satellite, passes, closed, now } = long_sketch(orbit, seed)
  next = passes.first_where(it => it.pass.slot.end() > now) else panic("there's a month to come")
  (forecast, slot) = (forecast_for(satellite, passes, closed, now), next.pass.slot)
  if next.pass.is_shut_out(closed, now) {
    expect not forecast.stakes.has(next.id)
    return
  }

  afterward = forecast_for(satellite, passes, closed, slot.end())
  lost_if_missed = afterward.timeline.storage_at(forecast.horizon).lost
  expect (forecast.stakes.get(next.id) else 0)
    == lost_if_missed - forecast.timeline.storage_at(forecast.horizon).lost
}

test "those histories have the longest passes, and passes on both sides of the mark" {
  orbit = each(Orbit.all)
  histories = List.filled_by(10, seed => long_sketch(orbit, seed))
  expect histories.any(given => given.passes.any(it => it.pass.slot.minutes == orbit.longest))
  expect histories.any(given => {
    marked = given.forecast().stakes.size
    0 < marked < given.passes.count(it => it.pass.slot.start > given.now)
  })

  expect histories.any(
    given => given.passes.any(it => it.pass.is_shut_out(given.closed, given.now))
  )
  expect histories.any(given => given.passes.any(it => {
    it.pass.report is none and 0 < counted_minutes(given, it).size < it.pass.slot.minutes
  }))
}

test "all of a day-long pass is at stake while it lasts, and it counts for nothing once over" {
  // It takes all that's collected. Without it, storage is full at hour 10 and never emptied.
  passes = [numbered_pass(0, longest_pass)]
  expect forecast_for(swan(), passes, [], 12 * hour).stakes.get("0") == 184 * gb
  updated = satellite_with(swan().entries + [entry(12 * hour, round_figures())])
  expect forecast_for(updated, passes, [], 12 * hour).stakes.get("0") == 184 * gb

  // A reading makes up for its first half, but not for the 12 GB that would be lost by then.
  measured = satellite_with(swan().entries + [entry(12 * hour, round_figures(0))])
  expect forecast_for(measured, passes, [], 12 * hour).stakes.get("0") == (12 + 72) * gb
  expect forecast_for(swan(), passes, [], day - 1).outlook().lost == 0
  expect forecast_for(swan(), passes, [], day).outlook().lost == 84 * gb
}
