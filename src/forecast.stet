// What a satellite's figures and passes say about its storage, as of one minute.
import ../share/amounts { Grains }
import ../share/minutes { Minute, day }
import ./records { NumberedPass, Satellite }
import ./stakes { stakes }
import ./timeline { Contact, Timeline }

// Losses are looked for this far ahead, and for at least a day after each listed pass.
const look_ahead = 3 * day

// An overflow that's further off than this isn't given a time.
const furthest = 365 * day

// `stakes` has, by id, each pass that can't be missed, and how much more is lost by `horizon` if it
// is.
pub data Forecast { now: Int, horizon: Int, timeline: Timeline, stakes: Map<Text, Grains> }

// `passes` are in the order of their times.
pub fn Forecast.new(satellite: Satellite, passes: [NumberedPass], clock: Minute) -> Forecast {
  // The latest entry is only ahead of the clock if that has been set back.
  now = max(clock, satellite.latest().from)
  horizon = max(now + look_ahead, (passes.last()?.pass.slot.end() else 0) + day)
  timeline = Timeline(satellite.entries, contacts(passes, now), max(horizon, now + furthest))
  Forecast { now, horizon, stakes: passes_at_stake(timeline, now, horizon), timeline }
}

fn contacts(passes: [NumberedPass], now: Minute) -> List<Contact> {
  all = passes.map(it => {
    from = it.pass.slot.start
    Contact { pass_id: it.id, from, to: from + it.pass.working_minutes(now) }
  })

  all.filter(contact => contact.from < contact.to)
}

fn passes_at_stake(timeline: Timeline, now: Int, horizon: Int) -> Map<Text, Grains> {
  // No entry is later than now, so storage keeps its size through all of these.
  ahead = timeline.from(now)
  var found = Map<Text, Grains>()
  for i, stake in stakes(ahead[0].start, ahead.map(span => span.flow_until(horizon))) {
    if stake > 0 and ahead[i].pass_id is some(id) { found[id] = stake }
  }

  found
}

// `lost` is what has overflowed so far, and `at_risk` is what will within `look_ahead`. That and
// `overflows_at` take every listed pass to work.
pub data Outlook {
  capacity: Grains,
  backlog: Grains,
  lost: Grains,
  at_risk: Grains,
  overflows_at: Int?,
}

pub fn Forecast.outlook(self) -> Outlook {
  held = @timeline.storage_at(@now)
  Outlook {
    capacity: held.capacity,
    backlog: held.backlog,
    lost: held.lost,
    at_risk: @timeline.storage_at(@now + look_ahead).lost - held.lost,
    overflows_at: @timeline.next_overflow(@now),
  }
}
