// What a satellite's figures and passes and the station's closures say about its storage, as of one
// minute.
part proofs/forecast

import ../share/amounts { Grains }
import ../share/figures { Figures }
import ../share/minutes { Minute, day }
import ./basis { Basis }
import ./model { Held, Link, Replay, are_apart, have_own_ids, held_in }
import ./past
import ./records { Downtimes, NumberedPass, Satellite }
import ./stakes { loss, loss_missing, stakes }
import ./storage { Flow }
import ./timeline { Span, Timeline, are_joined, are_last_pieces }

// Losses are looked for this far ahead, and for at least a day after each listed pass.
const look_ahead = 3 * day

// An overflow that's further off than this isn't given a time.
const furthest = 365 * day

// `stakes` has, by id, each pass that can't be missed, and how much more is lost by `horizon` if it
// is.
pub type Forecast {
  pub readonly now: Minute,
  pub readonly horizon: Int,
  pub readonly timeline: Timeline,
  pub readonly stakes: Map<Text, Grains>,
}
  claim @timeline.latest_from() <= @now and @now == @timeline.replay.link.now
  claim @now + 365 * day <= @timeline.until and @horizon < @timeline.until
  claim @horizon == @timeline.replay.link.horizon() and are_apart(@timeline.replay.link.passes)
  // A pass is marked exactly when missing it, and no other, would lose more data.
  claim if have_own_ids(@timeline.replay.link.passes) {
    are_stakes(@stakes, @timeline.replay, @horizon)
  }

pub spec fn are_stakes(found: Map<Text, Grains>, replay: Replay, horizon: Int) -> Bool {
  replay.entries.size > 0
    and every it in replay.link.passes { found.get(it.id) == replay.stake_in(it, horizon) }
}

pub fn Forecast.new(given: Basis) -> Forecast {
  proved require given.is_sound()
  claim identical(result.timeline.replay, given.replay())
  claim result.timeline.since == given.history.past.gauge.minute

  // The latest entry is only ahead of the clock if that has been set back.
  now = max(given.now, given.satellite.latest().from)
  basis = Basis { ..given, now }
  horizon = max(now + look_ahead, (basis.history.recent.last()?.pass.slot.end() else 0) + day)
  timeline = Timeline(basis, max(horizon + 1, now + furthest))
  Forecast { now, horizon, stakes: stakes_of(basis, timeline, horizon), timeline }
}

// `timeline` is the one that was made from `basis`.
fn stakes_of(basis: Basis, timeline: Timeline, horizon: Int) -> Map<Text, Grains> {
  spec replay = timeline.replay
  proved require basis.is_sound() and identical(replay, basis.replay())
  proved require timeline.latest_from() <= basis.now
    and horizon == replay.link.horizon()
    and horizon < timeline.until
  claim if have_own_ids(replay.link.passes) { are_stakes(result, replay, horizon) }

  Basis { satellite, history, closed, now } = basis
  var found = passes_at_stake(timeline, now, horizon)

  // If figures were entered during the pass that's under way, the spans ahead only have the rest of
  // it. Missing it changes what came before them too, so it gets a timeline of its own.
  split = history.recent.first_where(it => {
    start = it.pass.slot.start
    start < satellite.latest().from and now < start + it.pass.working_minutes(closed, now)
  })

  if split is some(it) {
    cost = lost_without(basis, it.id, horizon) - timeline.storage_at(horizon).lost
    if cost > 0 { found[it.id] = cost } else { _ = found.swap_remove(it.id) }
  }

  found
}

// All that's lost by `horizon` if the pass `id` sends nothing.
fn lost_without(basis: Basis, id: Text, horizon: Int) -> Grains {
  spec missing = Replay { ..basis.replay(), link: Link { ..basis.replay().link, missed: id } }
  spec is_recent = every it in basis.history.past.passes { it.id != id }
  proved require basis.is_sound() and basis.satellite.latest().from <= basis.now <= horizon
  claim if is_recent { result == missing.at(horizon).lost }

  others = basis.history.keeping(it => it.id != id)
  without = Timeline(Basis { ..basis, history: others }, horizon + 1)
  prove if is_recent { missing.at(horizon) == without.replay.at(horizon) } by {
    missing_is_unlisted(missing, without.replay.link, horizon)
  }

  without.storage_at(horizon).lost
}

// This is right for every pass but one that's split by the latest entry.
fn passes_at_stake(timeline: Timeline, now: Int, horizon: Int) -> Map<Text, Grains> {
  spec replay = timeline.replay
  proved require timeline.latest_from() <= now
    and now == replay.link.now
    and replay.link.missed is none
  proved require are_apart(replay.link.passes)
    and horizon == replay.link.horizon()
    and horizon <= timeline.until
  claim every it in replay.link.passes {
    if have_own_ids(replay.link.passes) and not is_split(it, replay) {
      result.get(it.id) == replay.stake_in(it, horizon)
    }
  }

  // No entry is later than now, so storage keeps its size through all of these.
  ahead = timeline.from(now)
  flows = ahead.map(span => span.flow_until(horizon))
  costs = stakes(ahead[0].start, flows)
  var found = Map<Text, Grains>()
  for i, cost in costs {
    invariant every id: Text {
      if found.get(id) is some(stake) {
        any j in 0..i { ahead[j].pass_id == id and costs[j] == stake and stake > 0 }
      }
    }

    invariant every j in 0..i {
      if costs[j] > 0 and ahead[j].pass_id is some(id) { found.has(id) }
    }

    if cost > 0 and ahead[i].pass_id is some(id) { found[id] = cost }
  }

  spec view = Ahead { spans: ahead, flows, replay, until: timeline.until, horizon }
  prove every it in replay.link.passes {
    if have_own_ids(replay.link.passes) and not is_split(it, replay) {
      found.get(it.id) == replay.stake_in(it, horizon)
    }
  } by {
    prove view.is_sound()
    prove every i in 0..ahead.size {
      if ahead[i].pass_id == it.id {
        costs[i] == replay.cost_of_missing(it.id, horizon) and now < replay.link.works_until(it)
      }
    } by {
      span_has_stake(view, it, i)
    }

    if every span in ahead { span.pass_id != it.id } { no_span_no_stake(view, it) }
  }

  found
}

// `lost` is what has overflowed so far, and `at_risk` is what will within `look_ahead`. That and
// `overflows_at` take every listed pass to work until the station closes.
pub data Outlook {
  capacity: Grains,
  backlog: Grains,
  lost: Grains,
  at_risk: Grains,
  overflows_at: Int?,
}

pub spec fn Outlook.is_true_of(self, replay: Replay) -> Bool {
  if replay.entries.size == 0 { return false }
  now = replay.link.now
  held = replay.at(now)
  (@capacity, @backlog, @lost) == (held.capacity, held.backlog, held.lost)
    and @at_risk == replay.at(now + 3 * day).lost - held.lost
    and replay.is_next_overflow(@overflows_at)
}

pub fn Forecast.outlook(self) -> Outlook {
  claim result.is_true_of(@timeline.replay)

  proof model.losses_stay(@timeline.replay, @now, @now + furthest)
  proof model.losses_stay(@timeline.replay, @now + furthest, @timeline.until)
  held = @timeline.storage_at(@now)
  Outlook {
    capacity: held.capacity,
    backlog: held.backlog,
    lost: held.lost,
    at_risk: @timeline.storage_at(@now + look_ahead).lost - held.lost,
    overflows_at: @timeline.next_overflow(@now),
  }
}
