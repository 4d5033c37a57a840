// A satellite with its passes and its forecast, from which each screen's answer is made.
import ../share/minutes { date_of, day, minute_of }
import ../share/shown_pass { PassRow, Shortened }
import ../share/slots { Stage }
import ./access { Opened }
import ./account
import ./basis { Basis }
import ./forecast { Forecast }
import ./model { Replay, are_apart, have_own_ids, replay_of }
import ./past { History }
import ./records { Downtimes, NumberedPass }
import ./state { Names, State, are_downtimes, downtimes }

// How long a pass that has a report is listed.
pub const listed_for = 30 * day

// The history's recent passes are those that start within `listed_for` of now, or later.
pub check Tracked {
  pub readonly satellite: Opened,
  pub readonly history: History,
  pub readonly closed: Downtimes,
  pub readonly forecast: Forecast,
}

// What its forecast was made from.
pub fn Tracked.basis(self) -> Basis {
  Basis { satellite: @satellite.saved, history: @history, closed: @closed, now: @forecast.now }
}

// The replay is of that satellite's saved figures, of all its saved passes and no others, and of
// the saved closures.
pub spec fn is_saved_replay(replay: Replay, db: State, id: Str, clock: Int) -> Bool {
  saved = db.satellite_row(id) else return false
  (passes, closed) = (replay.link.passes, replay.link.closed)
  db.has_just_passes(id, passes)
    and are_apart(passes)
    and are_downtimes(closed, db.closures, none)
    and identical(replay, replay_of(saved.entries, passes, closed, clock))
}

pub spec fn Tracked.replay(self) -> Replay { @forecast.timeline.replay }

pub spec fn Tracked.is_whole(self) -> Bool {
  @basis().is_sound()
    and identical(@replay(), @basis().replay())
    and @forecast.timeline.since == @history.past.gauge.minute
    and identical(@history.overdue, @history.past.passes.filter(it => it.pass.report is none))
    and have_own_ids(@replay().link.passes)
}

pub spec fn Tracked.is_saved_in(self, db: State, clock: Int) -> Bool {
  @is_whole()
    and @satellite.is_saved_in(db)
    and is_saved_replay(@replay(), db, @satellite.id, clock)
}

// The proofs in privacy.stet need to know that equal records get the very same forecast, so a claim
// has to name the call that makes it. A claim knows nothing of a call that may not return, as this
// one could run out of memory. Wrapped in an optional, it's none in just that case.
fn forecast_of(basis: Basis) -> Forecast? {
  proved require basis.is_sound()

  Forecast(basis)
}

// It's made from the satellite's saved records, the closures and the time, and from nothing else.
pub spec fn Tracked.is_tracked_in(self, db: State, now: Moment) -> Bool {
  since = minute_of(now) - listed_for
  @is_saved_in(db, minute_of(now))
    and @history.is_split_at(since, @satellite.saved.entries)
    and identical(@closed, downtimes(db.closures))
    and @history.past.gauge.minute <= max(0, since + day)
    and identical(some(@forecast), forecast_of(Basis { ..@basis(), now: minute_of(now) }))
}

// A whole fleet's passes needn't fit in a request's memory, so track one satellite at a time, and
// keep just what's shown of it.
pub fn track(db: State, take satellite: Opened, now: Moment) -> Tracked {
  proved require satellite.is_saved_in(db)
  claim identical(result.satellite, old satellite) and result.is_tracked_in(db, now)

  history = satellite.history(db, minute_of(now) - listed_for)
  closed = downtimes(db.closures)
  forecast = Forecast(Basis { satellite: satellite.saved, history, closed, now: minute_of(now) })
  Tracked { satellite, history, closed, forecast }
}

pub spec fn is_unreported(it: NumberedPass, now: Int) -> Bool {
  it.pass.report is none and it.pass.slot.start + it.pass.slot.minutes <= now
}

// The row is of one of the replay's passes, and has that pass's report, first length and marks.
pub spec fn is_true_row(row: PassRow, replay: Replay) -> Bool {
  opaque

  replay.entries.size > 0 and any it in replay.link.passes {
    row.id == it.id
      and row.slot == it.pass.slot
      and row.outcome == it.pass.report?.outcome
      and row.shortened?.first_minutes == it.pass.shortening?.first_minutes
      and (row.stage is :unreported) == is_unreported(it, replay.link.now)
      and (row.stage is :reported) == (it.pass.report is not none)
      and (row.stage is :upcoming)
        == (it.pass.report is none and replay.link.now < it.pass.slot.start)
      and row.counted == replay.link.works_until(it) - it.pass.slot.start
      and row.is_closed == replay.link.is_shut_out(it)
      and row.horizon == date_of(replay.link.horizon())
      and row.stake == replay.stake_in(it, replay.link.horizon())
  }
}

pub spec fn has_row(rows: [PassRow], it: NumberedPass) -> Bool {
  any row in rows { row.id == it.id }
}

// Of the passes that are recent or have no report, in the order of their times. This gets the names
// alone, so it has no way to another satellite.
pub fn Tracked.rows(
  self,
  names: Names,
  is_wanted: fn(NumberedPass, Stage) -> Bool,
) -> List<PassRow> {
  proved require @is_whole()
  claim every row in result {
    row.satellite_id == @satellite.id and is_true_row(row, @replay())
  }

  claim every it in @history.overdue + @history.recent {
    has_row(result, it) == is_wanted(it, it.pass.stage(@forecast.now))
  }

  var rows = List<PassRow>()
  for it in @history.overdue {
    if is_wanted(it, it.pass.stage(@forecast.now)) { rows.push(@row(names, it)) }
  }

  for it in @history.recent {
    if is_wanted(it, it.pass.stage(@forecast.now)) { rows.push(@row(names, it)) }
  }

  rows
}

pub fn Tracked.row(self, names: Names, it: NumberedPass) -> PassRow {
  proved require @is_whole() and @replay().link.passes.has(it)
  claim result.id == it.id
    and result.satellite_id == @satellite.id
    and is_true_row(result, @replay())

  PassRow {
    id: it.id,
    satellite_id: @satellite.id,
    satellite: @satellite.saved.naming.name,
    slot: it.pass.slot,
    stage: it.pass.stage(@forecast.now),
    counted: it.pass.working_minutes(@closed, @forecast.now),
    is_closed: it.pass.is_shut_out(@closed, @forecast.now),
    stake: @forecast.stakes.get(it.id),
    horizon: date_of(@forecast.horizon),
    outcome: it.pass.report?.outcome,
    reporter: account.name_of(names, it.pass.report?.reporter_id else ""),
    shortened: it.pass.shortening.map(record => Shortened {
      first_minutes: record.first_minutes,
      shortener: account.name_of(names, record.shortener_id),
    }),
  }
}
