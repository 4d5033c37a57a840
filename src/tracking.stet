// A satellite with its passes and its forecast, from which each screen's answer is made.
import fields
import time
import ../share/amounts { Grains }
import ../share/minutes { date_of, minute_of }
import ../share/slots { Outcome, Slot, Stage }
import ./access { Caller, Opened }
import ./account
import ./forecast { Forecast }
import ./records { NumberedPass }
import ./state { State }

pub check Tracked {
  pub readonly satellite: Opened,
  pub readonly passes: List<NumberedPass>,
  pub readonly forecast: Forecast,
}

pub fn track(db: State, take satellite: Opened, now: Moment) -> Tracked {
  passes = satellite.passes(db)
  Tracked { forecast: Forecast(satellite.saved, passes, minute_of(now)), satellite, passes }
}

pub fn track_fleet(db: State, asking: Caller, now: Moment) -> List<Tracked> {
  access.fleet(db, asking).map(satellite => track(db, satellite, now))
}

// A pass as it's shown. `stake` is how much more is lost by `horizon` if it's missed, if any is.
pub data PassRow {
  key id: Text,
  satellite_id: Text,
  satellite: Text,
  slot: Slot,
  stage: Stage,
  stake: Grains?,
  horizon: time.Date,
  outcome: Outcome?,
  reporter: Text,
}

pub PassRow is fields.Fields

// In the order of their times.
pub fn Tracked.rows(self, db: State, is_wanted: fn(NumberedPass, Stage) -> Bool) -> List<PassRow> {
  var rows = List<PassRow>()
  for it in @passes {
    stage = it.pass.stage(@forecast.now)
    if not is_wanted(it, stage) { continue }
    rows.push(PassRow {
      id: it.id,
      satellite_id: @satellite.id,
      satellite: @satellite.saved.naming.name,
      slot: it.pass.slot,
      stage,
      stake: @forecast.stakes.get(it.id),
      horizon: date_of(@forecast.horizon),
      outcome: it.pass.report?.outcome,
      reporter: account.name_of(db, it.pass.report?.reporter_id else ""),
    })
  }

  rows
}
