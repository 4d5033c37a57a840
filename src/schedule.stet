// The passes of every satellite that the caller may see.
import server/backend { Now, User }
import ../share/minutes { day, minute_of }
import ./access
import ./model { Replay }
import ./state { Names, State }
import ./tracking { Tracked, has_row, is_saved_replay, track, track_fleet }

pub type PassRow = tracking.PassRow

// The row is of a satellite that the user may see, and is marked as the replay of what's saved
// says.
spec fn is_right(row: PassRow, user: User, db: State, now: Now) -> Bool {
  access.caller(user).may_see(db, row.satellite_id) and any replay: Replay {
    is_saved_replay(replay, db, row.satellite_id, minute_of(now)) and row.is_true_of(replay)
  }
}

// The pass is of a satellite that the user may see, and hasn't been reported on.
spec fn is_open(db: State, user: User, id: Str) -> Bool {
  (some(row), some(pass)) = (db.passes.row(id), db.pass_row(id)) else return false
  access.caller(user).may_see(db, row.owner) and pass.report is none
}

export query list(user: User, db: State, now: Now) -> List<PassRow> {
  claim succeeds and every row in result { is_right(row, user, db, now) }
  claim succeeds and every id: Text {
    if is_open(db, user, id) {
      any row in result { row.id == id }
    }
  }

  merged_rows(db.names, track_fleet(db, access.caller(user), now))
}

fn merged_rows(names: Names, fleet: [Tracked]) -> List<PassRow> {
  proved require every tracked in fleet { tracked.is_whole() }
  claim every row in result {
    any tracked in fleet {
      row.satellite_id == tracked.satellite.id and row.is_true_of(tracked.replay())
    }
  }

  claim every tracked in fleet {
    every it in tracked.passes {
      if it.pass.report is none { has_row(result, it) }
    }
  }

  fleet.flat_map(tracked => recent_rows(names, tracked)).sorted_by(row => row.slot.start)
}

// A pass without a report is listed however old it is, and one with a report for 30 days.
pub fn recent_rows(names: Names, tracked: Tracked) -> List<PassRow> {
  proved require tracked.is_whole()
  claim every row in result {
    row.satellite_id == tracked.satellite.id and row.is_true_of(tracked.replay())
  }

  claim every it in tracked.passes {
    if it.pass.report is none { has_row(result, it) }
  }

  since = tracked.forecast.now - 30 * day
  tracked.rows(names, (it, stage) => stage is not :reported or it.pass.slot.start >= since)
}

// Gives none once the pass has been canceled, so that a dialog that shows it can say so.
export query one(user: User, db: State, now: Now, id: Text) -> PassRow? {
  claim succeeds and if result is some(row) { row.id == id and is_right(row, user, db, now) }

  found = try access.open_pass(db, access.caller(user), id)
  track(db, found.satellite, now).rows(db.names, (it, _) => it.id == id).first()
}
