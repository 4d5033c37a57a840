// The passes of every satellite that the caller may see.
import calls
import server/backend { Now, User }
import ../share/minutes { day, minute_of }
import ./access { Opened }
import ./model { Replay }
import ./state { Names, State }
import ./tracking { Tracked, has_row, is_saved_replay, track }

pub type PassRow = tracking.PassRow

// The row is of a satellite that the user may see, and is marked as the replay of what's saved
// says.
spec fn is_right(row: PassRow, user: User, db: State, now: Now) -> Bool {
  access.caller(user).may_see(db, row.satellite_id) and any replay: Replay {
    is_saved_replay(replay, db, row.satellite_id, minute_of(now)) and row.is_true_of(replay)
  }
}

// The pass is of a satellite that the user may see, and hasn't been reported on.
spec fn is_open(db: State, user: User, id: Str) -> Bool {
  (some(row), some(pass)) = (db.passes.row(id), db.pass_row(id)) else return false
  access.caller(user).may_see(db, row.owner) and pass.report is none
}

// Much more than this wouldn't fit in a request's memory.
const max_listed = 350_000

spec fn rows_of(fleet: [Opened], db: State, now: Now) -> [PassRow] {
  require every it in fleet { it.is_saved_in(db) }

  fleet.flat_map(it => recent_rows(db.names, track(db, it, now)))
}

export query list(user: User, db: State, now: Now) -> List<PassRow> {
  claim succeeds == (rows_of(access.fleet(db, access.caller(user)), db, now).size <= max_listed)
  claim if succeeds {
    every row in result { is_right(row, user, db, now) }
  }

  claim if succeeds {
    every id: Text {
      if is_open(db, user, id) {
        any row in result { row.id == id }
      }
    }
  }

  var rows = List<PassRow>()
  for satellite in access.fleet(db, access.caller(user)) {
    rows.append(recent_rows(db.names, track(db, satellite, now)))
    if rows.size > max_listed {
      fail calls.invalid(
        "There are too many passes to list them all here. Each satellite's own screen has its passes."
      )
    }
  }

  rows.sort_by(row => row.slot.start)
  rows
}

// A pass without a report is listed however old it is, and one with a report for 30 days.
pub fn recent_rows(names: Names, tracked: Tracked) -> List<PassRow> {
  proved require tracked.is_whole()
  claim every row in result {
    row.satellite_id == tracked.satellite.id and row.is_true_of(tracked.replay())
  }

  claim every it in tracked.passes {
    if it.pass.report is none { has_row(result, it) }
  }

  since = tracked.forecast.now - 30 * day
  tracked.rows(names, (it, stage) => stage is not :reported or it.pass.slot.start >= since)
}

// Gives none once the pass has been canceled, so that a dialog that shows it can say so.
export query one(user: User, db: State, now: Now, id: Text) -> PassRow? {
  claim succeeds and if result is some(row) { row.id == id and is_right(row, user, db, now) }

  found = try access.open_pass(db, access.caller(user), id)
  track(db, found.satellite, now).rows(db.names, (it, _) => it.id == id).first()
}
