// The passes of every satellite that the caller may see.
import calls
import server/backend { Now, User }
import ../share/minutes { minute_of }
import ../share/shown_pass { PassRow }
import ./access { Opened }
import ./model { Replay }
import ./pasting { Upcoming }
import ./records { NumberedPass }
import ./state { Names, State }
import ./tracking { Tracked, has_row, is_saved_replay, is_true_row, listed_for, track }

// The row is of that satellite, and is marked as the replay of what's saved says.
spec fn is_row_on(row: PassRow, db: State, satellite_id: Str, now: Now) -> Bool {
  row.satellite_id == satellite_id and any replay: Replay {
    is_saved_replay(replay, db, satellite_id, minute_of(now)) and is_true_row(row, replay)
  }
}

spec fn is_right(row: PassRow, user: User, db: State, now: Now) -> Bool {
  access.caller(user).may_see(db, row.satellite_id) and is_row_on(row, db, row.satellite_id, now)
}

// The rows have each of that satellite's passes that hasn't been reported on.
spec fn has_open_passes(rows: [PassRow], db: State, satellite_id: Str) -> Bool {
  every id: Text {
    if db.passes.row(id)?.owner == satellite_id and db.pass_row(id)?.report is none {
      any row in rows { row.id == id }
    }
  }
}

// The pass is of a satellite that the user may see, and hasn't been reported on.
spec fn is_open(db: State, user: User, id: Str) -> Bool {
  (some(row), some(pass)) = (db.passes.row(id), db.pass_row(id)) else return false
  access.caller(user).may_see(db, row.owner) and pass.report is none
}

// Much more than this wouldn't fit in a request's memory.
const max_listed = 350_000

export query list(user: User, db: State, now: Now) -> List<PassRow> {
  claim succeeds == (rows_of(access.fleet(db, access.caller(user)), db, now).size <= max_listed)
  claim if succeeds {
    every row in result { is_right(row, user, db, now) }
  }

  claim if succeeds {
    every id: Text {
      if is_open(db, user, id) {
        any row in result { row.id == id }
      }
    }
  }

  rows = rows_within_limit(db, access.fleet(db, access.caller(user)), now) else fail calls.invalid(
    "There are too many passes to list them all here. Each satellite's own screen has its passes."
  )

  rows.sorted_by(row => row.slot.start)
}

// This gives up as soon as there are too many.
pub fn rows_within_limit(db: State, fleet: [Opened], now: Now) -> List<PassRow>? {
  proved require every it in fleet { it.is_saved_in(db) }
  claim (result is none) == (rows_of(fleet, db, now).size > max_listed)
  claim if result is some(found) { identical(found, rows_of(fleet, db, now)) }
  claim if result is some(found) {
    every row in found {
      any it in fleet { is_row_on(row, db, it.id, now) }
    }
  }

  claim if result is some(found) {
    every it in fleet { has_open_passes(found, db, it.id) }
  }

  var rows = List<PassRow>()
  for done, satellite in fleet {
    invariant identical(rows, rows_of(fleet[..done], db, now)) and rows.size <= max_listed
    invariant every row in rows {
      any it in fleet { is_row_on(row, db, it.id, now) }
    }

    invariant every it in fleet[..done] { has_open_passes(rows, db, it.id) }

    rows.append(rows_on(db, satellite, now))
    if rows.size > max_listed {
      proof flat_map_join(fleet[..done + 1], fleet[done + 1..], it => rows_on(db, it, now))
      return none
    }
  }

  rows
}

pub spec fn rows_of(fleet: [Opened], db: State, now: Now) -> [PassRow] {
  require every it in fleet { it.is_saved_in(db) }

  fleet.flat_map(it => rows_on(db, it, now))
}

pub fn rows_on(db: State, satellite: Opened, now: Now) -> List<PassRow> {
  proved require satellite.is_saved_in(db)
  claim every row in result { is_row_on(row, db, satellite.id, now) }
  claim has_open_passes(result, db, satellite.id)

  recent_rows(db.names, track(db, satellite, now))
}

// A pass without a report is listed however old it is, and one with a report for 30 days.
pub fn recent_rows(names: Names, tracked: Tracked) -> List<PassRow> {
  proved require tracked.is_whole()
  claim every row in result {
    row.satellite_id == tracked.satellite.id and is_true_row(row, tracked.replay())
  }

  claim every it in tracked.replay().link.passes {
    if it.pass.report is none { has_row(result, it) }
  }

  since = tracked.forecast.now - listed_for
  tracked.rows(names, (it, stage) => stage is not :reported or it.pass.slot.start >= since)
}

// This only gives pasting.stet's `upcoming` the address that callers know.
export query list_upcoming(user: User, db: State, now: Now) -> List<Upcoming> {
  pasting.upcoming(db, access.caller(user), minute_of(now))
}

// Gives none once the pass has been canceled, so that a dialog that shows it can say so.
export query one(user: User, db: State, now: Now, id: Text) -> PassRow? {
  claim succeeds and if result is some(row) { row.id == id and is_right(row, user, db, now) }

  found = try access.open_pass(db, access.caller(user), id)
  track(db, found.satellite, now).row(db.names, NumberedPass { id, pass: found.saved })
}
