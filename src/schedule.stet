// The passes of every satellite that the caller may see.
import server/backend { Now, User }
import ../share/minutes { day, minute_of }
import ./access
import ./state { State }
import ./tracking { track, track_fleet }

pub type PassRow = tracking.PassRow

// A pass without a report is listed however old it is, and one with a report for this long.
const history = 30 * day

export query list(user: User, db: State, now: Now) -> List<PassRow> {
  since = minute_of(now) - history
  rows = track_fleet(db, access.caller(user), now).flat_map(tracked => {
    tracked.rows(db, (it, stage) => stage is not :reported or it.pass.slot.start >= since)
  })

  rows.sorted_by(row => row.slot.start)
}

// Gives none once the pass has been canceled, so that a dialog that shows it can say so.
export query one(user: User, db: State, now: Now, id: Text) -> PassRow? {
  found = try access.open_pass(db, access.caller(user), id)
  track(db, found.satellite, now).rows(db, (it, _) => it.id == id).first()
}
