// The passes of every satellite that the caller may see.
import server/backend { Now, User }
import ../share/minutes { day }
import ./access
import ./state { State }
import ./tracking { Tracked, track, track_fleet }

pub type PassRow = tracking.PassRow

export query list(user: User, db: State, now: Now) -> List<PassRow> {
  fleet = track_fleet(db, access.caller(user), now)
  fleet.flat_map(tracked => recent_rows(db, tracked)).sorted_by(row => row.slot.start)
}

// A pass without a report is listed however old it is, and one with a report for 30 days.
pub fn recent_rows(db: State, tracked: Tracked) -> List<PassRow> {
  since = tracked.forecast.now - 30 * day
  tracked.rows(db, (it, stage) => stage is not :reported or it.pass.slot.start >= since)
}

// Gives none once the pass has been canceled, so that a dialog that shows it can say so.
export query one(user: User, db: State, now: Now, id: Text) -> PassRow? {
  found = try access.open_pass(db, access.caller(user), id)
  track(db, found.satellite, now).rows(db, (it, _) => it.id == id).first()
}
