// How a representative keeps a satellite's figures up to date.
import calls { Edit, Seen }
import server/backend { Tx }
import ../share/figures { Figures, Update }
import ../share/minutes { Minute, Utc, day, minute_of, time_text }
import ./access
import ./records { Entry, max_updates_a_day }
import ./state { State }

// Figures that are dated further back than this most likely have a slip in the month or the year.
const oldest_figures_days = 30

// The update takes effect from its time on, so what the forecast said of the past stays as it was.
export mutation add(edit db: State, edit tx: Tx, id: Text, change: Edit<Update>) -> Update {
  found = access.satellite_to_edit(db, access.writer(tx), id)
  latest = found.saved.latest()
  Update { figures, as_of } = change.over(latest.figures.unchanged())
  from = start_of_entry(as_of, minute_of(tx.now))
  if from < latest.from {
    fail calls.invalid(
      "Choose a time from {time_text(latest.from)} on, when the last update began."
    )
  }

  var satellite = copy found.saved
  satellite.entries.push(Entry { id: tx.new_id(), from, figures })
  if satellite.recent_updates() > max_updates_a_day {
    fail calls.invalid(
      "A satellite can have {max_updates_a_day} updates in a day. Correct the last one instead."
    )
  }

  found.save(edit db, satellite)
  figures.unchanged()
}

pub fn start_of_entry(as_of: Utc?, now: Minute) -> Minute {
  from = as_of?.minute else now
  if from > now {
    fail calls.invalid("That time hasn't come yet. It's {time_text(now)} UTC.")
  }

  if from < now - oldest_figures_days * day {
    fail calls.invalid("That's more than {oldest_figures_days} days ago. Check the date.")
  }

  from
}

// This is for a slip, so the estimate is worked out again as if the entry had always said this.
export mutation correct(
  edit db: State,
  edit tx: Tx,
  id: Text,
  entry_id: Text,
  change: Edit<Figures>,
) -> Figures {
  found = access.satellite_to_edit(db, access.writer(tx), id)
  var satellite = copy found.saved
  at = position(satellite.entries, entry_id)
  figures = change.over(satellite.entries[at].figures)
  satellite.entries[at].figures = figures
  found.save(edit db, satellite)
  figures
}

export mutation remove(edit db: State, edit tx: Tx, id: Text, seen: Seen<Entry>) {
  found = access.satellite_to_edit(db, access.writer(tx), id)
  var satellite = copy found.saved
  at = position(satellite.entries, seen.value.id)
  seen.check_unchanged(satellite.entries[at])
  if satellite.entries.size == 1 {
    fail calls.invalid("Those are the satellite's only figures, so correct them instead.")
  }

  _ = satellite.entries.remove(at)
  found.save(edit db, satellite)
}

fn position(entries: [Entry], id: Str) -> Size {
  entries.find_where(it => it.id == id)
    else fail calls.not_found("Those figures have been removed.")
}
