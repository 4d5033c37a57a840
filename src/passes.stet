// What operators do with one pass at a time.
import calls { Edit, Seen }
import server/backend { Tx }
import server/private_rows { Private }
import ../share/minutes { Minute, minute_of, time_text }
import ../share/paste { KnownPass, Paste, max_pasted_lines, read_slot }
import ../share/shown_pass { Cancelable, Reportable }
import ../share/slots { Outcome, Slot, Timing }
import ./access { Opened }
import ./model { Replay }
import ./pasting { PasteCounts }
import ./proofs/hiding { hides_nothing, less_link_hides_nothing }
import ./records { Pass, Report, Shortening }
import ./state { State }
import ./tracking { is_saved_replay, track }

// `is_past` says that the operator knows that the pass has ended, and is listing it late.
export mutation add(
  edit db: State,
  edit tx: Tx,
  satellite_id: Text,
  timing: Timing,
  is_past: Bool,
) -> Text {
  satellite = access.satellite_to_schedule(db, access.writer(tx), satellite_id)
  (slot, now, id) = (timing.slot(), minute_of(tx.now), tx.new_id())
  if not is_past and slot.end() <= now {
    fail calls.invalid(
      "That pass is already over. Check its date, or tick the box to list it late."
    )
  }

  if objection(db, satellite, id, slot, now) is some(reason) { fail calls.invalid(reason) }
  db.passes.insert(id, Private(satellite.id, Pass { slot }))
  id
}

export mutation move(edit db: State, edit tx: Tx, id: Text, change: Edit<Timing>) -> Timing {
  found = access.pass_to_change(db, access.writer(tx), id)
  now = minute_of(tx.now)
  check_not_begun(found.saved, now)
  slot = change.over(found.saved.slot.timing()).slot()
  if slot.start <= now {
    fail calls.invalid("A pass can only be moved to a time that's to come.")
  }

  if objection(db, found.satellite, id, slot, now) is some(reason) { fail calls.invalid(reason) }
  db.passes.put(id, Private(found.satellite.id, Pass { slot }))
  slot.timing()
}

export mutation cancel(edit db: State, edit tx: Tx, id: Text, seen: Seen<Cancelable>) {
  // Nobody cancels a pass that can't be missed in the belief that it's spare or closed.
  claim if succeeds and not seen.value.is_critical {
    (old db).passes.row(id) is some(row) and any replay: Replay {
      is_saved_replay(replay, old db, row.owner, minute_of(old tx.now))
        and every it in replay.link.passes {
          if it.id == id { replay.stake_in(it, replay.link.horizon()) is none }
        }
    }
  }

  found = access.pass_to_change(db, access.writer(tx), id)
  check_not_begun(found.saved, minute_of(tx.now))
  tracked = track(db, found.satellite, tx.now)
  seen.check_unchanged(Cancelable {
    slot: found.saved.slot,
    is_critical: tracked.forecast.stakes.has(id),
    is_closed: found.saved.is_shut_out(tracked.closed, tracked.forecast.now),
  })

  db.passes.remove(id)
}

// This also corrects an earlier report, whoever made it.
export mutation report(
  edit db: State,
  edit tx: Tx,
  id: Text,
  seen: Seen<Reportable>,
  outcome: Outcome,
) {
  // Staff can always report on a pass that's over, unless it has changed since they saw it.
  claim succeeds
    == (access.writer(old tx).is_staff()
      and (old db).passes.row(id) is some(row)
      and (old db).satellites.row(row.owner) is not none
      and (old db).pass_row(id) is some(was)
      and seen.value == Reportable { slot: was.slot, outcome: was.report?.outcome }
      and was.slot.start + was.slot.minutes <= minute_of(old tx.now)
      and outcome.worked <= was.slot.minutes)
  claim if succeeds {
    (old db).pass_row(id) is some(was)
      and db.pass_row(id) is some(saved)
      and saved.report == Report { outcome, reporter_id: old tx.user_id }
      and (saved.slot, saved.shortening) == (was.slot, was.shortening)
      and db.passes.differs_only_at(old db.passes, id)
  }

  found = access.pass_to_change(db, access.writer(tx), id)
  slot = found.saved.slot
  seen.check_unchanged(Reportable { slot, outcome: found.saved.report?.outcome })
  if minute_of(tx.now) < slot.end() {
    fail calls.invalid("That pass isn't over until {time_text(slot.end())} UTC.")
  }

  if outcome.worked > slot.minutes {
    length = slot.minutes.with_noun("minute", "minutes")
    fail calls.invalid("The pass only had {length}.", field: "worked")
  }

  reported = Pass { ..found.saved, report: Report { outcome, reporter_id: tx.user_id } }
  db.passes.put(id, Private(found.satellite.id, reported))
}

// `minutes` is the true length of a pass that was listed too long.
export mutation shorten(
  edit db: State,
  edit tx: Tx,
  id: Text,
  seen: Seen<Reportable>,
  minutes: Int,
) {
  // Staff can always shorten a pass that has begun, down to the minutes that worked, unless it has
  // changed since they saw it.
  claim succeeds
    == (access.writer(old tx).is_staff()
      and (old db).passes.row(id) is some(row)
      and (old db).satellites.row(row.owner) is not none
      and (old db).pass_row(id) is some(was)
      and seen.value == Reportable { slot: was.slot, outcome: was.report?.outcome }
      and (was.slot.start <= minute_of(old tx.now)
        or was.report is not none
        or was.shortening is not none)
      and 1 <= minutes < was.slot.minutes
      and (was.report?.outcome.worked else 0) <= minutes)
  claim if succeeds {
    (old db).pass_row(id) is some(was)
      and db.pass_row(id) is some(saved)
      and (saved.slot.start, saved.report) == (was.slot.start, was.report)
      and saved.slot.minutes == minutes
      and saved.shortening == Shortening {
        first_minutes: was.shortening?.first_minutes else was.slot.minutes,
        shortener_id: old tx.user_id,
      }
      and db.passes.differs_only_at(old db.passes, id)
  }

  claim if succeeds { hides_nothing(old db, db) }

  found = access.pass_to_change(db, access.writer(tx), id)
  Pass { slot, report, shortening } = found.saved
  seen.check_unchanged(Reportable { slot, outcome: report?.outcome })
  if not found.saved.has_begun(minute_of(tx.now)) {
    fail calls.invalid("That pass hasn't begun, so move it instead.")
  }

  allowed = slot.shorter_lengths(report?.outcome)
  if not allowed.has(minutes) { fail calls.invalid(allowed.advice(), field: "minutes") }

  first_minutes = shortening?.first_minutes else slot.minutes
  shortened = Pass {
    slot: Slot { ..slot, minutes },
    report,
    shortening: Shortening { first_minutes, shortener_id: tx.user_id },
  }

  db.passes.put(id, Private(found.satellite.id, shortened))
  proof less_link_hides_nothing(old db, db)
}

fn check_not_begun(pass: Pass, now: Minute) {
  if pass.has_begun(now) {
    fail calls.invalid("That pass has begun, so it stays listed. If it failed, report 0 minutes.")
  }
}

// Says why the pass `id` can't have this slot, or gives none if it can.
fn objection(db: State, satellite: Opened, id: Str, slot: Slot, now: Minute) -> Text? {
  proved require satellite.is_saved_in(db)

  if slot.date_objection(now) is some(reason) { return reason }
  other = try satellite.passes_overlapping(db, slot).first_where(it => it.id != id)
  "That overlaps {satellite.saved.naming.name}'s pass of {time_text(other.pass.slot.start)}."
}

// This only gives pasting.stet's `save` the address that callers know, /_calls/passes/add_many.
export mutation add_many(
  edit db: State,
  edit tx: Tx,
  satellite_id: Text,
  lines: Paste,
  seen: List<KnownPass> = [],
) -> PasteCounts {
  claim same as pasting.save
  claim read_slot.calls.size <= max_pasted_lines

  pasting.save(edit db, edit tx, satellite_id, lines, seen)
}
