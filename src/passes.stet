// What operators do with passes.
import calls { Edit, Seen }
import server/backend { Tx }
import server/private_rows { Private }
import ../share/known { KnownPass }
import ../share/minutes { Minute, day, minute_of, time_text }
import ../share/pasted { read_slot }
import ../share/slots { Outcome, Paste, Slot, Timing, max_pasted_lines }
import ./access { Opened }
import ./matching { Line, are_matched, check_seen, match_lines }
import ./model { Replay }
import ./proofs/hiding { hides_nothing, less_link_hides_nothing }
import ./records { Pass, Report, Shortening }
import ./state { State }
import ./tracking { is_saved_replay, track }

// A time that's further from now than this is most likely a slip in the month or the year.
const furthest_days = 30

// `is_past` says that the operator knows that the pass has ended, and is listing it late.
export mutation add(
  edit db: State,
  edit tx: Tx,
  satellite_id: Text,
  timing: Timing,
  is_past: Bool,
) -> Text {
  satellite = access.satellite_to_schedule(db, access.writer(tx), satellite_id)
  (slot, now, id) = (timing.slot(), minute_of(tx.now), tx.new_id())
  if not is_past and slot.end() <= now {
    fail calls.invalid(
      "That pass is already over. Check its date, or tick the box to list it late."
    )
  }

  if objection(db, satellite, id, slot, now) is some(reason) { fail calls.invalid(reason) }
  db.passes.insert(id, Private(satellite.id, Pass { slot }))
  id
}

pub data Pasted { added: Int = 0, updated: Int = 0, already_listed: Int = 0 }

// Each line updates the pass that it overlaps, or else lists one, and nothing is saved if any line
// is wrong. A line that's just the same as a listed pass or an earlier line is skipped. `seen` has
// the passes that the lines overlap, as the operator knows them.
export mutation add_many(
  edit db: State,
  edit tx: Tx,
  satellite_id: Text,
  lines: Paste,
  seen: List<KnownPass> = [],
) -> Pasted {
  // Whatever is pasted, and even if it's refused, no more lines than the limit are worked on.
  claim read_slot.calls.size <= max_pasted_lines

  claim if fails { identical(db, old db) }

  // Each line is then a pass of that satellite, with just that start and length.
  claim if succeeds {
    every text in lines.lines() {
      text.is_blank() or (read_slot(text) is some(slot) and is_listed(db, satellite_id, slot))
    }
  }

  // No pass is removed, and any that's new or changed has a line's time. One only changes if that
  // line overlaps it, it hadn't begun, and it was as they saw it.
  claim every id: Text {
    identical(db.passes.row(id), (old db).passes.row(id)) or any text in lines.lines() {
      read_slot(text) is some(slot)
        and has_slot(db, id, satellite_id, slot)
        and if (old db).pass_row(id) is some(was) {
          has_slot(old db, id, satellite_id, was.slot)
            and slot.overlaps(was.slot)
            and not was.has_begun(minute_of(old tx.now))
            and seen.has(KnownPass { id, slot: was.slot })
        }
    }
  }

  satellite = access.satellite_to_schedule(db, access.writer(tx), satellite_id)
  if lines.is_blank() {
    fail calls.invalid("Paste at least one pass.", field: "lines")
  }

  matched = match_lines(db, satellite, lines, minute_of(tx.now))
  check_seen(matched, seen)
  (added, updated) = save_lines(edit db, edit tx, satellite.id, matched)
  total = lines.lines().count(it => not it.is_blank())
  Pasted { added, updated, already_listed: total - added - updated }
}

// Gives how many passes it listed, and how many it updated.
fn save_lines(edit db: State, edit tx: Tx, satellite_id: Str, matched: [Line]) -> (Int, Int) {
  proved require are_matched(matched, db, satellite_id, minute_of(tx.now))
  claim has_saved(old db, db, satellite_id, matched)

  var added = 0, updated = 0
  for done, line in matched {
    invariant has_saved(old db, db, satellite_id, matched[..done])

    if line.listed?.pass.slot == line.slot { continue }
    id = line.listed?.id else tx.new_id()
    spec before = db
    row = Private(satellite_id, Pass { slot: line.slot })
    if line.listed is none {
      db.passes.insert(id, row)
      added += 1
    } else {
      db.passes.put(id, row)
      updated += 1
    }

    prove line.is_for(old db, id)
    prove identical(db.pass_row(id), some(Pass { slot: line.slot }))
    prove has_slot(db, id, satellite_id, line.slot)
    prove every it in matched[..done] {
      every other: Text {
        if has_slot(before, other, satellite_id, it.slot) and it.is_for(old db, other) {
          other != id
        }
      }
    }
  }

  (added, updated)
}

// Each line has its pass, and every other pass is as it was.
spec fn has_saved(before: State, after: State, satellite_id: Str, lines: [Line]) -> Bool {
  identical(after, State { ..before, passes: after.passes })
    and after.passes.size() <= before.passes.size() + lines.size
    and (every it in lines {
      any id: Text {
        it.is_for(before, id) and has_slot(after, id, satellite_id, it.slot)
      }
    })
    and every id: Text {
      identical(after.passes.row(id), before.passes.row(id)) or any it in lines {
        it.is_for(before, id)
          and it.listed?.pass.slot != it.slot
          and after.passes.row(id)?.owner == satellite_id
          and identical(after.pass_row(id), some(Pass { slot: it.slot }))
      }
    }
}

spec fn has_slot(db: State, id: Str, satellite_id: Str, slot: Slot) -> Bool {
  db.passes.row(id)?.owner == satellite_id and db.pass_row(id)?.slot == slot
}

spec fn is_listed(db: State, satellite_id: Str, slot: Slot) -> Bool {
  any id: Text { has_slot(db, id, satellite_id, slot) }
}

export mutation move(edit db: State, edit tx: Tx, id: Text, change: Edit<Timing>) -> Timing {
  found = access.pass_to_change(db, access.writer(tx), id)
  now = minute_of(tx.now)
  check_not_begun(found.saved, now)
  slot = change.over(found.saved.slot.timing()).slot()
  if slot.start <= now {
    fail calls.invalid("A pass can only be moved to a time that's to come.")
  }

  if objection(db, found.satellite, id, slot, now) is some(reason) { fail calls.invalid(reason) }
  db.passes.put(id, Private(found.satellite.id, Pass { slot }))
  slot.timing()
}

// What an operator saw of a pass when they canceled it. Its mark changes with the satellite's other
// passes and figures, and with the closures. The amount at stake is left out, since that can change
// by the minute.
pub data Cancelable { slot: Slot, is_critical: Bool, is_closed: Bool = false }

export mutation cancel(edit db: State, edit tx: Tx, id: Text, seen: Seen<Cancelable>) {
  // Nobody cancels a pass that can't be missed in the belief that it's spare or closed.
  claim if succeeds and not seen.value.is_critical {
    (old db).passes.row(id) is some(row) and any replay: Replay {
      is_saved_replay(replay, old db, row.owner, minute_of(old tx.now))
        and every it in replay.link.passes {
          if it.id == id { replay.stake_in(it, replay.link.horizon()) is none }
        }
    }
  }

  found = access.pass_to_change(db, access.writer(tx), id)
  check_not_begun(found.saved, minute_of(tx.now))
  tracked = track(db, found.satellite, tx.now)
  seen.check_unchanged(Cancelable {
    slot: found.saved.slot,
    is_critical: tracked.forecast.stakes.has(id),
    is_closed: found.saved.is_shut_out(tracked.closed, tracked.forecast.now),
  })

  db.passes.remove(id)
}

// What an operator saw of a pass when they reported on it or shortened it.
pub data Reportable { slot: Slot, outcome: Outcome? }

// This also corrects an earlier report, whoever made it.
export mutation report(
  edit db: State,
  edit tx: Tx,
  id: Text,
  seen: Seen<Reportable>,
  outcome: Outcome,
) {
  // Staff can always report on a pass that's over, unless it has changed since they saw it.
  claim succeeds
    == (access.writer(old tx).is_staff()
      and (old db).passes.row(id) is some(row)
      and (old db).satellites.row(row.owner) is not none
      and (old db).pass_row(id) is some(was)
      and seen.value == Reportable { slot: was.slot, outcome: was.report?.outcome }
      and was.slot.start + was.slot.minutes <= minute_of(old tx.now)
      and outcome.worked <= was.slot.minutes)
  claim if succeeds {
    (old db).pass_row(id) is some(was)
      and db.pass_row(id) is some(saved)
      and saved.report == Report { outcome, reporter_id: old tx.user_id }
      and (saved.slot, saved.shortening) == (was.slot, was.shortening)
      and db.passes.differs_only_at(old db.passes, id)
  }

  found = access.pass_to_change(db, access.writer(tx), id)
  slot = found.saved.slot
  seen.check_unchanged(Reportable { slot, outcome: found.saved.report?.outcome })
  if minute_of(tx.now) < slot.end() {
    fail calls.invalid("That pass isn't over until {time_text(slot.end())} UTC.")
  }

  if outcome.worked > slot.minutes {
    length = slot.minutes.with_noun("minute", "minutes")
    fail calls.invalid("The pass only had {length}.", field: "worked")
  }

  reported = Pass { ..found.saved, report: Report { outcome, reporter_id: tx.user_id } }
  db.passes.put(id, Private(found.satellite.id, reported))
}

// `minutes` is the true length of a pass that was listed too long.
export mutation shorten(
  edit db: State,
  edit tx: Tx,
  id: Text,
  seen: Seen<Reportable>,
  minutes: Int,
) {
  // Staff can always shorten a pass that has begun, down to the minutes that worked, unless it has
  // changed since they saw it.
  claim succeeds
    == (access.writer(old tx).is_staff()
      and (old db).passes.row(id) is some(row)
      and (old db).satellites.row(row.owner) is not none
      and (old db).pass_row(id) is some(was)
      and seen.value == Reportable { slot: was.slot, outcome: was.report?.outcome }
      and (was.slot.start <= minute_of(old tx.now)
        or was.report is not none
        or was.shortening is not none)
      and 1 <= minutes < was.slot.minutes
      and (was.report?.outcome.worked else 0) <= minutes)
  claim if succeeds {
    (old db).pass_row(id) is some(was)
      and db.pass_row(id) is some(saved)
      and (saved.slot.start, saved.report) == (was.slot.start, was.report)
      and saved.slot.minutes == minutes
      and saved.shortening == Shortening {
        first_minutes: was.shortening?.first_minutes else was.slot.minutes,
        shortener_id: old tx.user_id,
      }
      and db.passes.differs_only_at(old db.passes, id)
  }

  claim if succeeds { hides_nothing(old db, db) }

  found = access.pass_to_change(db, access.writer(tx), id)
  Pass { slot, report, shortening } = found.saved
  seen.check_unchanged(Reportable { slot, outcome: report?.outcome })
  if not found.saved.has_begun(minute_of(tx.now)) {
    fail calls.invalid("That pass hasn't begun, so move it instead.")
  }

  allowed = slot.shorter_lengths(report?.outcome)
  if not allowed.has(minutes) { fail calls.invalid(allowed.advice(), field: "minutes") }

  first_minutes = shortening?.first_minutes else slot.minutes
  shortened = Pass {
    slot: Slot { ..slot, minutes },
    report,
    shortening: Shortening { first_minutes, shortener_id: tx.user_id },
  }

  db.passes.put(id, Private(found.satellite.id, shortened))
  proof less_link_hides_nothing(old db, db)
}

fn check_not_begun(pass: Pass, now: Minute) {
  if pass.has_begun(now) {
    fail calls.invalid("That pass has begun, so it stays listed. If it failed, report 0 minutes.")
  }
}

// Says why the pass `id` can't have this slot, or gives none if it can.
fn objection(db: State, satellite: Opened, id: Str, slot: Slot, now: Minute) -> Text? {
  proved require satellite.is_saved_in(db)

  if date_objection(slot, now) is some(reason) { return reason }
  other = try satellite.passes_overlapping(db, slot).first_where(it => it.id != id)
  "That overlaps {satellite.saved.naming.name}'s pass of {time_text(other.pass.slot.start)}."
}

pub fn date_objection(slot: Slot, now: Minute) -> Text? {
  if (slot.start - now).abs() <= furthest_days * day { return none }
  "That's more than {furthest_days} days from now. Check its date."
}
