// Pasting a schedule. The form loads the `upcoming` passes as it opens, and sends its lines to
// `save`. share/paste.stet has how a line is read, and which passes the form sends with them.
import calls
import error
import server/backend { Tx }
import server/private_rows { Private }
import ../share/minutes { Minute, minute_of, time_text }
import ../share/paste { KnownPass, Paste, max_pasted_lines, read_slot, telling_of }
import ../share/slots { Slot }
import ./access { Caller, Opened }
import ./records { NumberedPass, Pass }
import ./state { State }

pub data Upcoming { satellite_id: Text, passes: List<KnownPass> }

// The passes that a paste could update. They come without their marks, so there can be many more
// than `schedule.list` gives.
pub fn upcoming(db: State, asking: Caller, now: Minute) -> List<Upcoming> {
  asking.check_runs_station()
  access.fleet(db, asking).map(satellite => Upcoming {
    satellite_id: satellite.id,
    passes: satellite.passes_from(db, now + 1)
      .map(it => KnownPass { id: it.id, slot: it.pass.slot }),
  })
}

pub data PasteCounts { added: Int = 0, updated: Int = 0, already_listed: Int = 0 }

// Each line updates the pass that it overlaps, or else lists one, and nothing is saved if any line
// is wrong. A line that's just the same as a listed pass or an earlier line is skipped. `seen` has
// the passes that the lines overlap, as the operator knows them.
pub fn save(
  edit db: State,
  edit tx: Tx,
  satellite_id: Text,
  lines: Paste,
  seen: List<KnownPass>,
) -> PasteCounts fails calls.CallError | error.Error {
  // Whatever is pasted, and even if it's refused, no more lines than the limit are worked on.
  claim read_slot.calls.size <= max_pasted_lines

  claim if fails { identical(db, old db) }

  // Each line is then a pass of that satellite, with just that start and length.
  claim if succeeds {
    every text in lines.lines() {
      text.is_blank() or (read_slot(text) is some(slot) and is_listed(db, satellite_id, slot))
    }
  }

  // No pass is removed, and any that's new or changed has a line's time. One only changes if that
  // line overlaps it, it hadn't begun, and it was as they saw it.
  claim every id: Text {
    identical(db.passes.row(id), (old db).passes.row(id)) or any text in lines.lines() {
      read_slot(text) is some(slot)
        and has_slot(db, id, satellite_id, slot)
        and if (old db).pass_row(id) is some(was) {
          has_slot(old db, id, satellite_id, was.slot)
            and slot.overlaps(was.slot)
            and not was.has_begun(minute_of(old tx.now))
            and seen.has(KnownPass { id, slot: was.slot })
        }
    }
  }

  satellite = access.satellite_to_schedule(db, access.writer(tx), satellite_id)
  if lines.is_blank() {
    fail calls.invalid("Paste at least one pass.", field: "lines")
  }

  matched = match_lines(db, satellite, lines, minute_of(tx.now))
  check_seen(matched, seen)
  (added, updated) = save_lines(edit db, edit tx, satellite.id, matched)
  total = lines.lines().count(it => not it.is_blank())
  PasteCounts { added, updated, already_listed: total - added - updated }
}

// ## Matching the lines with the passes
// Nothing is saved until they all have been, so their order doesn't matter.

// `number` counts blank lines too. `listed` is the pass that the line overlaps, if any.
data Line { number: Int, slot: Slot, listed: NumberedPass? }

// The pass that the line changes, if any.
fn Line.updated(self) -> NumberedPass? {
  if @listed?.pass.slot == @slot { none } else { @listed }
}

// `id` is that of the pass that the line overlaps, or a new one if there's none.
spec fn Line.is_for(self, before: State, id: Str) -> Bool {
  if @listed is some(it) { it.id == id } else { before.passes.row(id) is none }
}

// Each line's pass is a saved one of that satellite, which it overlaps, and only differs from it if
// it hasn't begun. No pass has two lines, of which the later would undo the earlier.
spec fn are_matched(lines: [Line], db: State, satellite_id: Str, now: Minute) -> Bool {
  (every it in lines {
    if it.listed is some(listed) {
      db.passes.row(listed.id)?.owner == satellite_id
        and identical(db.pass_row(listed.id), some(listed.pass))
        and it.slot.overlaps(listed.pass.slot)
        and (it.slot == listed.pass.slot or not listed.pass.has_begun(now))
    }
  })
    and every j in 0..lines.size {
      every i in 0..j {
        lines[j].listed is none or lines[i].listed?.id != lines[j].listed?.id
      }
    }
}

// Leaves out a line that repeats an earlier one, and fails at the first that can't be taken.
fn match_lines(db: State, satellite: Opened, lines: Paste, now: Minute) -> List<Line> {
  proved require satellite.is_saved_in(db)
  claim read_slot.calls.size <= max_pasted_lines
  claim if succeeds { result.size <= max_pasted_lines }
  claim if succeeds {
    every text in lines.lines() {
      text.is_blank() or any it in result { read_slot(text) == it.slot }
    }
  }

  claim if succeeds {
    every it in result {
      any text in lines.lines() { read_slot(text) == it.slot }
    }
  }

  claim if succeeds { are_matched(result, db, satellite.id, now) }

  var matched = List<Line>()
  for i, text in lines.lines() {
    invariant read_slot.calls.size <= lines.lines()[..i].count(it => not it.is_blank())
    invariant matched.size <= lines.lines()[..i].count(it => not it.is_blank())
    invariant are_matched(matched, db, satellite.id, now)

    if text.is_blank() { continue }
    number = i + 1
    slot = read_slot(text) else fail refusal(number, "Write it like 2027-03-01 14:20 11.")
    if matched.any(it => it.slot == slot) { continue }

    overlapped = satellite.passes_overlapping(db, slot)
    if overlapped is [first, second, ..] {
      times = "{start_text(first)} and {start_text(second)}"
      fail refusal(number, "That overlaps the passes of both {times}.")
    }

    line = Line { number, slot, listed: overlapped.first() }
    if (line.objection(now) else line.clash_with(matched)) is some(reason) {
      fail refusal(number, reason)
    }

    matched.push(line)
  }

  matched
}

// Says why the line couldn't be taken even by itself, or gives none if it could.
fn Line.objection(self, now: Minute) -> Text? {
  if @listed?.pass.slot == @slot { return none }
  if @slot.end() <= now { return "That pass is already over." }
  if @listed is some(listed) and listed.pass.has_begun(now) {
    return "That overlaps the pass of {start_text(listed)}, which has begun, so a paste can't change it."
  }

  @slot.date_objection(now)
}

fn Line.clash_with(self, earlier: [Line]) -> Text? {
  claim if result is none and @listed is some(own) {
    every it in earlier { not it.slot.overlaps(own.pass.slot) }
  }

  if earlier.first_where(it => it.slot.overlaps(@slot)) is some(other) {
    return "That overlaps line {other.number}."
  }

  listed = try @listed
  rival = try earlier.first_where(it => it.slot.overlaps(listed.pass.slot))
  "That and line {rival.number} both overlap the pass of {start_text(listed)}."
}

// Nobody saves over a change to a pass that they haven't seen or been told of.
fn check_seen(matched: [Line], seen: [KnownPass]) {
  claim succeeds == every it in matched {
    if it.updated() is some(changed) {
      seen.has(KnownPass { id: changed.id, slot: changed.pass.slot })
    }
  }

  unseen = matched.filter_map(line => {
    listed = try line.updated()
    current = KnownPass { id: listed.id, slot: listed.pass.slot }
    if seen.has(current) { none } else { some((line.number, current)) }
  })

  (number, first) = unseen.first() else return
  pass = "{time_text(first.slot.start)} ({first.slot.minutes} min)"
  others = if unseen.size == 1 {
    ""
  } else {
    ", along with {unseen.size - 1} more that this would update"
  }

  reason = "The pass of {pass} was listed or moved since you opened this form{others}."
  fail telling_of(
    refusal(number, "{reason} Press again to save over that."),
    unseen.map(it => it.1),
  )
}

fn start_text(listed: NumberedPass) -> Text { time_text(listed.pass.slot.start) }

fn refusal(number: Int, reason: Str) -> calls.CallError {
  calls.invalid("Line {number}: {reason} Nothing was listed or updated.", field: "lines")
}

// ## Saving them

// Gives how many passes it listed, and how many it updated.
fn save_lines(edit db: State, edit tx: Tx, satellite_id: Str, matched: [Line]) -> (Int, Int) {
  proved require are_matched(matched, db, satellite_id, minute_of(tx.now))
  claim has_saved(old db, db, satellite_id, matched)

  var added = 0, updated = 0
  for done, line in matched {
    invariant has_saved(old db, db, satellite_id, matched[..done])

    if line.listed?.pass.slot == line.slot { continue }
    id = line.listed?.id else tx.new_id()
    spec before = db
    row = Private(satellite_id, Pass { slot: line.slot })
    if line.listed is none {
      db.passes.insert(id, row)
      added += 1
    } else {
      db.passes.put(id, row)
      updated += 1
    }

    prove line.is_for(old db, id)
    prove identical(db.pass_row(id), some(Pass { slot: line.slot }))
    prove has_slot(db, id, satellite_id, line.slot)
    prove every it in matched[..done] {
      every other: Text {
        if has_slot(before, other, satellite_id, it.slot) and it.is_for(old db, other) {
          other != id
        }
      }
    }
  }

  (added, updated)
}

// Each line has its pass, and every other pass is as it was.
spec fn has_saved(before: State, after: State, satellite_id: Str, lines: [Line]) -> Bool {
  identical(after, State { ..before, passes: after.passes })
    and after.passes.size() <= before.passes.size() + lines.size
    and (every it in lines {
      any id: Text {
        it.is_for(before, id) and has_slot(after, id, satellite_id, it.slot)
      }
    })
    and every id: Text {
      identical(after.passes.row(id), before.passes.row(id)) or any it in lines {
        it.is_for(before, id)
          and it.listed?.pass.slot != it.slot
          and after.passes.row(id)?.owner == satellite_id
          and identical(after.pass_row(id), some(Pass { slot: it.slot }))
      }
    }
}

spec fn has_slot(db: State, id: Str, satellite_id: Str, slot: Slot) -> Bool {
  db.passes.row(id)?.owner == satellite_id and db.pass_row(id)?.slot == slot
}

spec fn is_listed(db: State, satellite_id: Str, slot: Slot) -> Bool {
  any id: Text { has_slot(db, id, satellite_id, slot) }
}
