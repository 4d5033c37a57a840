// Matches the lines of a paste against a satellite's passes. Nothing is saved until they all have
// been, so their order doesn't matter.
import calls
import ../share/known { KnownPass, telling_of }
import ../share/minutes { Minute, time_text }
import ../share/pasted { read_slot }
import ../share/slots { Paste, Slot, max_pasted_lines }
import ./access { Opened }
import ./passes { date_objection }
import ./records { NumberedPass }
import ./state { State }

// `number` counts blank lines too. `listed` is the pass that the line overlaps, if any.
pub data Line { number: Int, slot: Slot, listed: NumberedPass? }

// The pass that the line changes, if any.
pub fn Line.updated(self) -> NumberedPass? {
  if @listed?.pass.slot == @slot { none } else { @listed }
}

// `id` is that of the pass that the line overlaps, or a new one if there's none.
pub spec fn Line.is_for(self, before: State, id: Str) -> Bool {
  if @listed is some(it) { it.id == id } else { before.passes.row(id) is none }
}

// Each line's pass is a saved one of that satellite, which it overlaps, and only differs from it if
// it hasn't begun. No pass has two lines, of which the later would undo the earlier.
pub spec fn are_matched(lines: [Line], db: State, satellite_id: Str, now: Minute) -> Bool {
  (every it in lines {
    if it.listed is some(listed) {
      db.passes.row(listed.id)?.owner == satellite_id
        and identical(db.pass_row(listed.id), some(listed.pass))
        and it.slot.overlaps(listed.pass.slot)
        and (it.slot == listed.pass.slot or not listed.pass.has_begun(now))
    }
  })
    and every j in 0..lines.size {
      every i in 0..j {
        lines[j].listed is none or lines[i].listed?.id != lines[j].listed?.id
      }
    }
}

// Leaves out a line that repeats an earlier one, and fails at the first that can't be taken.
pub fn match_lines(db: State, satellite: Opened, lines: Paste, now: Minute) -> List<Line> {
  proved require satellite.is_saved_in(db)
  claim read_slot.calls.size <= max_pasted_lines
  claim if succeeds { result.size <= max_pasted_lines }
  claim if succeeds {
    every text in lines.lines() {
      text.is_blank() or any it in result { read_slot(text) == it.slot }
    }
  }

  claim if succeeds {
    every it in result {
      any text in lines.lines() { read_slot(text) == it.slot }
    }
  }

  claim if succeeds { are_matched(result, db, satellite.id, now) }

  var matched = List<Line>()
  for i, text in lines.lines() {
    invariant read_slot.calls.size <= lines.lines()[..i].count(it => not it.is_blank())
    invariant matched.size <= lines.lines()[..i].count(it => not it.is_blank())
    invariant are_matched(matched, db, satellite.id, now)

    if text.is_blank() { continue }
    number = i + 1
    slot = read_slot(text) else fail refusal(number, "Write it like 2027-03-01 14:20 11.")
    if matched.any(it => it.slot == slot) { continue }

    overlapped = satellite.passes_overlapping(db, slot)
    if overlapped is [first, second, ..] {
      times = "{start_text(first)} and {start_text(second)}"
      fail refusal(number, "That overlaps the passes of both {times}.")
    }

    line = Line { number, slot, listed: overlapped.first() }
    if (line.objection(now) else line.clash_with(matched)) is some(reason) {
      fail refusal(number, reason)
    }

    matched.push(line)
  }

  matched
}

// Says why the line couldn't be taken even by itself, or gives none if it could.
fn Line.objection(self, now: Minute) -> Text? {
  if @listed?.pass.slot == @slot { return none }
  if @slot.end() <= now { return "That pass is already over." }
  if @listed is some(listed) and listed.pass.has_begun(now) {
    return "That overlaps the pass of {start_text(listed)}, which has begun, so a paste can't change it."
  }

  date_objection(@slot, now)
}

fn Line.clash_with(self, earlier: [Line]) -> Text? {
  claim if result is none and @listed is some(own) {
    every it in earlier { not it.slot.overlaps(own.pass.slot) }
  }

  if earlier.first_where(it => it.slot.overlaps(@slot)) is some(other) {
    return "That overlaps line {other.number}."
  }

  listed = try @listed
  rival = try earlier.first_where(it => it.slot.overlaps(listed.pass.slot))
  "That and line {rival.number} both overlap the pass of {start_text(listed)}."
}

// Nobody saves over a change to a pass that they haven't seen or been told of.
pub fn check_seen(matched: [Line], seen: [KnownPass]) {
  claim succeeds == every it in matched {
    if it.updated() is some(changed) {
      seen.has(KnownPass { id: changed.id, slot: changed.pass.slot })
    }
  }

  unseen = matched.filter_map(line => {
    listed = try line.updated()
    current = KnownPass { id: listed.id, slot: listed.pass.slot }
    if seen.has(current) { none } else { some((line.number, current)) }
  })

  (number, first) = unseen.first() else return
  pass = "{time_text(first.slot.start)} ({first.slot.minutes} min)"
  others = if unseen.size == 1 {
    ""
  } else {
    ", along with {unseen.size - 1} more that this would update"
  }

  reason = "The pass of {pass} was listed or moved since you opened this form{others}."
  fail telling_of(
    refusal(number, "{reason} Press again to save over that."),
    unseen.map(it => it.1),
  )
}

fn start_text(listed: NumberedPass) -> Text { time_text(listed.pass.slot.start) }

fn refusal(number: Int, reason: Str) -> calls.CallError {
  calls.invalid("Line {number}: {reason} Nothing was listed or updated.", field: "lines")
}
