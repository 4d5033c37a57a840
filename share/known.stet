// What an operator knows of the passes that a paste might update. That's each as it was when the
// form opened, or when a refusal last named or counted it.
import calls { CallError }
import ./pasted { read_slot }
import ./slots { Slot }

pub data KnownPass { id: Text, slot: Slot }

// A line that overlaps more than one pass is refused anyway, unless the others have since gone.
// This many for each of 2,000 lines fit in a request.
const most_for_a_line = 8

// The passes to send with these lines, since a month of them is too much. `opened` has the
// satellite's as the form opened, in the order of their times, and `told` has slots by id.
pub fn known_under(lines: Str, opened: [KnownPass], told: Map<Text, Slot>) -> List<KnownPass> {
  under = lines.lines().filter_map(line => read_slot(line)).flat_map(slot => {
    first = opened.partition_point(it => it.slot.end() <= slot.start)
    opened[first..min(first + most_for_a_line, opened.size)].filter(it => it.slot.overlaps(slot))
  })

  under.filter(it => not told.has(it.id)) + told.map((id, slot) => KnownPass { id, slot })
}

// A refusal's code lists the passes that it names or counts. If the page loaded them afterward, it
// could get a change that the operator hasn't been told of.
pub fn telling_of(refusal: CallError, passes: [KnownPass]) -> CallError {
  listed = passes.map(it => ",{it.id} {it.slot.start} {it.slot.minutes}")
  refusal.with_code("unseen_change{listed.join("")}")
}

pub fn told_by(refusal: CallError) -> List<KnownPass> {
  listed = refusal.code?.strip_prefix("unseen_change,") else return []
  listed.split(',').list().filter_map(text => {
    [id, start, minutes] = text.words().list() else return none
    KnownPass { id, slot: Slot { start: try start.to_int(), minutes: try minutes.to_int() } }
  })
}
