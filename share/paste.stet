// What both the page and the server need of a pasted schedule. The form is in
// site/src/listing_forms.stet, and src/pasting.stet saves what it sends.
import calls { CallError }
import ./minutes { Utc }
import ./slots { PassLength, Slot }

// ## Its lines

// Every other change waits while a paste is listed.
pub const max_pasted_lines = 2_000

pub type Paste = Text
  where it.lines().count(line => not line.is_blank()) <= max_pasted_lines,
    "Paste 2,000 lines at most, not counting blank ones. Nothing was listed."

// A line has a date, a time in UTC and a length in minutes. Any seconds in the time are dropped.
pub fn read_slot(line: Str) -> Slot? {
  spaced = line.replace(",", " ").replace(";", " ").replace("T", " ")
  [date, time, length] = spaced.words().list() else return none
  start = try Utc.read("{date}T{time.strip_suffix("Z") else time}")
  Slot { start: start.minute, minutes: try PassLength.of(try length.parse_digits(10)) }
}

test "the usual ways to write a pass all read the same" {
  line = each("2027-03-01 14:20 11", " 2027-03-01T14:20:59Z,11", "2027-03-01\t14:20\t11\r")
  expect read_slot(line).map(slot => "{slot.timing().start} {slot.minutes}")
    == "2027-03-01T14:20 11"
}

test "a line that could be misread isn't read at all" {
  line = each(
    "2027-03-01T14:20+02:00 11",
    "2027-03-01 14:20 +0200",
    "2027-03-01 2:20 PM 11",
    "01/03/2027 14:20 11",
    "2027-03-01 14:20 11,5",
    "2027-03-01 14:20 14:31",
    "2027-03-01 14:20 0",
    "2027-03-01 14:20",
  )

  expect read_slot(line) is none
}

// ## What the operator knows
// That's each pass as it was when the form opened, or when a refusal last named or counted it.

pub data KnownPass { id: Text, slot: Slot }

// A line that overlaps more than one pass is refused anyway, unless the others have since gone.
// This many for each of 2,000 lines fit in a request.
const most_for_a_line = 8

// The passes to send with these lines, since a month of them is too much. `opened` has the
// satellite's as the form opened, in the order of their times, and `told` has slots by id.
pub fn known_under(lines: Str, opened: [KnownPass], told: Map<Text, Slot>) -> List<KnownPass> {
  under = lines.lines().filter_map(line => read_slot(line)).flat_map(slot => {
    first = opened.partition_point(it => it.slot.end() <= slot.start)
    opened[first..min(first + most_for_a_line, opened.size)].filter(it => it.slot.overlaps(slot))
  })

  under.filter(it => not told.has(it.id)) + told.map((id, slot) => KnownPass { id, slot })
}

// A refusal's code lists the passes that it names or counts. If the page loaded them afterward, it
// could get a change that the operator hasn't been told of.
pub fn telling_of(refusal: CallError, passes: [KnownPass]) -> CallError {
  listed = passes.map(it => ",{it.id} {it.slot.start} {it.slot.minutes}")
  refusal.with_code("unseen_change{listed.join("")}")
}

pub fn told_by(refusal: CallError) -> List<KnownPass> {
  listed = refusal.code?.strip_prefix("unseen_change,") else return []
  listed.split(',').list().filter_map(text => {
    [id, start, minutes] = text.words().list() else return none
    KnownPass { id, slot: Slot { start: try start.to_int(), minutes: try minutes.to_int() } }
  })
}
