// Reads a line that was pasted from a spreadsheet or a pass predictor.
import ../share/minutes { Utc }
import ../share/slots { PassLength, Slot }

// A line has a date, a time in UTC and a length in minutes. Any seconds in the time are dropped.
pub fn read_slot(line: Str) -> Slot? {
  spaced = line.replace(",", " ").replace(";", " ").replace("T", " ")
  [date, time, length] = spaced.words().list() else return none
  start = try Utc.read("{date}T{time.strip_suffix("Z") else time}")
  Slot { start: start.minute, minutes: try PassLength.of(try length.parse_digits(10)) }
}

test "the usual ways to write a pass all read the same" {
  line = each("2027-03-01 14:20 11", " 2027-03-01T14:20:59Z,11", "2027-03-01\t14:20\t11\r")
  expect read_slot(line).map(slot => "{slot.timing().start} {slot.minutes}")
    == "2027-03-01T14:20 11"
}

test "a line that could be misread isn't read at all" {
  line = each(
    "2027-03-01T14:20+02:00 11",
    "2027-03-01 14:20 +0200",
    "2027-03-01 2:20 PM 11",
    "01/03/2027 14:20 11",
    "2027-03-01 14:20 11,5",
    "2027-03-01 14:20 14:31",
    "2027-03-01 14:20 0",
    "2027-03-01 14:20",
  )

  expect read_slot(line) is none
}
