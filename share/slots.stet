// What an operator says about a pass.
import ./minutes { Minute, Utc, day }

// A satellite in a high orbit can be in view for most of a day.
pub const longest_pass = 1_440

pub type PassLength = Int where 1 <= it <= longest_pass, "Enter from 1 to 1,440 minutes."

pub type Worked = Int
  where 0 <= it <= longest_pass, "Enter from 0 minutes to the length of the pass."

pub type Note = Text where it.char_count() <= 300, "Keep the note to 300 characters."

pub data Slot { start: Minute, minutes: PassLength }

// The first minute after the pass.
pub fn Slot.end(self) -> Int { @start + @minutes }

pub fn Slot.overlaps(self, other: Slot) -> Bool {
  // Passes overlap if they share a minute, so one may begin just as another ends.
  spec later_start = max(@start, other.start)
  claim result == (later_start < @start + @minutes and later_start < other.start + other.minutes)

  @start < other.end() and other.start < @end()
}

// A time that's further from now than this is most likely a slip in the month or the year.
const furthest_days = 30

// Says why a pass can't be listed for that date, or gives none if it can.
pub fn Slot.date_objection(self, now: Minute) -> Text? {
  if (@start - now).abs() <= furthest_days * day { return none }
  "That's more than {furthest_days} days from now. Check its date."
}

// A slot as it's entered in a form.
pub data Timing { start: Utc, minutes: PassLength }

pub fn Timing.slot(self) -> Slot { Slot { start: @start.minute, minutes: @minutes } }
pub fn Slot.timing(self) -> Timing { Timing { start: Utc { minute: @start }, minutes: @minutes } }

pub data Outcome { worked: Worked, note: Note = "" }

// The lengths that a pass can be shortened to. There may be none.
pub data ShorterLengths { least: Int, most: Int }

pub fn Slot.shorter_lengths(self, outcome: Outcome?) -> ShorterLengths {
  ShorterLengths { least: max(1, outcome?.worked else 0), most: @minutes - 1 }
}

pub fn ShorterLengths.has(self, minutes: Int) -> Bool { @least <= minutes <= @most }

pub fn ShorterLengths.advice(self) -> Text {
  if @most == 0 { return "A pass can't be shorter than 1 minute." }
  if @least > @most {
    return "All its minutes are reported as working, so correct that first."
  }

  "Enter from {@least.with_commas()} to {@most.with_noun("minute", "minutes")}."
}

pub type Stage = upcoming | under_way | unreported | reported

pub fn Stage.is_coming(self) -> Bool { self is :upcoming | :under_way }
