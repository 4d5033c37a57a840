// What staff say about a closure of the whole station.
import ./minutes { Minute, Utc, day, time_text }
import ./slots { Slot }

pub const longest_closure = 30 * day

// It covers its start's minute, but not its end's.
pub data Downtime { start: Minute, end: Minute } where 1 <= end - start <= longest_closure

pub fn Downtime.overlaps(self, other: Downtime) -> Bool {
  @start < other.end and other.start < @end
}

pub fn Downtime.holds(self, slot: Slot) -> Bool { @start <= slot.start and slot.end() <= @end }

pub fn Downtime.has_ended(self, now: Int) -> Bool { @end <= now }

pub fn Downtime.words(self) -> Text { "{time_text(@start)} to {time_text(@end)}" }

// A downtime as it's entered in a form, where it may not be a valid one.
pub data Times { start: Utc, end: Utc }

pub fn Downtime.times(self) -> Times {
  Times { start: Utc { minute: @start }, end: Utc { minute: @end } }
}

pub type Reason = Text
  where not it.is_blank() and it.char_count() <= 100, "Enter a reason of up to 100 characters."

pub data Plan { times: Times, reason: Reason }
