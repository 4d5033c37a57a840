// The rows that the server saves about satellites, their passes and the station's closures.
import fields
import ../share/downtime { Downtime, Plan, Reason }
import ../share/figures { Figures, Naming }
import ../share/minutes { Minute, day }
import ../share/slots { Outcome, PassLength, Slot, Stage }
import ./model { is_closed, open_until }

// A satellite's figures from the minute `from` until its next entry.
pub data Entry { key id: Text, from: Minute, figures: Figures }

pub Entry is fields.Fields

// Until an entry has a reading, storage is taken to have started out empty.
pub data Satellite { naming: Naming, entries: List<Entry> }
  where entries.size >= 1 and is_in_order(entries)

fn is_in_order(entries: [Entry]) -> Bool {
  for i in 1..entries.size {
    if entries[i].from < entries[i - 1].from { return false }
  }

  true
}

pub fn Satellite.latest(self) -> read Entry { @entries[@entries.size - 1] }

// Whatever a representative adds is on the staff's board. These leave room for a large
// constellation, and for a reading every half hour.
pub const max_satellites_each = 200
pub const max_updates_a_day = 50

// How many of its entries are dated in the 24 hours up to the latest.
pub fn Satellite.recent_updates(self) -> Int {
  since = @latest().from - day
  @entries.count(it => it.from > since)
}

pub data Report { outcome: Outcome, reporter_id: Text }

// How long a pass was when it began, and who last shortened it.
pub data Shortening { first_minutes: PassLength, shortener_id: Text }

// No pass is reported on for more minutes than it had.
pub data Pass { slot: Slot, report: Report? = none, shortening: Shortening? = none }
  where (report?.outcome.worked else 0) <= slot.minutes

pub data NumberedPass { id: Text, pass: Pass }

pub fn Pass.stage(self, now: Minute) -> Stage {
  claim (result is :unreported) == (@report is none and @slot.start + @slot.minutes <= now)
  claim (result is :upcoming) == (@report is none and now < @slot.start)

  if @report is not none { return :reported }
  if now < @slot.start { return :upcoming }
  if now < @slot.end() { :under_way } else { :unreported }
}

// A report or a shortening shows that it has, even if the clock has since been set back.
pub fn Pass.has_begun(self, now: Minute) -> Bool {
  @slot.start <= now or @report is not none or @shortening is not none
}

// How many of its minutes the forecast counts on.
pub fn Pass.working_minutes(self, closed: Downtimes, now: Minute) -> Int {
  // A past pass without a report delivered nothing, and one that's to come is expected to work
  // until the station closes.
  spec end = @slot.start + @slot.minutes
  claim if @report is none {
    result == if end <= now { 0 } else { open_until(closed, @slot.start, end) - @slot.start }
  }

  claim if @report is some(report) { result == report.outcome.worked }
  claim 0 <= result <= @slot.minutes

  if not @stage(now).is_coming() { return @report?.outcome.worked else 0 }
  open_minutes(closed, @slot)
}

// How many of the slot's minutes come before its first closed one.
fn open_minutes(closed: Downtimes, slot: Slot) -> Int {
  claim 0 <= result <= slot.minutes
  claim every minute in slot.start..slot.start + result { not is_closed(closed, minute) }
  claim result == slot.minutes or is_closed(closed, slot.start + result)

  next = closed.get(closed.partition_point(it => it.end <= slot.start)) else return slot.minutes
  (next.start - slot.start).clamp(0, slot.minutes)
}

// It hasn't ended, but a closure leaves it no minute to come.
pub fn Pass.is_shut_out(self, closed: Downtimes, now: Minute) -> Bool {
  @stage(now).is_coming() and @working_minutes(closed, now) <= max(0, now - @slot.start)
}

// `saver_id` is whoever last saved it.
pub data Closure { downtime: Downtime, reason: Reason, saver_id: Text }

pub fn Closure.plan(self) -> Plan { Plan { times: @downtime.times(), reason: @reason } }

// This limits those that have yet to end.
pub const max_closures = 50

// When the station is closed.
pub type Downtimes = List<Downtime> where are_in_turn(it)

// They're in the order of their times, and no two share a minute.
pub fn are_in_turn(closed: [Downtime]) -> Bool {
  claim result == every j in 0..closed.size {
    every i in 0..j { closed[i].end <= closed[j].start }
  }

  for i in 1..closed.size {
    if closed[i].start < closed[i - 1].end { return false }
  }

  true
}
