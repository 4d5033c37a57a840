// A satellite's storage through time, as a run of spans in each of which the rates are steady.
import ../share/amounts { Grains }
import ./records { Entry }
import ./storage { Flow, Storage }

// The minutes of a pass in which the link works, up to but not including `to`.
pub data Contact { pass_id: Text, from: Int, to: Int }

// `fill` and `drain` are per minute. Outside a contact there's no drain, and no `pass_id`.
pub data Span { from: Int, to: Int, start: Storage, fill: Grains, drain: Grains, pass_id: Text? }

pub fn Span.flow_until(self, minute: Int) -> Flow {
  minutes = max(0, min(minute, @to) - @from)
  Flow { collected: @fill * minutes, offered: @drain * minutes }
}

pub fn Span.storage_at(self, minute: Int) -> Storage { @start.after(@flow_until(minute)) }

// The minute during which the backlog would pass the top or the bottom, if that's in this span.
pub fn Span.limit_reached(self) -> Int? {
  if @fill == @drain { return none }
  room = if @fill > @drain { @start.capacity - @start.backlog } else { @start.backlog }
  minute = @from + room / (@fill - @drain).abs()
  if minute < @to { minute } else { none }
}

// Each span begins where the one before it ends.
pub type Timeline { pub readonly spans: List<Span> = [], held: Storage = Storage.empty() }

// Runs from the first entry to `until`. The contacts are in order, and don't overlap.
pub fn Timeline.new(entries: [Entry], contacts: [Contact], until: Int) -> Timeline {
  var timeline = Timeline {}
  for i, entry in entries {
    timeline.follow(entry, contacts, entries.get(i + 1)?.from else until)
  }

  timeline
}

// Adds the spans in which one entry's figures hold. There's always at least one.
fn Timeline.follow(edit self, entry: Entry, contacts: [Contact], until: Int) {
  figures = entry.figures
  reading = figures.on_board.map(amount => amounts.from_gigabytes(amount))
  @held = @held.refitted(amounts.from_gigabytes(figures.capacity), reading)
  fill = amounts.from_gigabytes_a_day(figures.fill)
  downlink = amounts.from_megabits_a_second(figures.downlink)

  var reached: Int = entry.from
  for contact in contacts[contacts.partition_point(it => it.to <= entry.from)..] {
    if contact.from >= until { break }
    (from, to) = (max(contact.from, reached), min(contact.to, until))
    @add(Span { from: reached, to: from, start: @held, fill, drain: 0, pass_id: none })
    @add(Span { from, to, start: @held, fill, drain: downlink, pass_id: contact.pass_id })
    reached = to
  }

  @add(Span { from: reached, to: until, start: @held, fill, drain: 0, pass_id: none })
}

fn Timeline.add(edit self, take span: Span) {
  @held = span.storage_at(span.to)
  @spans.push(span)
}

// The spans that haven't ended by `minute`.
pub fn Timeline.from(self, minute: Int) -> [Span] {
  @spans[@spans.partition_point(span => span.to <= minute)..]
}

// Storage as that minute begins, after any entry that was made in it.
pub fn Timeline.storage_at(self, minute: Int) -> Storage {
  span = @from(minute).first() else return @held
  span.storage_at(minute)
}

// The first minute, from `now` on, in which data is lost.
pub fn Timeline.next_overflow(self, now: Int) -> Int? {
  for span in @from(now) {
    if span.fill > span.drain and span.limit_reached() is some(minute) { return max(minute, now) }
  }

  none
}
