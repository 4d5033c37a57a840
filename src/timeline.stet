// A satellite's storage through time, as a run of spans in each of which the rates are steady.
part proofs/timeline

import ../share/amounts { Grains }
import ../share/downtime { Downtime }
import ../share/figures { Figures }
import ./basis { Basis }
import ./model { Replay, Link, are_apart, downlink_of, fill_of, held_in }
import ./past { past_is_replayed }
import ./records { Entry, NumberedPass }
import ./storage { Flow, Storage }

// `fill` and `drain` are per minute. While no link is up there's no drain, and no `pass_id`.
pub data Span { from: Int, to: Int, start: Storage, fill: Grains, drain: Grains, pass_id: Text? }

pub fn Span.flow_until(self, minute: Int) -> Flow {
  minutes = max(0, min(minute, @to) - @from)
  Flow { collected: @fill * minutes, offered: @drain * minutes }
}

pub fn Span.storage_at(self, minute: Int) -> Storage {
  claim held_in(result) == @held_at(max(@from, min(minute, @to)))

  @start.after(@flow_until(minute))
}

// The minute during which the backlog would pass the top or the bottom, if that's in this span.
pub fn Span.limit_reached(self) -> Int? {
  claim every minute in @from..@to {
    (before, after, rate) = (@held_at(minute), @held_at(minute + 1), @fill - @drain)
    (if minute < (result else @to) {
      after == model.Held { ..before, backlog: before.backlog + rate }
    })
      and if minute > (result else @to) {
        after == model.Held { ..before, lost: before.lost + max(0, rate) }
      }
  }

  claim (result else @from) >= @from

  if @fill == @drain { return none }
  room = if @fill > @drain { @start.capacity - @start.backlog } else { @start.backlog }
  minute = @from + room / (@fill - @drain).abs()
  if minute < @to { minute } else { none }
}

// The first minute, from `now` on, in which this span loses data.
fn Span.first_loss(self, now: Int) -> Int? {
  proved require @from <= @to and now < @to
  spec from = max(@from, now)
  claim match result {
    some(minute) => from <= minute < @to
      and @held_at(from).lost == @held_at(minute).lost < @held_at(minute + 1).lost
    none => @held_at(@to).lost == @held_at(from).lost
  }

  if @fill <= @drain { return none }
  max(try @limit_reached(), now)
}

// `replay` is the minute-by-minute account that the spans stand for, and `held` is storage at
// `until`. There are no spans from before `since`.
pub type Timeline {
  pub readonly spans: List<Span>,
  held: Storage,
  pub readonly replay: ProofOnly<Replay>,
  pub readonly since: ProofOnly<Int>,
  pub readonly until: ProofOnly<Int>,
}
  claim @spans.size > 0 and are_pieces(@spans, @replay, @since, @until, @until)
  claim every entry in @replay.entries { entry.from <= @replay.latest().from }

// Runs from the end of the history's past, or the first entry if that's later, to `until`.
pub fn Timeline.new(basis: Basis, until: Int) -> Timeline {
  spec replay = basis.replay()
  proved require basis.is_sound() and basis.satellite.latest().from <= basis.now <= until
  claim identical(result.replay, replay)
    and (result.since, result.until) == (basis.history.past.gauge.minute, until)

  (entries, gauge) = (basis.satellite.entries, basis.history.past.gauge)
  proof past_is_replayed(basis.history.past, basis.history.recent, replay)
  (first, since) = (max(0, gauge.entered - 1), gauge.minute)
  var draft = Draft { held: gauge.held }
  for i in first..entries.size {
    invariant if i == first {
      identical(draft, Draft { held: gauge.held })
    } else {
      draft.spans.size > 0
        and draft.has_reached(
          Place { replay, index: i - 1, since, until },
          end_of(entries, i - 1, until),
        )
    }

    entry = entries[i]
    if i >= gauge.entered { draft.held = draft.held.given(entry.figures) }
    (begin, end) = (max(entry.from, since), entries.get(i + 1)?.from else until)
    draft.follow(
      entry.figures,
      basis,
      begin,
      end,
      proof_only(Place { replay, index: i, since, until }),
    )
  }

  Draft { spans, held } = take draft
  Timeline {
    spans,
    held,
    replay: proof_only(replay),
    since: proof_only(since),
    until: proof_only(until),
  }
}

type Draft { spans: List<Span> = [], held: Storage }

// Adds the spans in which one entry's figures hold. There's always at least one.
fn Draft.follow(
  edit self,
  figures: Figures,
  basis: Basis,
  begin: Int,
  until: Int,
  place: ProofOnly<Place>,
) {
  proved require @has_reached(place, begin) and place.is_stretch(figures, begin, until)
  proved require place.is_linked_by(basis.history.recent, basis.closed, basis.now)
  claim @has_reached(place, until) and @spans.size > 0

  fill = amounts.from_gigabytes_a_day(figures.fill)
  downlink = amounts.from_megabits_a_second(figures.downlink)

  passes = basis.history.recent
  var reached = begin
  first = passes.partition_point(it => it.pass.slot.end() <= begin)
  last = passes.partition_point(it => it.pass.slot.start < until)
  for i in first..last {
    invariant @has_reached(place, reached) and begin <= reached <= until
    invariant every j in 0..min(i, passes.size) {
      min(place.replay.link.works_until(passes[j]), until)
        <= max(reached, passes[j].pass.slot.start)
    }

    invariant every j in i..passes.size { reached <= max(passes[j].pass.slot.start, begin) }

    it = passes[i]
    start = it.pass.slot.start
    working = it.pass.working_minutes(basis.closed, basis.now)
    (from, to) = (max(start, begin), min(start + working, until))
    if from >= to { continue }
    @add(Span { from: reached, to: from, start: @held, fill, drain: 0, pass_id: none }, place)
    @add(Span { from, to, start: @held, fill, drain: downlink, pass_id: it.id }, place)
    reached = to
  }

  @add(Span { from: reached, to: until, start: @held, fill, drain: 0, pass_id: none }, place)
}

fn Draft.add(edit self, take span: Span, place: ProofOnly<Place>) {
  proved require @has_reached(place, span.from)
    and span.is_piece(place.replay, place.index, place.until)
  claim @has_reached(place, old span.to) and @spans.size > 0

  proof piece_is_replayed(span, place.replay, place.index, place.until, span.to)
  @held = span.storage_at(span.to)
  @spans.push(span)
}

// The spans that haven't ended by `minute`.
pub fn Timeline.from(self, minute: Int) -> [Span] {
  claim result.size <= @spans.size and identical(result, @spans[@spans.size - result.size..])
  claim every i, span in @spans { (span.to <= minute) == (i < @spans.size - result.size) }
  claim if @latest_from() <= minute < @until {
    result.size > 0
      and result[0].from <= minute < result[0].to
      and are_last_pieces(result, @replay, @until)
  }

  @spans[@spans.partition_point(span => span.to <= minute)..]
}

// Storage as that minute begins, after any entry that was made in it.
pub fn Timeline.storage_at(self, minute: Int) -> Storage {
  claim if @latest_from() <= minute < @until { held_in(result) == @replay.at(minute) }

  span = @from(minute).first() else return @held
  prove if @latest_from() <= minute < @until { span.held_at(minute) == @replay.at(minute) } by {
    piece_is_replayed(span, @replay, @replay.entries.size - 1, @until, minute)
  }

  span.storage_at(minute)
}

// The first minute, from `now` on, in which data is lost.
pub fn Timeline.next_overflow(self, now: Int) -> Int? {
  proved require @latest_from() <= now < @until
  claim @replay.at(result else @until).lost == @replay.at(now).lost
  claim if result is some(minute) {
    now <= minute and @replay.at(minute).lost < @replay.at(minute + 1).lost
  }

  ahead = @from(now)
  for i, span in ahead {
    invariant @replay.at(if i == 0 { now } else { ahead[i - 1].to }).lost == @replay.at(now).lost

    prove every minute in span.from..=span.to { span.held_at(minute) == @replay.at(minute) } by {
      piece_is_replayed(span, @replay, @replay.entries.size - 1, @until, minute)
    }

    if span.first_loss(now) is some(minute) { return minute }
  }

  none
}
