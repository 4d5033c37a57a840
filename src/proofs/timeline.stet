// What ties a timeline's spans to the replay in model.stet.
part of timeline

pub spec fn Span.held_at(self, minute: Int) -> model.Held {
  held_in(@start).plus((@fill - @drain) * (minute - @from))
}

// The minute at which the entry at `index` stops holding.
pub spec fn end_of(entries: [Entry], index: Int, until: Int) -> Int {
  if 0 <= index + 1 < entries.size { entries[index + 1].from } else { until }
}

// The span is a piece of the replay under the entry at `index`. It's either a time with no link, or
// all that one pass works of that entry's time.
pub spec fn Span.is_piece(self, replay: Replay, index: Int, until: Int) -> Bool {
  if not (0 <= index < replay.entries.size) { return false }
  (entry, end) = (replay.entries[index], end_of(replay.entries, index, until))
  entry.from <= @from <= @to <= end
    and held_in(@start) == replay.under(index, @from)
    and @fill == fill_of(entry.figures)
    and @drain == (if @pass_id is none { 0 } else { downlink_of(entry.figures) })
    and (every minute in @from..@to { replay.link.is_up(minute) == (@pass_id is not none) })
    and (@pass_id is none or any it in replay.link.passes {
      @pass_id == it.id
        and @from == max(it.pass.slot.start, entry.from)
        and @to == min(replay.link.works_until(it), end)
    })
}

pub proof fn piece_is_replayed(span: Span, replay: Replay, index: Int, until: Int, minute: Int) {
  require span.is_piece(replay, index, until) and span.from <= minute <= span.to
  claim span.held_at(minute) == replay.under(index, minute)

  entry = replay.entries[index]
  model.runs_join(replay.on_entry(index), entry.figures, replay.link, entry.from, span.from, minute)

  // The link doesn't change during a span.
  model.steady_run(held_in(span.start), entry.figures, replay.link, span.from, minute, span.drain)
}

// Each span begins where the one before it ends.
pub spec fn are_joined(spans: [Span]) -> Bool {
  (every i in 1..spans.size { spans[i - 1].to == spans[i].from }) and every j in 0..spans.size {
    every i in 0..j { spans[i].to <= spans[j].from }
  }
}

// The spans are pieces that run without a gap from `since`, or else the first entry, to `reached`.
pub spec fn are_pieces(
  spans: [Span],
  replay: Replay,
  since: Int,
  until: Int,
  reached: Int,
) -> Bool {
  replay.entries.size > 0
    and (spans.first()?.from else reached) == max(since, replay.entries[0].from)
    and (spans.last()?.to else reached) == reached
    and are_joined(spans)
    and every span in spans {
      any index in 0..replay.entries.size { span.is_piece(replay, index, until) }
    }
}

// The spans run on to `until` without a gap, all under the latest entry.
pub spec fn are_last_pieces(spans: [Span], replay: Replay, until: Int) -> Bool {
  (every span in spans { span.is_piece(replay, replay.entries.size - 1, until) })
    and are_joined(spans)
    and spans.size > 0
    and spans[spans.size - 1].to == until
}

// The first minute that has a span under the latest entry.
pub spec fn Timeline.latest_from(self) -> Int { max(@since, @replay.latest().from) }

// The entry that a draft is following, in a timeline that will run from `since` to `until`.
spec data Place { replay: Replay, index: Int, since: Int, until: Int }

// The entry has these figures, and its part of the timeline is from `begin` to `end`.
spec fn Place.is_stretch(self, figures: Figures, begin: Int, end: Int) -> Bool {
  0 <= @index < @replay.entries.size
    and identical(figures, @replay.entries[@index].figures)
    and begin == max(@since, @replay.entries[@index].from)
    and begin <= end
    and end == end_of(@replay.entries, @index, @until)
}

// These are all of the replay's passes that matter from `since` on.
spec fn Place.is_linked_by(self, passes: [NumberedPass], closed: [Downtime], now: Int) -> Bool {
  link = Link { passes, closed, now, missed: none }
  identical(link, Link { ..@replay.link, passes })
    and are_apart(passes)
    and (every it in passes { @since <= it.pass.slot.start and @replay.link.passes.has(it) })
    and every minute: Int {
      if minute >= @since { @replay.link.is_up(minute) == link.is_up(minute) }
    }
}

spec fn Draft.has_reached(self, place: Place, minute: Int) -> Bool {
  Place { replay, index, since, until } = place
  0 <= index < replay.entries.size
    and are_pieces(@spans, replay, since, until, minute)
    and held_in(@held) == replay.under(index, minute)
}
