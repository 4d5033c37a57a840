// Why the stake in a span is the cost of missing its pass in the replay.
part of forecast

spec fn are_flows(flows: [Flow], spans: [Span], horizon: Int) -> Bool {
  flows.size == spans.size and every i, span in spans {
    minutes = max(0, min(horizon, span.to) - span.from)
    flows[i].collected == span.fill * minutes and flows[i].offered == span.drain * minutes
  }
}

// Going through the flows loses as much as going through their minutes, on a link that's up in
// every span of a pass but the one at `missed`.
proof fn flows_are_replayed(
  held: Held,
  figures: Figures,
  link: Link,
  spans: [Span],
  flows: [Flow],
  horizon: Int,
  missed: Int,
) {
  require 0 <= held.backlog <= held.capacity
  require spans.size > 0
    and are_joined(spans)
    and horizon <= spans[spans.size - 1].to
    and are_flows(flows, spans, horizon)
  require every i, span in spans {
    span.from <= span.to
      and span.fill == model.fill_of(figures)
      and every minute in span.from..span.to {
        (if i == missed { 0 } else { span.drain })
          == if link.is_up(minute) { model.downlink_of(figures) } else { 0 }
      }
  }

  decreases spans.size
  claim held.lost + loss_missing(held.capacity, held.backlog, flows, missed)
    == held.run(figures, link, spans[0].from, horizon).lost

  first = spans[0]
  (end, sent) = (max(first.from, min(horizon, first.to)), if missed == 0 { 0 } else { first.drain })
  model.steady_run(held, figures, link, first.from, end, sent)
  next = held.run(figures, link, first.from, end)
  prove next == held.plus(flows[0].collected - if missed == 0 { 0 } else { flows[0].offered })
  missing_none(next.capacity, next.backlog, flows[1..], -1)
  if first.to <= horizon {
    model.runs_join(held, figures, link, first.from, first.to, horizon)
  }

  if spans.size > 1 {
    flows_are_replayed(next, figures, link, spans[1..], flows[1..], horizon, missed - 1)
  }
}

proof fn missing_none(capacity: Int, backlog: Int, flows: [Flow], missed: Int) {
  require missed < 0
  claim loss_missing(capacity, backlog, flows, missed) == loss(capacity, backlog, flows)

  if flows.first() is some(first) {
    missing_none(
      capacity,
      max(0, min(backlog + first.collected - first.offered, capacity)),
      flows[1..],
      missed - 1,
    )
  }
}

// The spans that haven't ended by now, and their flows up to the horizon.
spec data Ahead { spans: [Span], flows: [Flow], replay: Replay, until: Int, horizon: Int }

spec fn Ahead.is_sound(self) -> Bool {
  link = @replay.link
  are_last_pieces(@spans, @replay, @until)
    and @spans[0].from <= link.now < @spans[0].to
    and are_flows(@flows, @spans, @horizon)
    and link.missed is none
    and are_apart(link.passes)
    and have_own_ids(link.passes)
    and @horizon == link.horizon()
    and @horizon <= @until
    and every entry in @replay.entries { entry.from <= @replay.latest().from }
}

// The pass began before the latest entry, and is still working.
spec fn is_split(it: NumberedPass, replay: Replay) -> Bool {
  require replay.entries.size > 0

  it.pass.slot.start < replay.latest().from and replay.link.now < replay.link.works_until(it)
}

// Missing a pass comes to the same as never having listed it.
proof fn missing_is_unlisted(missing: Replay, unlisted: Link, minute: Int) {
  require missing.entries.size > 0
    and every entry in missing.entries { entry.from <= missing.latest().from }
  require unlisted.now == missing.link.now and unlisted.missed is none
  require identical(unlisted.closed, missing.link.closed)
  require identical(unlisted.passes, missing.link.passes.filter(it => missing.link.missed != it.id))
  claim missing.at(minute) == Replay { ..missing, link: unlisted }.at(minute)

  (last, latest) = (missing.entries.size - 1, missing.latest())
  prove every at: Int { missing.link.is_up(at) == unlisted.is_up(at) }
  model.same_past(missing, unlisted, last, latest.from)
  model.same_run(
    missing.on_entry(last),
    latest.figures,
    missing.link,
    unlisted,
    latest.from,
    minute,
  )
}

// A span of the pass has all the minutes that it works after the latest entry.
proof fn span_is_whole_pass(ahead: Ahead, it: NumberedPass, i: Int) {
  require ahead.is_sound() and ahead.replay.link.passes.has(it)
  require 0 <= i < ahead.spans.size and ahead.spans[i].pass_id == it.id
  claim ahead.spans[i].from == max(it.pass.slot.start, ahead.replay.latest().from)
  claim ahead.spans[i].to == ahead.replay.link.works_until(it)
}

// Missing a pass takes the link down in its own minutes, and no others.
proof fn missing_one(link: Link, it: NumberedPass) {
  require link.missed is none
    and are_apart(link.passes)
    and have_own_ids(link.passes)
    and link.passes.has(it)
  claim every minute: Int {
    Link { ..link, missed: it.id }.is_up(minute)
      == (link.is_up(minute) and not (it.pass.slot.start <= minute < link.works_until(it)))
  }
}

proof fn span_has_stake(ahead: Ahead, it: NumberedPass, i: Int) {
  require ahead.is_sound() and ahead.replay.link.passes.has(it)
  require 0 <= i < ahead.spans.size and ahead.spans[i].pass_id == it.id
  require not is_split(it, ahead.replay)

  spec start = ahead.spans[0].start
  claim ahead.replay.link.now < ahead.replay.link.works_until(it)
  claim ahead.replay.cost_of_missing(it.id, ahead.horizon)
    == loss_missing(start.capacity, start.backlog, ahead.flows, i)
      - loss(start.capacity, start.backlog, ahead.flows)

  Ahead { spans, flows, replay, horizon, .. } = ahead
  (link, without) = (replay.link, Link { ..replay.link, missed: it.id })
  (entered, latest) = (replay.on_entry(replay.entries.size - 1), replay.latest())
  span_is_whole_pass(ahead, it, i)
  missing_one(link, it)
  model.same_past(replay, without, replay.entries.size - 1, latest.from)
  model.same_run(entered, latest.figures, link, without, latest.from, spans[0].from)
  model.runs_join(entered, latest.figures, link, latest.from, spans[0].from, horizon)
  model.runs_join(entered, latest.figures, without, latest.from, spans[0].from, horizon)
  flows_are_replayed(held_in(start), latest.figures, link, spans, flows, horizon, -1)
  flows_are_replayed(held_in(start), latest.figures, without, spans, flows, horizon, i)
  missing_none(start.capacity, start.backlog, flows, -1)
}

proof fn no_span_no_stake(ahead: Ahead, it: NumberedPass) {
  require ahead.is_sound() and ahead.replay.link.passes.has(it)
  require not is_split(it, ahead.replay) and every span in ahead.spans { span.pass_id != it.id }
  claim ahead.replay.stake_in(it, ahead.horizon) is none

  Ahead { spans, replay, horizon, .. } = ahead
  (link, without) = (replay.link, Link { ..replay.link, missed: it.id })
  (entered, latest) = (replay.on_entry(replay.entries.size - 1), replay.latest())
  end = link.works_until(it)
  if link.now < end {
    // If it had a working minute, the last would be in one of its spans. So it has none to miss.
    _ = span_around(spans, end - 1)
    model.same_past(replay, without, replay.entries.size - 1, latest.from)
    model.same_run(entered, latest.figures, link, without, latest.from, horizon)
  }
}

spec fn span_around(spans: [Span], minute: Int) -> Int {
  require spans.size > 0
    and are_joined(spans)
    and spans[0].from <= minute < spans[spans.size - 1].to
  claim 0 <= result < spans.size and spans[result].from <= minute < spans[result].to

  if minute < spans[0].to { 0 } else { 1 + span_around(spans[1..], minute) }
}
