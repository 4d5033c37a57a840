// What it means for a chart's points to draw the replay in model.stet.
part of curve

// The point has the replay's figures, at a time when the entry at `index` holds or just has.
spec fn Point.is_under(self, replay: Replay, index: Int) -> Bool {
  0 <= index < replay.entries.size
    and replay.entries[index].from <= @at <= end_of(replay.entries, index, @at)
    and replay.under(index, @at) == Held { capacity: @capacity, backlog: @backlog, lost: @lost }
}

spec fn change(before: Held, after: Held) -> (Int, Int) {
  (after.backlog - before.backlog, after.lost - before.lost)
}

// From one point to the other, the backlog and the loss change by the same amounts in each minute.
spec fn is_straight(left: Point, right: Point, replay: Replay, index: Int) -> Bool {
  left.at < right.at
    and left.is_under(replay, index)
    and right.is_under(replay, index)
    and every minute in left.at..right.at {
      change(replay.under(index, minute), replay.under(index, minute + 1))
        == change(replay.under(index, left.at), replay.under(index, left.at + 1))
    }
}

pub spec fn is_line(points: [Point], replay: Replay) -> Bool {
  count = replay.entries.size
  (every point in points {
    any index in 0..count { point.is_under(replay, index) }
  })
    and every i in 1..points.size {
      points[i - 1].at == points[i].at
        or any index in 0..count { is_straight(points[i - 1], points[i], replay, index) }
    }
}

spec fn is_steady(span: Span, from: Int, to: Int) -> Bool {
  from <= to and every minute in from..to {
    change(span.held_at(minute), span.held_at(minute + 1))
      == change(span.held_at(from), span.held_at(from + 1))
  }
}

// The position of the entry whose figures a span follows.
spec fn entry_of(span: Span, whole: Timeline) -> Int {
  require whole.spans.has(span)
  claim span.is_piece(whole.replay, result, whole.until)
  claim every minute in span.from..=span.to {
    span.held_at(minute) == whole.replay.under(result, minute)
  }

  (replay, until) = (whole.replay, whole.until)
  index =
    range_list(0, replay.entries.size).first_where(it => span.is_piece(replay, it, until)) else 0
  prove every minute in span.from..=span.to {
    span.held_at(minute) == replay.under(index, minute)
  } by {
    timeline.piece_is_replayed(span, replay, index, until, minute)
  }

  index
}
