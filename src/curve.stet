// The corners of a backlog's line on a chart.
part proofs/curve

import ../share/amounts { Grains }
import ./model { Held, Replay }
import ./timeline { Span, Timeline, end_of }

pub data Point { at: Int, backlog: Grains, capacity: Grains, lost: Grains }

// The points draw the replay over all the minutes from `from` to `to` that have figures.
pub spec fn is_chart(points: [Point], replay: Replay, from: Int, to: Int) -> Bool {
  start = max(from, replay.entries.first()?.from else 0)
  if start > to { return points.size == 0 }
  is_line(points, replay) and points.first()?.at == start and points.last()?.at == to
}

// Straight lines between these are exact at every whole minute. Two points share a minute where an
// entry changed storage at a stroke. There are none from before the satellite's first entry.
pub fn curve(timeline: Timeline, from: Int, to: Int) -> List<Point> {
  proved require timeline.since <= max(0, from) and from <= to
  claim if to < timeline.until { is_chart(result, timeline.replay, from, to) }

  var points = List<Point>()
  spans = timeline.from(from)
  for i, span in spans {
    invariant if i == 0 {
      points.size == 0
    } else {
      spans[i - 1].from <= to
        and points.size > 0
        and is_chart(points, timeline.replay, from, min(spans[i - 1].to, to))
    }

    if span.from > to { break }
    add_corners(edit points, span, max(span.from, from), min(span.to, to), proof_only(timeline))
  }

  points
}

fn add_corners(
  edit points: List<Point>,
  span: Span,
  from: Int,
  to: Int,
  whole: ProofOnly<Timeline>,
) {
  spec start = (old points).first()?.at else from
  proved require whole.spans.has(span) and span.from <= from <= to <= span.to
  proved require is_line(points, whole.replay) and (points.last()?.at else from) == from
  claim is_line(points, whole.replay) and points.first()?.at == start and points.last()?.at == to

  spec index = entry_of(span, whole)
  times = corners(span, from, to)
  for i, at in times {
    invariant is_line(points, whole.replay)
    invariant if i == 0 {
      identical(points, old points)
    } else {
      points.first()?.at == start
        and points.last() is some(last)
        and last.at == times[i - 1]
        and last.is_under(whole.replay, index)
    }

    held = span.storage_at(at)
    point = Point { at, backlog: held.backlog, capacity: held.capacity, lost: held.lost }
    if points.last() != point { points.push(point) }
  }
}

// The line bends during the minute in which it reaches the top or the bottom.
fn corners(span: Span, from: Int, to: Int) -> List<Int> {
  proved require span.from <= from <= to <= span.to
  claim result.first() == from and result.last() == to and every at in result { from <= at <= to }
  claim every i in 1..result.size { is_steady(span, result[i - 1], result[i]) }

  bend = span.limit_reached() else return [from, to]
  [from, bend, bend + 1, to].filter(at => from <= at <= to)
}
