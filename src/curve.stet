// The corners of a backlog's line on a chart.
import ../share/amounts { Grains }
import ./timeline { Span, Timeline }

pub data Point { at: Int, backlog: Grains, capacity: Grains, lost: Grains }

// Straight lines between these are exact at every whole minute. Two points share a minute where an
// entry changed storage at a stroke. There are none from before the satellite's first entry.
pub fn curve(timeline: Timeline, from: Int, to: Int) -> List<Point> {
  var points = List<Point>()
  for span in timeline.from(from) {
    if span.from > to { break }
    for at in corners(span, max(span.from, from), min(span.to, to)) {
      held = span.storage_at(at)
      point = Point { at, backlog: held.backlog, capacity: held.capacity, lost: held.lost }
      if points.last() != point { points.push(point) }
    }
  }

  points
}

// The line bends during the minute in which it reaches the top or the bottom.
fn corners(span: Span, from: Int, to: Int) -> List<Int> {
  bend = span.limit_reached() else return [from, to]
  [from, bend, bend + 1, to].filter(at => from <= at <= to)
}
