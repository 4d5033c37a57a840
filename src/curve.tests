import ../share/period { Zoom }
import ./helpers/replay { replay }
import ./helpers/sketches {
  DrawnClosure, DrawnEntry, DrawnPass, Orbit, Sketch, long_sketch, short_sketch,
}

fn expect_right_line(given: Sketch, from: Int, to: Int) {
  seen = replay(given, to)
  points = curve(given.forecast().timeline, from, to)
  expect points[0].at == max(from, given.satellite.entries[0].from)
  expect points.last()?.at == to

  for i in 1..points.size {
    (left, right) = (points[i - 1], points[i])
    expect left.at <= right.at
    for minute in left.at..right.at {
      (done, length) = (minute - left.at, right.at - left.at)
      backlog = left.backlog + (right.backlog - left.backlog) * done / length
      expect (backlog, left.lost + (right.lost - left.lost) * done / length) == seen[minute]
    }
  }
}

test "the line is right at every minute" (
  first: DrawnEntry,
  later: List<DrawnEntry>,
  drawn: List<DrawnPass>,
  wait: u8,
  from: u8,
  closures: List<DrawnClosure>,
) {
  given = short_sketch(first, later, drawn, wait).closing(closures)
  expect_right_line(given, from, given.now + 600)
}

test "the line is right across the widest chart of a long history" (orbit: Orbit, seed: u16) {
  set_time_limit(2m)
  given = long_sketch(orbit, seed)
  period = Zoom.weeks.around(given.now)
  expect_right_line(given, period.from, period.to)
}
