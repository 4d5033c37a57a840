// Where things go on a backlog chart. Its x is minutes from the start of the period, and its y runs
// down from 0, which is the largest capacity on show, to `height`, which is empty.
import ../../share/period { Period }
import ../../src/curve { Point }

pub const height = 1_000

pub data Plot { period: Period, top: Int }

pub fn Plot.new(period: Period, points: [Point]) -> Plot {
  Plot { period, top: points.map(point => Int(point.capacity)).max() else 1 }
}

fn Plot.pair(self, minute: Int, amount: Int) -> Text {
  "{minute - @period.from},{height - amount * height / @top}"
}

pub fn Plot.line(self, points: [Point]) -> Text {
  points.map(point => @pair(point.at, point.backlog)).join(" ")
}

pub fn Plot.ceiling(self, points: [Point]) -> Text {
  points.map(point => @pair(point.at, point.capacity)).join(" ")
}

// The line, closed along the bottom.
pub fn Plot.area(self, points: [Point]) -> Text {
  (some(first), some(last)) = (points.first(), points.last()) else return ""
  "{@pair(first.at, 0)} {@line(points)} {@pair(last.at, 0)}"
}

// Gives none for a minute before the line starts.
pub fn backlog_at(points: [Point], minute: Int) -> Int? {
  before = try points.find_last_where(point => point.at <= minute)
  left = points[before]
  right = points.get(before + 1) else return left.backlog
  left.backlog + (right.backlog - left.backlog) / (right.at - left.at) * (minute - left.at)
}

pub data Band { key from: Int, to: Int }

// The stretches of time in which data is being lost.
pub fn overflows(points: [Point]) -> List<Band> {
  var bands = List<Band>()
  for i in 1..points.size {
    (left, right) = (points[i - 1], points[i])
    if right.lost == left.lost or right.at == left.at { continue }
    if bands.last()?.to == left.at {
      bands[bands.size - 1].to = right.at
    } else {
      bands.push(Band { from: left.at, to: right.at })
    }
  }

  bands
}

test "an overflow that goes on through a corner is one band" {
  points = [(0, 0), (10, 0), (11, 1), (20, 9), (30, 9), (40, 15)].map(((at, lost)) => {
    Point { at, backlog: 5, capacity: 5, lost }
  })

  expect overflows(points) == [Band { from: 10, to: 20 }, Band { from: 30, to: 40 }]
}
