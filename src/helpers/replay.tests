// The slow replay that the forecast is tested against. It steps through every minute and does its
// own arithmetic, so keep it apart from src/model.stet, and from the code that it checks.
import ../../share/amounts { grains_per_gigabyte }
import ../../share/slots { Slot }
import ../records { NumberedPass }
import ./sketches { Sketch }

const gb = grains_per_gigabyte

pub fn counted_minutes(given: Sketch, it: NumberedPass) -> List<Int> {
  Slot { start, minutes } = it.pass.slot
  worked =
    it.pass.report?.outcome.worked else (if start + minutes > given.now { minutes } else { 0 })
  var counted = List<Int>()
  for minute in start..start + worked {
    is_closed = given.closed.any(closure => closure.start <= minute < closure.end)
    if is_closed and it.pass.report is none { break }
    counted.push(minute)
  }

  counted
}

// Gives the backlog and the loss as each minute begins. The pass `missed` sends nothing.
pub fn replay(given: Sketch, until: Int, missed: Str = "") -> List<(Int, Int)> {
  var is_sending = List.filled(until + 1, false)
  for it in given.passes {
    for minute in counted_minutes(given, it) {
      if minute < until { is_sending[minute] = it.id != missed }
    }
  }

  var seen = List<(Int, Int)>(), held = 0, lost = 0, size = 0, fill = 0, downlink = 0
  for minute in 0..=until {
    for it in given.satellite.entries {
      if it.from != minute { continue }
      size = it.figures.capacity.units * gb / 100
      fill = it.figures.fill.units * gb / 100 / (24 * 60)
      downlink = it.figures.downlink.units * gb * 60 / 8 / 1_000 / 100
      if it.figures.on_board is some(reading) { held = reading.units * gb / 100 }
      if held > size { (held, lost) = (size, lost + held - size) }
    }

    seen.push((held, lost))
    held += fill
    if is_sending[minute] { held -= min(held, downlink) }
    if held > size { (held, lost) = (size, lost + held - size) }
  }

  seen
}
