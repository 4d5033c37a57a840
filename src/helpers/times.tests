// Times in a scene, and the pastes and closures that are made of them.
import ../../share/downtime { Plan, Reason, Times }
import ../../share/minutes { Minute, Utc, hour }
import ../../share/paste { Paste }
import ../../share/slots { PassLength, Slot, Timing }

// The minute in which every scene starts.
pub fn nine_o_clock() -> Minute {
  (Utc.read("2027-03-01T09:00") else panic("it's a time")).minute
}

// `after` is in minutes from the start of the scene.
pub fn timing(after: Int, minutes: PassLength = 10) -> Timing {
  Slot { start: nine_o_clock() + after, minutes }.timing()
}

// A time of day on Monday, as minutes from the start of the scene.
pub fn monday(hours: Int, minutes: Int = 0) -> Int { (hours - 9) * hour + minutes }

// Both are in minutes from the start of the scene.
pub fn between(from: Int, to: Int) -> Times {
  Times { start: timing(from).start, end: timing(to).start }
}

pub fn plan_for(from: Int, to: Int, reason: Reason = "High wind") -> Plan {
  Plan { times: between(from, to), reason }
}

pub fn storm() -> Plan { plan_for(monday(9, 30), monday(21)) }

// Gives each line Monday's date.
pub fn on_monday(lines: [Str]) -> Paste { Paste(lines.map(it => "2027-03-01 {it}").join("\n")) }

// One-minute passes from 10:00 on, with a blank line after each.
pub fn long_paste(count: Size, spacing: Int = 20) -> Text {
  List.filled_by(count, i => "{timing(hour + i * spacing).start} 1").join("\n \n")
}
