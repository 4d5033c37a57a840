// Records made by hand, for tests that have no server.
import server/private_rows { Private }
import ../../share/figures { Figures, Name, Naming }
import ../../share/minutes { Minute }
import ../../share/slots { Outcome, PassLength, Slot, Worked }
import ../records { Entry, NumberedPass, Pass, Report, Satellite }

pub fn satellite_with(entries: List<Entry>) -> Satellite {
  Satellite { naming: Naming { name: "Swan", mission: "Ice Watch" }, entries }
}

pub fn entry(from: Minute, figures: Figures) -> Entry { Entry { id: "{from}", from, figures } }

// Its id is its start.
pub fn numbered_pass(start: Minute, minutes: PassLength, worked: Worked? = none) -> NumberedPass {
  report = worked.map(it => Report { outcome: Outcome { worked: it }, reporter_id: "olga" })
  NumberedPass { id: "{start}", pass: Pass { slot: Slot { start, minutes }, report } }
}

// ## As the store holds them

pub fn satellite_of(owner: Str, name: Name = "Tern") -> Private<Satellite> {
  plain = Figures { capacity: 100, fill: 24, downlink: 100, on_board: none }
  entries: List<Entry> = [Entry { id: "first", from: 0, figures: plain }]
  Private(owner, Satellite { naming: Naming { name, mission: "Ice" }, entries })
}

pub fn stored_pass(
  start: Minute,
  minutes: PassLength = 10,
  satellite: Str = "tern",
  worked: Worked? = none,
) -> Private<Pass> {
  Private(satellite, numbered_pass(start, minutes, worked).pass)
}
