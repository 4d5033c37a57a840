// What a scene starts from: `station()` has Swan alone, and `week()` has Tern and Skua with their
// passes.
import calls { Edit, Seen }
import server/scenarios { TestClient }
import ../../share/downtime { Plan }
import ../../share/figures { Figures, FillRate, Name, Naming, OnBoard, Update }
import ../../share/minutes { hour }
import ../../share/paste { Paste }
import ../../share/slots { PassLength }
import ../passes
import ../satellites { NewSatellite }
import ../schedule
import ./accounts { invited }
import ./readings { pass_row }
import ./requests { closing }
import ./times { monday, timing }

// These are easy to follow by hand. Storage holds 100 GB, 144 GB a day is 0.1 GB a minute or 6 an
// hour, and 400 Mbit/s sends 3 GB a minute.
pub fn round_figures(on_board: OnBoard? = none, fill: FillRate = 144) -> Figures {
  Figures { capacity: 100, fill, downlink: 400, on_board }
}

pub fn add_satellite(owner: TestClient, name: Name, figures: Figures = round_figures()) -> Text {
  naming = Naming { name, mission: "Ice Watch" }
  owner.send(Server.satellites.add(NewSatellite { naming, first: Update { figures } }))
}

// Ann represents the satellite, and Olga is an operator.
pub data Station { ann: TestClient, olga: TestClient, satellite: Text }

// The satellite is Swan, which has the round figures, 40 GB on board at 09:00, and no passes.
pub fn station() -> Station {
  (ann, olga) = (invited("ann"), invited("olga", :operator))
  Station { satellite: add_satellite(ann, "Swan", round_figures(40)), ann, olga }
}

pub fn Station.list(self, after: Int, minutes: PassLength = 10, satellite: Str? = none) -> Text {
  @olga.send(Server.passes.add(satellite else @satellite, timing(after, minutes), false))
}

pub fn Station.list_late(self, after: Int, satellite: Str? = none) -> Text {
  @olga.send(Server.passes.add(satellite else @satellite, timing(after), true))
}

// Ann's Tern has 40 of its 100 GB on board at 09:00, and Bob's Skua 150 of its 200. Both gain 0.1
// GB a minute and send 6, which is 800 Mbit/s. Each has a 10-minute pass every 4 hours until the
// end of Friday, Tern's from 10:00 and Skua's from 11:00. Olga and Omar are operators.
pub data Week {
  ann: TestClient,
  bob: TestClient,
  olga: TestClient,
  omar: TestClient,
  tern: Text,
  skua: Text,
}

pub fn week() -> Week {
  (ann, bob) = (invited("ann"), invited("bob"))
  (olga, omar) = (invited("olga", :operator), invited("omar", :operator))
  figures = Figures { capacity: 100, fill: 144, downlink: 800, on_board: 40 }
  tern = add_satellite(ann, "Tern", figures)
  skua = add_satellite(bob, "Skua", Figures { ..figures, capacity: 200, on_board: 150 })
  for (id, first) in [(copy tern, monday(10)), (copy skua, monday(11))] {
    lines = List.filled_by(28, i => "{timing(first + i * 4 * hour).start} 10")
    _ = olga.send(Server.passes.add_many(id, Paste(lines.join("\n"))))
  }

  Week { ann, bob, olga, omar, tern, skua }
}

pub fn Week.close(self, plan: Plan) -> Text { @olga.send(closing(plan)) }

// The id of the pass that starts so many minutes into the scene.
pub fn Week.pass_at(self, after: Int) -> Text {
  rows = @olga.send(Server.schedule.list())
  rows.first_where(it => it.slot.start == timing(after).start.minute)?.id else panic("it's listed")
}

// Omar moves and cancels a pass as he sees it now.
pub fn Week.move(self, id: Str, to: Int, minutes: PassLength) {
  was = pass_row(@omar, id).slot.timing()
  _ = @omar.send(Server.passes.move(id, Edit.of(was, timing(to, minutes))))
}

pub fn Week.cancel(self, id: Str) {
  @omar.send(Server.passes.cancel(id, Seen.of(pass_row(@omar, id).cancelable())))
}
