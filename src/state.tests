// These tests break each rule on purpose. The mutations never do, so nothing else would notice if a
// rule were weakened or removed.
import ../share/figures { Figures, Name, Naming }
import ./records { Entry }

fn satellite_of(owner: Str, name: Name = "Tern") -> Private<Satellite> {
  plain = Figures { capacity: 100, fill: 24, downlink: 100, on_board: none }
  entries: List<Entry> = [Entry { id: "first", from: 0, figures: plain }]
  Private(owner, Satellite { naming: Naming { name, mission: "Ice" }, entries })
}

// Returns whether the rules let `user_id` make this edit to a State in which Ann has one satellite.
fn is_allowed(user_id: Str, role: Role = :representative, make_edit: fn(edit State)) -> Bool {
  var before = State {}
  before.satellites.insert("tern", satellite_of("ann"))
  var after = copy before, tx = saved_state.fake_tx(user_id, Moment.epoch(), role.rank())
  make_edit(edit after)
  saved_state.run_rules(before, after, edit tx)
  tx.broken_rule is none
}

test "only staff can set someone else's name" {
  expect is_allowed("ann", db => db.names.put("ann", "Ann"))
  expect not is_allowed("bo", db => db.names.put("ann", "Ann"))
  expect is_allowed("bo", :operator, db => db.names.put("ann", "Ann"))
}

test "nobody adds a satellite in someone else's name" {
  role = each(Role.all)
  expect is_allowed("bo", role, db => db.satellites.put("skua", satellite_of("bo")))
  expect not is_allowed("bo", role, db => db.satellites.put("skua", satellite_of("ann")))
}
