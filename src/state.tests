// These tests break each rule on purpose. The mutations never do, so nothing else would notice if a
// rule were weakened or removed.
import ../share/downtime { Downtime }
import ../share/minutes { Minute }
import ../share/slots { Outcome, PassLength, longest_pass }
import ./helpers/rows { satellite_of, stored_pass }
import ./records { Entry, Report, Shortening }

fn shortened(row: Private<Pass>, first_minutes: PassLength, shortener_id: Str) -> Private<Pass> {
  Private(row.owner, Pass { ..inside(row), shortening: Shortening { first_minutes, shortener_id } })
}

// Returns whether the rules let `user_id` make this edit at minute 5,000. Ann has one satellite,
// whose passes are shortened, reported, just over, just begun and still to come. Per has listed a
// closure.
fn is_allowed(
  user_id: Str,
  role: Role = :representative,
  clock: Duration = 5_000m,
  make_edit: fn(edit State),
) -> Bool {
  var before = State {}
  before.satellites.insert("tern", satellite_of("ann"))
  before.passes.insert("shortened", shortened(stored_pass(3_000), 20, "per"))
  before.passes.insert("reported", reported_at(4_000, "per"))
  for (id, start) in [("over", 4_990), ("begun", 5_000), ("coming", 7_000)] {
    before.passes.insert(id, stored_pass(start))
  }

  before.closures.insert("storm", closure_of(6_000, 6_100, "per"))
  var after = copy before
  var tx = saved_state.fake_tx(user_id, Moment.epoch() + clock, role.rank())
  make_edit(edit after)
  saved_state.run_rules(before, after, edit tx)
  tx.broken_rule is none
}

test "only staff can set someone else's name" {
  expect is_allowed("ann", db => db.names.put("ann", "Ann"))
  expect not is_allowed("bo", db => db.names.put("ann", "Ann"))
  expect is_allowed("bo", :operator, db => db.names.put("ann", "Ann"))
}

test "an invitation needs a sender who can sign in as staff" {
  expect not is_allowed("max", :manager, db => db.inviters.put("mia", each("max", "meg")))
}

test "nobody adds a satellite in someone else's name" {
  role = each(Role.all)
  expect is_allowed("bo", role, db => db.satellites.put("skua", satellite_of("bo")))
  expect not is_allowed("bo", role, db => db.satellites.put("skua", satellite_of("ann")))
}

test "nobody adds more satellites than the limit" {
  (role, count) = (each(Role.all), each(199, 200))
  fits = is_allowed("ann", role, db => {
    for i in 0..count { db.satellites.put("dove {i}", satellite_of("ann")) }
  })

  expect fits == (count == 199)
}

test "no satellite gets more updates in a day than the limit" {
  (count, from, fits) = each((49, 1_439, true), (50, 1_439, false), (50, 1_440, true))
  var updated = copy inside(satellite_of("ann"))
  first = copy updated.entries[0]
  for i in 0..count { updated.entries.push(Entry { ..first, id: "{i}", from }) }
  expect is_allowed("ann", db => db.satellites.put("tern", Private("ann", updated))) == fits
}

test "only a manager hands a satellite over" {
  (user, role) = each(("ann", Role.representative), ("bo", Role.operator), ("max", Role.manager))
  may = role is :manager
  expect is_allowed(user, role, db => db.satellites.put("tern", satellite_of("bo"))) == may
}

fn remove_tern(edit db: State) {
  db.satellites.remove("tern")
  db.passes.clear()
}

test "only its representative or a manager removes a satellite, and its passes go with it" {
  expect is_allowed("ann", remove_tern) and is_allowed("max", :manager, remove_tern)
  expect not is_allowed("bo", each(Role.representative, Role.operator), remove_tern)
  expect not is_allowed("ann", db => db.satellites.remove("tern"))
}

test "only its representative changes a satellite's name or figures" {
  renamed = satellite_of("ann", "Skua")
  expect is_allowed("ann", db => db.satellites.put("tern", renamed))
  expect not is_allowed("bo", each(Role.all), db => db.satellites.put("tern", renamed))
}

test "only staff list, move, cancel, shorten or report on a pass" {
  (user, role, may) = each(("ann", Role.representative, false), ("olga", Role.operator, true))
  expect is_allowed(user, role, db => db.passes.put("new", stored_pass(8_000))) == may
  expect is_allowed(user, role, db => db.passes.put("coming", stored_pass(8_000))) == may
  expect is_allowed(user, role, db => db.passes.remove("coming")) == may
  shorter = shortened(stored_pass(5_000, 9), 10, user)
  expect is_allowed(user, role, db => db.passes.put("begun", shorter)) == may
}

test "no change lists more passes than a paste may have" {
  count = each(2_000, 2_001)
  fits = is_allowed("olga", :operator, db => {
    for i in 0..count { db.passes.put("{i}", stored_pass(8_000 + i * longest_pass)) }
  })

  expect fits == (count == 2_000)
}

test "a pass that has begun is never moved or canceled" {
  id = each("over", "begun")
  expect not is_allowed("max", :manager, db => db.passes.remove(id))
  expect not is_allowed("max", :manager, db => db.passes.put(id, stored_pass(8_000)))
  expect not is_allowed("max", :manager, db => db.passes.put("begun", stored_pass(5_000, 9)))
}

test "nor is one that has a report or was shortened, even if the clock is set back" {
  id = each("reported", "shortened")
  expect not is_allowed("max", :manager, 1_000m, db => db.passes.remove(id))
  expect not is_allowed("max", :manager, 1_000m, db => {
    row = db.passes.get(id) else panic("it's listed")
    db.passes.put(id, Private("tern", Pass {
      ..inside(row),
      slot: inside(stored_pass(8_000)).slot,
    }))
  })
}

test "a pass that has begun can get shorter, but no longer, and keeps its start" {
  (start, minutes, may) = each((5_000, 9, true), (5_000, 11, false), (5_001, 9, false))
  changed = shortened(stored_pass(start, minutes), 10, "olga")
  expect is_allowed("olga", :operator, db => db.passes.put("begun", changed)) == may
}

test "a shortened pass records its first length, and who last shortened it" {
  (first_minutes, name, may) = each((20, "olga", true), (10, "olga", false), (20, "per", false))
  again = shortened(stored_pass(3_000, 9), first_minutes, name)
  expect is_allowed("olga", :operator, db => db.passes.put("shortened", again)) == may
  expect not is_allowed("olga", :operator, db => db.passes.put("shortened", stored_pass(3_000)))
}

test "no other pass says that it was shortened" {
  (id, start, minutes) = each(("new", 8_000, 9), ("coming", 7_000, 9), ("begun", 5_000, 10))
  marked = shortened(stored_pass(start, minutes), 10, "olga")
  expect not is_allowed("olga", :operator, db => db.passes.put(id, marked))
}

fn reported_at(start: Minute, reporter_id: Str, minutes: PassLength = 10) -> Private<Pass> {
  report = Report { outcome: Outcome { worked: 5 }, reporter_id }
  Private("tern", Pass { slot: Slot { start, minutes }, report })
}

test "shortening a pass leaves its report as it was" {
  reporter = each("per", "olga")
  shorter = shortened(reported_at(4_000, reporter, 5), 10, "olga")
  expect is_allowed("olga", :operator, db => db.passes.put("reported", shorter))
    == (reporter == "per")
}

test "a report follows its pass, and names who made it" {
  expect is_allowed("olga", :operator, db => db.passes.put("over", reported_at(4_990, "olga")))
  expect not is_allowed("olga", :operator, db => db.passes.put("over", reported_at(4_990, "per")))
  expect not is_allowed("olga", :operator, db => db.passes.put("begun", reported_at(5_000, "olga")))
}

test "a report is corrected, but never withdrawn" {
  expect is_allowed("olga", :operator, db => db.passes.put("reported", reported_at(4_000, "olga")))
  expect not is_allowed("max", :manager, db => db.passes.put("reported", stored_pass(4_000)))
}

test "every pass belongs to a satellite" {
  expect not is_allowed(
    "olga",
    :operator,
    db => db.passes.put("new", stored_pass(8_000, 10, "ghost")),
  )
}

test "a satellite is never in two passes at once" {
  (start, minutes, is_apart) =
    each((6_990, 10, true), (6_991, 10, false), (7_009, 1, false), (7_010, 1, true))
  new_pass = stored_pass(start, minutes)
  expect is_allowed("olga", :operator, db => db.passes.put("new", new_pass)) == is_apart
  expect not is_allowed("olga", :operator, 1_000m, db => db.passes.put("begun", stored_pass(6_991)))
  expect not is_allowed("olga", :operator, db => {
    db.passes.put("long", stored_pass(8_000, longest_pass))
    db.passes.put("short", stored_pass(8_000 + longest_pass - 1, 1))
  })
}

// From the end of either pass to the start of the other.
type Gap = Int where -2 * longest_pass <= it <= 2

test "passes of any length are refused just when they share a minute" (
  first: PassLength,
  second: PassLength,
  gap: Gap,
) {
  start = each(20_000 + first + gap, 20_000 - gap - second)
  shares_one =
    List.filled_by(second, i => start + i).any(minute => 20_000 <= minute < 20_000 + first)
  var before = State {}
  before.satellites.insert("tern", satellite_of("ann"))
  before.passes.insert("first", stored_pass(20_000, first))

  var after = copy before, tx = saved_state.fake_tx("olga", Moment.epoch(), Role.operator.rank())
  after.passes.insert("second", stored_pass(start, second))
  saved_state.run_rules(before, after, edit tx)
  expect (tx.broken_rule is not none) == shares_one
}

fn closure_of(start: Minute, end: Minute, saver_id: Str) -> Closure {
  Closure { downtime: Downtime { start, end }, reason: "High wind", saver_id }
}

test "only staff list, change or remove a closure, in their own name" {
  (user, role, may) = each(("ann", Role.representative, false), ("olga", Role.operator, true))
  id = each("new", "storm")
  expect is_allowed(user, role, db => db.closures.put(id, closure_of(0, 1, user))) == may
  expect not is_allowed(user, role, db => db.closures.put(id, closure_of(0, 1, "per")))
  expect is_allowed(user, role, db => db.closures.remove("storm")) == may
}

test "a change to a closure changes no pass or report" {
  expect not is_allowed("olga", :operator, db => {
    db.closures.remove("storm")
    db.passes.put("over", reported_at(4_990, "olga"))
  })
}

test "closures may touch, but never overlap" {
  (start, end, is_apart) =
    each((5_000, 6_000, true), (5_000, 6_001, false), (6_099, 7_000, false), (6_100, 7_000, true))
  expect is_allowed("olga", :operator, db => db.closures.put("new", closure_of(start, end, "olga")))
    == is_apart
}

type Small = Int where 1 <= it <= 6

test "one change is refused just if any two of a satellite's passes would overlap" (
  listed: List<(Small, Small)>,
) {
  // Tern already has a pass from minute 7,000 to 7,010.
  added = listed[..min(listed.size, 4)].map(
    ((at, minutes)) => stored_pass(6_986 + at * 5, minutes * minutes)
  )
  slots = added.map(it => inside(it).slot) + [Slot { start: 7_000, minutes: 10 }]
  are_apart = slots.all(it => slots.count(other => other.overlaps(it)) == 1)
  expect are_apart == is_allowed("per", :operator, db => {
    for i, it in added { db.passes.put("{i}", it) }
  })
}
