// A request has 256 MiB. These give each screen's query a small part of that, and more passes than
// would fit in it.
import calls
import error
import tasks
import server/backend { Now }
import server/private_rows { Private }
import ../share/downtime { Downtime }
import ../share/minutes { day, hour }
import ./access
import ./board
import ./closures
import ./costs
import ./curve
import ./detail
import ./failures { count_taken }
import ./helpers/replay { replay }
import ./helpers/rows { satellite_of, stored_pass }
import ./helpers/sketches { DrawnEntry, DrawnPass, Orbit, Sketch, long_sketch, short_sketch }
import ./helpers/times { nine_o_clock }
import ./records { Closure }
import ./schedule
import ./state { State }

fn moment() -> Now { Now(Moment.epoch() + 1m * nine_o_clock()) }

fn closed_day() -> Downtime {
  Downtime { start: nine_o_clock(), end: nine_o_clock() + day }
}

// Ann's satellites are numbered from 0. The first has two passes, and a storm takes one.
fn station_of(satellites: Int) -> State {
  var db = State {}
  for i in 0..satellites { db.satellites.insert("{i}", satellite_of("ann")) }
  db.passes.insert("taken", stored_pass(nine_o_clock() + hour, 10, "0"))
  db.passes.insert("next", stored_pass(nine_o_clock() + 2 * day, 10, "0"))
  db.closures.insert("storm", Closure {
    downtime: closed_day(),
    reason: "High wind",
    saver_id: "olga",
  })

  db
}

fn within_a_megabyte(query: concurrent fn() -> Bool fails calls.CallError | error.Error) -> Bool {
  tasks.isolated(limits: tasks.Limits { memory: 1 << 20 }, query) catch _ { false }
}

fn check_fleet_queries(db: State) {
  (ann, now) = (backend.fake_user("ann"), moment())
  expect within_a_megabyte(() => board.ranking(ann, db, now).standings.size == db.satellites.size())
  expect within_a_megabyte(() => closures.list(ann, db, now)[0].cost?.tolls.size == 1)
  expect within_a_megabyte(() => costs.saved_cost(db, access.caller(ann), "storm", now).total > 0)
}

type FleetSize = Int where 1 <= it <= 30

test "no query holds the old, reported passes, however many satellites share them" (
  satellites: FleetSize,
) {
  set_time_limit(2m)
  var db = station_of(satellites)
  for i in 0..12_000 {
    start = nine_o_clock() - 31 * day - i * 100
    db.passes.insert("{i}", stored_pass(start, 10, "{i % satellites}", i % 11))
  }

  check_fleet_queries(db)
  (ann, now) = (backend.fake_user("ann"), moment())
  expect within_a_megabyte(() => schedule.list(ann, db, now).size == 2)
  expect within_a_megabyte(() => schedule.one(ann, db, now, "0")?.outcome?.worked == 0)
  expect within_a_megabyte(() => detail.of(ann, db, now, "0", :weeks, "next").what_if is not none)
  expect within_a_megabyte(() => count_taken(db, closed_day(), now + 24h) == 1)

  // This is what `list_upcoming` reads. Only staff can call that, and a test can't fake one.
  first = access.satellite(db, access.caller(ann), "0")
  expect within_a_megabyte(() => first.passes_from(db, nine_o_clock()).size == 2)
}

test "the board and the closures hold only one satellite's passes at a time" {
  set_time_limit(2m)
  var db = station_of(30)
  for i in 0..12_000 {
    start = nine_o_clock() + 4 * day + i / 30 * 50
    db.passes.insert("{i}", stored_pass(start, 1, "{i % 30}"))
  }

  check_fleet_queries(db)
}

// ## Every pass counts

// The board is as if the whole history had been replayed, and has every pass with no report.
fn expect_all_counted(given: Sketch) {
  var db = State {}
  db.satellites.insert("tern", Private("ann", given.satellite))
  for it in given.passes { db.passes.insert(it.id, Private("tern", it.pass)) }
  for downtime in given.closed {
    db.closures.insert("{downtime.start}", Closure { downtime, reason: "Wind", saver_id: "olga" })
  }

  shown = board.ranking(backend.fake_user("ann"), db, Now(Moment.epoch() + 1m * given.now))
  (standing, whole) = (shown.standings[0], given.forecast())
  expect (standing.outlook.backlog, standing.outlook.lost) == replay(given, given.now)[given.now]
  expect standing.outlook == whole.outlook()
  expect standing.past == curve.curve(whole.timeline, shown.period.from, given.now)
  expect standing.passes.all(row => row.stake == whole.stakes.get(row.id))
  expect standing.passes.filter(row => row.stage is :unreported).map(row => row.id)
    == given.passes
      .filter(it => it.pass.report is none and it.pass.slot.end() <= given.now)
      .map(it => it.id)
}

test "every pass counts, whichever of them and of the entries are over 30 days old" (
  first: DrawnEntry,
  later: List<DrawnEntry>,
  drawn: List<DrawnPass>,
  wait: u8,
  beyond: u8,
) {
  set_time_limit(2m)
  expect_all_counted(Sketch {
    ..short_sketch(first, later, drawn, wait),
    now: 30 * day + 4 * Int(beyond),
  })
}

test "and so does each of two months of passes, up to two months later" (orbit: Orbit, seed: u16) {
  set_time_limit(2m)
  given = long_sketch(orbit, seed)
  expect_all_counted(Sketch { ..given, now: given.now + Int(seed) * 1_009 % (60 * day) })
}
