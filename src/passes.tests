import calls
import server/saved_state
import server/scenarios { kill, start, wait }
import ../share/minutes { day, hour }
import ../share/roles { Role }
import ../share/slots
import ./helpers/readings { pass_row }
import ./helpers/requests { reporting, seen_critical }
import ./helpers/rows { satellite_of }
import ./helpers/stations { add_satellite, station }
import ./helpers/times { timing }
import ./main { play }
import ./schedule
import ./state

with scenarios

test "a satellite's passes can't overlap, though another satellite's can" {
  play(() => {
    at = station()
    _ = at.list(hour)
    expect at.list(hour + 9) fails e
      and e.message == "That overlaps Swan's pass of Mon 1 Mar 10:00."
    _ = at.list(hour + 10)
    _ = at.list(hour, satellite: add_satellite(at.ann, "Skua"))
  })
}

test "a pass that's over is only listed on purpose, and none is listed months away" {
  play(() => {
    at = station()
    expect at.list(-10) fails e and e.message.starts_with("That pass is already over.")
    _ = at.olga.send(Server.passes.add(at.satellite, timing(-10), true))
    _ = at.list(30 * day)
    far = Server.passes.add(at.satellite, timing(each(-31 * day, 31 * day)), true)
    expect at.olga.send(far) fails e and e.message.starts_with("That's more than 30 days from now.")
  })
}

test "a pass is moved only to a free time that's to come, by someone who saw where it was" {
  play(() => {
    at = station()
    (first, _) = (at.list(hour), at.list(2 * hour))
    _ = at.olga.send(Server.passes.move(first, Edit.of(timing(hour), timing(hour + 5))))
    for (to, refusal) in [(2 * hour - 5, "That overlaps"), (-5, "A pass can only be moved")] {
      moving = Server.passes.move(first, Edit.of(timing(hour + 5), timing(to)))
      expect at.olga.send(moving) fails e and e.message.starts_with(refusal)
    }

    stale_move = Server.passes.move(first, Edit.of(timing(hour), timing(3 * hour)))
    expect at.olga.send(stale_move) fails e and e.code == "changed_elsewhere"
    stale_cancel = Server.passes.cancel(first, seen_critical(timing(hour)))
    expect at.olga.send(stale_cancel) fails e and e.code == "changed_elsewhere"
  })
}

test "a pass can be canceled until it begins" {
  play(() => {
    at = station()
    (first, second) = (at.list(5), at.list(hour))
    wait(5m)
    expect at.olga.send(Server.passes.cancel(first, seen_critical(timing(5)))) fails e
      and e.message.starts_with("That pass has begun")
    expect at.olga.send(Server.passes.move(first, Edit.of(timing(5), timing(30)))) fails e
      and e.message.starts_with("That pass has begun")

    canceling = Server.passes.cancel(second, seen_critical(timing(hour)))
    at.olga.send(canceling)
    expect at.olga.send(canceling) fails e and e.message == "That pass has been canceled."
  })
}

test "a representative can't list, move or cancel even their own satellite's passes" {
  play(() => {
    at = station()
    id = at.list(hour)
    expect at.ann.send(Server.passes.add(at.satellite, timing(day), false)) fails e
      and e.kind is :forbidden
    expect at.ann.send(Server.passes.add_many(at.satellite, "2027-03-02 10:00 10")) fails e
      and e.kind is :forbidden
    expect at.ann.send(Server.passes.move(id, Edit.of(timing(hour), timing(day)))) fails e
      and e.kind is :forbidden
    expect at.ann.send(Server.passes.cancel(id, seen_critical(timing(hour)))) fails e
      and e.kind is :forbidden
  })
}

// ## Reports

test "a pass is reported on only once it's over, and for no more minutes than it had" {
  play(() => {
    at = station()
    id = at.list(5)
    wait(14m)
    expect at.olga.send(reporting(at.olga, id, 3)) fails e
      and e.message == "That pass isn't over until Mon 1 Mar 09:15 UTC."

    wait(1m)
    expect pass_row(at.ann, id).stage is :unreported
    expect at.olga.send(reporting(at.olga, id, 11)) fails e
      and e.message == "The pass only had 10 minutes."
    expect at.ann.send(reporting(at.ann, id, 10)) fails e and e.kind is :forbidden

    at.olga.send(reporting(at.olga, id, 10, "Clear"))
    kill()
    start([])
    row = pass_row(at.ann, id)
    expect row.outcome == Outcome { worked: 10, note: "Clear" } and row.reporter == "olga"
  })
}

test "a report is saved once, even if the server crashes or its disk fails" {
  play(() => {
    at = station()
    id = at.list_late(-hour)
    (same_call, call) = (at.olga.with_header("idempotency-key", "k1"), reporting(at.olga, id, 7))
    _ = simulate(() => same_call.post_call(call))
    same_call.send(call)
    expect pass_row(at.ann, id).outcome?.worked == 7
  })
}

test "a reported pass leaves the list after 30 days, but an unreported one never does" {
  play(() => {
    at = station()
    (forgotten, reported) = (at.list_late(-30 * day), at.list_late(-30 * day + 10))
    at.olga.send(reporting(at.olga, reported, 10))
    expect at.ann.send(Server.schedule.list()).size == 2
    wait(11m)
    expect at.ann.send(Server.schedule.list()).map(row => row.id) == [forgotten]
  })
}

test "a reported pass keeps its report, even if the clock is then set back to before it" {
  slot = Slot { start: 5_000, minutes: 10 }
  var db = State {}, tx = saved_state.fake_tx("olga", Moment.epoch() + 4_000m, Role.operator.rank())
  db.satellites.insert("tern", satellite_of("ann"))
  report = Report { outcome: Outcome { worked: 0 }, reporter_id: "per" }
  db.passes.insert("failed", Private("tern", Pass { slot, report }))

  later = Edit.of(slot.timing(), Slot { ..slot, start: 6_000 }.timing())
  expect move(edit db, edit tx, "failed", later) fails calls.CallError(e)
    and e.message.starts_with("That pass has begun")
  expect cancel(edit db, edit tx, "failed", Seen.of(Cancelable {
    slot,
    is_critical: false,
  })) fails calls.CallError(e) and e.message.starts_with("That pass has begun")
}
