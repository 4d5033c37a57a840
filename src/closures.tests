import calls
import json
import server/scenarios { anonymous, kill, start, wait }
import ../share/minutes { hour }
import ./helpers/accounts { signed_in }
import ./helpers/readings { listed_for }
import ./helpers/requests { changing, closing, removing }
import ./helpers/stations { week }
import ./helpers/times { between, monday, plan_for, storm, timing }
import ./main { play }

with scenarios

test "everyone who's signed in sees a closure, even after a restart, and only staff change it" {
  play(() => {
    at = week()
    id = at.close(storm())
    kill()
    start([])
    expect anonymous().send(Server.closures.list()) fails e and e.kind is :signed_out
    expect at.ann.send(Server.closures.try_out(id, storm().times)) fails e and e.kind is :forbidden
    expect at.ann.send(closing(plan_for(day, day + 1))) fails e and e.kind is :forbidden
    expect at.ann.send(changing(id, storm(), plan_for(0, 1))) fails e and e.kind is :forbidden
    expect at.ann.send(removing(id, storm())) fails e and e.kind is :forbidden
    expect listed_for(at.ann) == ["Mon 1 Mar 09:30 to Mon 1 Mar 21:00, High wind, olga"]

    signed_in("admin").send(removing(id, storm()))
    expect listed_for(at.ann).is_empty()
    expect at.olga.send(removing(id, storm())) fails e
      and e.message == "That closure has been removed."
  })
}

test "closures may touch, and any other times are refused, saying why" {
  play(() => {
    at = week()
    (_, other) = (at.close(storm()), plan_for(-hour, 0, "Repair"))
    id = at.close(other)
    overlaps = "That overlaps the closure of Mon 1 Mar 09:30 to Mon 1 Mar 21:00."
    too_far = "That starts more than 30 days from now. Check its date."
    for (from, to, reason) in [
      (monday(20, 59), monday(21), overlaps),
      (0, 31, overlaps),
      (0, day, overlaps),
      (day, day, "A closure has to end after it starts."),
      (day, day - 1, "A closure has to end after it starts."),
      (day, 31 * day + 1, "A closure can last 30 days at most."),
      (31 * day, 32 * day, too_far),
      (30 * day + 1, 31 * day, too_far),
      (-31 * day, -29 * day, too_far),
      (-30 * day - 1, -29 * day, too_far),
    ] {
      expect at.olga.send(Server.closures.try_out(none, between(from, to))) == :refused(reason)
      expect at.close(plan_for(from, to)) fails e and e.message == reason
      expect at.olga.send(changing(id, other, plan_for(from, to))) fails e and e.message == reason
    }

    for (from, to) in [(monday(21), monday(21, 30)), (29, 30), (30 * day, 60 * day)] {
      _ = at.close(plan_for(from, to))
    }

    _ = at.close(plan_for(-30 * day, -29 * day))
    expect at.ann.send(Server.closures.list()).map(it => it.downtime.times().start)
      == [-30 * day, -hour, 29, 30, monday(21), 30 * day].map(from => timing(from).start)
  })
}

test "a reason has 1 to 100 characters, and isn't blank" {
  (reason, is_valid) =
    each(("", false), (" \t", false), ("é".repeat(101), false), ("é".repeat(100), true))
  play(() => {
    at = week()

    // No call can be made of a wrong reason, so this is sent as a page that didn't check would.
    times = `{"start": "2027-03-01T09:30", "end": "2027-03-01T21:00"}`
    plan = "\{\"times\": {times}, \"reason\": {json.encode(reason)}}"
    reply = at.olga.post("/_calls/closures/add", "\{\"knows_of_cost\": true, \"plan\": {plan}}")
    expect (reply.status() == 200) == is_valid
    expect is_valid or reply.contains("Enter a reason of up to 100 characters.")
  })
}

test "at most 50 closures may have yet to end" {
  play(() => {
    at = week()
    ids = List.filled_by(50, i => at.close(plan_for(i, i + 1)))
    (over, too_many) = (plan_for(-1, 0), "At most 50 closures may have yet to end.")
    expect at.close(plan_for(day, day + 1)) fails e and e.message == too_many
    id = at.close(over)
    expect at.olga.send(changing(id, over, plan_for(day, day + 1))) fails e
      and e.message == too_many
    _ = at.olga.send(changing(ids[49], plan_for(49, 50), plan_for(49, hour)))

    wait(1m)
    _ = at.close(plan_for(day, day + 1))
  })
}

test "a changed closure carries the changer's name, and stops anyone who saw it as it was" {
  changed = each(plan_for(monday(9, 30), monday(20)), Plan { ..storm(), reason: "Ice" })
  play(() => {
    at = week()
    id = at.close(storm())
    _ = at.omar.send(changing(id, storm(), changed))
    expect at.olga.send(changing(id, storm(), plan_for(0, hour))) fails e
      and e.code == "changed_elsewhere"
    expect at.olga.send(removing(id, storm())) fails e and e.code == "changed_elsewhere"
    expect at.ann.send(Server.closures.list()).map(it => (it.downtime.times(), it.reason, it.saver))
      == [(changed.times, changed.reason, "omar")]
  })
}

test "a closure is listed until 30 days after it ends, and can keep a start that's older" {
  play(() => {
    at = week()
    first = plan_for(-30 * day, -30 * day + 5)
    id = at.close(first)
    wait(2m)
    longer = plan_for(-30 * day, -30 * day + 10)
    _ = at.omar.send(changing(id, first, longer))
    expect at.omar.send(changing(id, longer, plan_for(-30 * day + 1, 0))) fails e
      and e.message.starts_with("That starts more than 30 days from now.")

    wait(7m)
    expect listed_for(at.ann).size == 1
    wait(1m)
    expect listed_for(at.ann).is_empty()
  })
}
