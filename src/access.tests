import calls { Edit, Seen }
import json { Json }
import server/access_test { Customer }
import server/scenarios { TestClient, anonymous }
import server/two_worlds
import ../share/figures { Name, Naming, Update }
import ../share/period { Zoom }
import ./board
import ./closures
import ./detail
import ./entries
import ./helpers/accounts { id_of, invited, signed_in }
import ./helpers/readings { entries_of }
import ./helpers/requests {
  changing, closing, failing, removing, reporting, seen_by, shortening, update_to,
}
import ./helpers/stations { add_satellite, round_figures, station }
import ./helpers/times { plan_for, storm, timing }
import ./main { play }
import ./passes
import ./people
import ./satellites { NewSatellite }
import ./schedule

// This fails if a user can see or change what's another's, or use what's only for staff. It finds
// each export by itself.
test "each route keeps users apart" with scenarios {
  set_time_limit(5m)
  access_test.run(play_in_a_storm, set_up_users, [
    :shared("/_calls/account/join"),
    :shared("/_calls/reset/*"),
  ])
}

// The storm takes a pass of each user's satellite, so its cost names them.
fn play_in_a_storm(scene: fn()) {
  play(() => {
    _ = signed_in("admin").send(closing(storm()))
    scene()
  })
}

data SecretPass { id: Text, satellite_id: Text }

SecretPass is Json

// This plays a scene with Ann's satellite and without it, and fails if any route then sends Bo or a
// visitor something different.
test "a representative can't tell that another's satellite exists" with scenarios {
  set_time_limit(5m)
  two_worlds.run(play, worlds => {
    (ann, bo, olga) = (invited("ann"), invited("bo"), invited("olga", :operator))
    skua = add_satellite(bo, "Skua")
    pass = olga.send(Server.passes.add(skua, timing(60), false))
    secret = worlds.secretly(owner: ann, outsiders: [copy bo, anonymous()], () => {
      swan = add_satellite(ann, "Swan", round_figures(99))
      _ = olga.send(Server.passes.add(swan, timing(-60), true))
      olga.post_call(Server.schedule.one(olga.send(Server.passes.add(swan, timing(60), false))))
    })

    // This query has too many combinations of arguments for two_worlds to try them all.
    hidden = json.decode<SecretPass>(secret.body.utf8_lossy())
    for outsider in [copy bo, anonymous()] {
      for id in [copy skua, copy hidden.satellite_id] {
        for zoom in Zoom.all {
          _ = outsider.post_call(Server.detail.of(id, zoom, hidden.id))
        }
      }
    }

    try_writes([bo, anonymous()], skua, pass, "none")
  })
}

test "nor can they tell from a closure that costs it something" with scenarios {
  set_time_limit(5m)
  two_worlds.run(play, worlds => {
    (bo, olga) = (invited("bo"), invited("olga", :operator))
    closure = olga.send(closing(plan_for(60, 90, "Ice Watch")))
    _ = worlds.secretly(owner: olga, outsiders: [copy bo, anonymous()], () => {
      olga.post_call(Server.passes.add(add_satellite(olga, "Swan"), timing(60), false))
    })

    try_writes([bo, anonymous()], "none", "none", closure)
  })
}

// two_worlds can't make up arguments for these calls by itself.
fn try_writes(outsiders: [TestClient], satellite_id: Str, pass_id: Str, closure_id: Str) {
  for outsider in outsiders {
    _ = outsider.post_call(Server.entries.add(satellite_id, update_to(round_figures(5))))
    _ = outsider.post_call(Server.people.withdraw("none"))
    _ = outsider.post_call(Server.passes.add(satellite_id, timing(90), false))
    _ = outsider.post_call(Server.passes.add_many(satellite_id, "2027-03-01 10:00 10"))
    _ = outsider.post_call(Server.passes.move(pass_id, Edit.of(timing(60), timing(90))))

    // This has no new time or word, since two_worlds tries only so many combinations of those.
    plan = plan_for(60, 90, "Ice Watch")
    _ = outsider.post_call(Server.closures.try_out(closure_id, plan.times))
    _ = outsider.post_call(closing(plan))
    _ = outsider.post_call(changing(closure_id, plan, plan))
    _ = outsider.post_call(removing(closure_id, plan))
  }
}

test "only staff can tell what a member's email address is" with scenarios {
  set_time_limit(5m)
  two_worlds.run(play, worlds => {
    (admin, bo) = (signed_in("admin"), invited("bo"))
    _ = worlds.secretly_either(
      owner: admin,
      outsiders: [copy bo, anonymous()],
      () => admin.post_call(Server.people.invite("Ann", "ann@example.com", :representative)),
      () => admin.post_call(Server.people.invite("Ann", "amy@example.com", :representative)),
    )

    try_writes([bo, anonymous()], "none", "none", "none")
  })
}

test "an operator who is made a representative no longer sees or runs the station" with scenarios {
  play(() => {
    (at, manager) = (station(), signed_in("admin"))
    pass = at.list(60)
    _ = manager.send(Server.people.set_role(id_of(manager, "olga"), :representative))
    expect at.olga.send(Server.board.ranking()).standings.is_empty()
    expect at.olga.send(Server.schedule.one(pass)) is none
    expect at.list(90) fails e and e.kind is :forbidden
  })
}

// What an operator may use follows `except`, so that a route that's added later is refused too.
const only_for_managers = """
  /_calls/sample/* /_calls/satellites/hand_over
  /_calls/people/* except /_calls/people/list /_calls/people/invite /_calls/people/withdraw
  /_calls/people/set_disabled
  """

// This is called for each of two representatives, on one server.
fn set_up_users(name: Str) -> Customer {
  (user, signed_out, admin) = (invited(name), invited("old-{name}"), signed_in("admin"))
  expect signed_out.post("/_calls/sign_out", "").status() == 204
  (operator, leaver) = (invited("operator-{name}", :operator), invited("left-{name}", :operator))
  leaver_id = id_of(admin, "left-{name}")
  use_everything(user, operator, "{name}-1")
  Customer {
    people: [user],
    staff: [copy admin, copy operator],  // They may see every user's data.
    staff_only: [
      "/_calls/people/*",
      "/_calls/passes/*",
      "/_calls/schedule/list_upcoming",
      "/_calls/sample/*",
      "/_calls/satellites/hand_over",
      "/_calls/closures/* except /_calls/closures/list",
      "/_calls/failures/*",
    ],
    refused: [(signed_out, "/_calls/account/me"), (operator, only_for_managers)],
    leavers: [(leaver, admin.new_call(Server.people.set_disabled(leaver_id, true)))],
  }
}

// Sends the calls whose arguments have to agree with a saved row, which the test can't guess.
fn use_everything(owner: TestClient, operator: TestClient, name: Str) {
  naming = Naming { name: Name(name), mission: "Ice Watch" }
  first = Update { figures: round_figures(), as_of: timing(-120).start }
  id = owner.send(Server.satellites.add(NewSatellite { naming, first }))
  for after in [-90, -80] {
    _ = owner.send(Server.entries.add(id, update_to(round_figures(5), after)))
  }

  saved = entries_of(owner, id)
  _ = owner.send(
    Server.entries.correct(id, saved[1].id, Edit.of(saved[1].figures, round_figures(6)))
  )
  _ = owner.send(Server.satellites.rename(id, Edit.of(naming, Naming {
    ..naming,
    mission: "Thaw",
  })))

  owner.send(Server.entries.remove(id, Seen.of(saved[2])))

  spare = add_satellite(owner, Name("{name}-spare"))
  owner.send(Server.satellites.remove(seen_by(owner, spare)))

  _ = operator.send(Server.passes.add_many(id, "2027-03-03 10:00 10"))
  pass = operator.send(Server.passes.add(id, timing(600), false))
  _ = operator.send(Server.passes.move(pass, Edit.of(timing(600), timing(700))))
  past = operator.send(Server.passes.add(id, timing(-60), true))
  operator.send(reporting(operator, past, 7))
  operator.send(shortening(operator, past, 8))

  closure = operator.send(closing(plan_for(-200, -100)))
  longer = operator.send(changing(closure, plan_for(-200, -100), plan_for(-200, -90)))
  _ = operator.send(Server.closures.try_out(closure, longer.times))
  _ = operator.send(Server.passes.add(id, timing(-110), true))
  _ = operator.send(failing(operator, closure))
  operator.send(removing(closure, longer))
}
