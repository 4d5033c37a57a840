import calls { Edit, Seen }
import server/access_test { Customer }
import server/scenarios { TestClient, anonymous }
import server/two_worlds
import ../share/figures { Name, Naming, Update }
import ./account { joined, signed_in }
import ./entries { entries_of, update_to }
import ./main { play }
import ./passes { reporting, timing }
import ./people { invited }
import ./satellites { NewSatellite, add_satellite, round_figures, seen_by }

// This fails if a user can see or change what's another's, or use what's only for staff. It finds
// each export by itself, so keep it when you replace the example. If the app is meant to share
// something, list that here.
test "each route keeps users apart" with scenarios {
  set_time_limit(5m)
  access_test.run(play, set_up_users, [
    :shared("/_calls/account/join"),
    :shared("/_calls/reset/*"),
  ])
}

// The test above lets a `:shared` route send anything. This one plays a scene twice, changing only
// a secret, and fails if any route then sends an outsider something different. Copy it for each
// thing that your app hides, such as a private title or a bid.
test "only staff can tell what a member's email address is" with scenarios {
  set_time_limit(5m)
  two_worlds.run(play, worlds => {
    (admin, (bo, _)) = (signed_in("admin"), invited("bo"))
    _ = worlds.secretly_either(
      owner: admin,
      outsiders: [bo, anonymous()],
      () => admin.post_call(Server.people.invite("Ann", "ann@example.com", :representative)),
      () => admin.post_call(Server.people.invite("Ann", "amy@example.com", :representative)),
    )
  })
}

// List what a lower role may use after `except`, so that a route that's added later is refused too.
const only_for_managers = """
  /_calls/sample/* /_calls/satellites/hand_over
  /_calls/people/* except /_calls/people/list /_calls/people/invite /_calls/people/withdraw
  /_calls/people/set_disabled
  """

// This is called for each of two users, on one server. If the test can't make an export work, it
// prints a line to add here, and a release waits for that.
fn set_up_users(name: Str) -> Customer {
  (user, signed_out, admin) = (joined(name), joined("old-{name}"), signed_in("admin"))
  expect signed_out.post("/_calls/sign_out", "").status() == 204
  ((clerk, _), (leaver, leaver_id)) =
    (invited("clerk-{name}", :operator), invited("left-{name}", :operator))
  use_everything(user, clerk, "{name}-1")
  Customer {
    people: [user],
    staff: [copy admin, copy clerk],  // They may see every user's data.
    staff_only: [
      "/_calls/people/*", "/_calls/passes/*", "/_calls/sample/*", "/_calls/satellites/hand_over",
    ],
    refused: [(signed_out, "/_calls/account/me"), (clerk, only_for_managers)],
    leavers: [(leaver, admin.new_call(Server.people.set_disabled(leaver_id, true)))],
  }
}

// Sends the calls whose arguments have to agree with a saved row, which the test can't guess.
fn use_everything(owner: TestClient, operator: TestClient, name: Str) {
  naming = Naming { name: Name(name), mission: "Ice Watch" }
  first = Update { figures: round_figures(), as_of: timing(-120).start }
  id = owner.send(Server.satellites.add(NewSatellite { naming, first }))
  for after in [-90, -80] {
    _ = owner.send(Server.entries.add(id, update_to(round_figures(5), after)))
  }

  saved = entries_of(owner, id)
  _ = owner.send(
    Server.entries.correct(id, saved[1].id, Edit.of(saved[1].figures, round_figures(6)))
  )
  _ = owner.send(Server.satellites.rename(id, Edit.of(naming, Naming {
    ..naming,
    mission: "Thaw",
  })))

  owner.send(Server.entries.remove(id, Seen.of(saved[2])))

  spare = add_satellite(owner, Name("{name}-spare"))
  owner.send(Server.satellites.remove(seen_by(owner, spare)))

  _ = operator.send(Server.passes.add_many(id, "2027-03-03 10:00 10"))
  pass = operator.send(Server.passes.add(id, timing(600), false))
  _ = operator.send(Server.passes.move(pass, Edit.of(timing(600), timing(700))))
  operator.send(reporting(operator, operator.send(Server.passes.add(id, timing(-60), true)), 7))
}
