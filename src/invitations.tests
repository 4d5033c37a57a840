// What becomes of someone's invitations when they're disabled or demoted.
import tasks
import test_tabs { css }
import server/scenarios { TestClient, kill, start, wait }
import ../share/roles { Role }
import ./account
import ./helpers/accounts { accepts, id_of, invite, invited, signed_in }
import ./main { play }
import ./people

with scenarios

// Those who are listed as invited.
fn waiting(staff: TestClient) -> List<Text> {
  staff.send(Server.people.list()).filter(it => it.is_invited).map(it => it.name).sorted()
}

test "disabling someone withdraws the invitations that they last sent, for good" with test_tabs {
  play(() => {
    (max, olga) = (invited("max", :manager), invited("olga", :operator))
    (mia, rex) = (invite(max, "mia", :manager), invite(max, "rex"))
    expect accepts(invite(max, "ria"))
    _ = invite(max, "roy")
    roy = invite(olga, "roy")

    tab = signed_in("admin").open_tab("/people")
    tab.click("Disable max@example.com")
    expect tab.is_visible("2 invitations were withdrawn.")
    expect not tab.is_visible("mia@example.com") and not tab.is_visible("rex@example.com")
    if each(false, true) { tab.click("Enable max@example.com") }
    if each(false, true) {
      kill()
      start([])
    }

    expect not accepts(mia) and not accepts(rex) and waiting(olga) == ["roy"]
    expect signed_in("ria").send(Server.account.me()).name == "ria"
    expect accepts(roy) and accepts(invite(olga, "rex"))
  })
}

test "demoting someone withdraws those that their new role couldn't send" with test_tabs {
  play(() => {
    (max, admin) = (invited("max", :manager), signed_in("admin"))
    codes = [invite(max, "mia", :manager), invite(max, "otto", :operator), invite(max, "rex")]
    tab = admin.open_tab("/people")
    tab.click("Make max@example.com operator")
    expect tab.is_visible("2 invitations were withdrawn.") and waiting(admin) == ["rex"]
    tab.click("Make max@example.com representative")
    expect tab.is_visible("1 invitation was withdrawn.") and waiting(admin).is_empty()

    tab.reload()
    tab.click("Make max@example.com manager")
    tab.click("Disable max@example.com")
    expect not tab.has_text(css("body"), "withdrawn") and not codes.any(it => accepts(it))
  })
}

test "a manager can withdraw another's invitation of a manager, and an operator can't"
    with test_tabs {
  play(() => {
    (max, olga) = (invited("max", :manager), invited("olga", :operator))
    code = invite(max, "mia", :manager)
    expect olga.send(Server.people.withdraw(id_of(olga, "mia"))) fails e and e.kind is :forbidden

    tab = signed_in("admin").open_tab("/people")
    tab.click("Withdraw mia@example.com")
    expect not tab.is_visible("mia@example.com") and not accepts(code)
  })
}

test "giving an invitee a higher role doesn't change whose invitation it is" {
  play(() => {
    (max, olga) = (invited("max", :manager), invited("olga", :operator))
    (max_id, olga_id) = (id_of(max, "max"), id_of(max, "olga"))
    (code, admin) = (invite(olga, "rex"), signed_in("admin"))
    _ = max.send(Server.people.set_role(id_of(max, "rex"), :manager))
    expect admin.send(Server.people.set_disabled(max_id, true)) == 0 and waiting(admin) == ["rex"]
    expect admin.send(Server.people.set_disabled(olga_id, true)) == 1 and not accepts(code)
  })
}

// ## Any run of invitations and changes, against a plain list

type Sender = max | meg
type Guest = gil | gus

type Step =
  | invite(Sender, Guest, Role)
  | accept(Guest)
  | give_role(Sender, Role)
  | disable(Sender)
  | enable(Sender)
  | give_guest_role(Guest, Role)

type Steps = List<Step> where it.size <= 12

data Sent { sender: Sender, role: Role, code: Text }

fn could_send(sender: Role, role: Role) -> Bool {
  sender is :manager or (sender is :operator and role is :representative)
}

test "a link works just if its last sender hasn't since lost the right to send it" (steps: Steps) {
  set_time_limit(2m)
  play(() => {
    admin = signed_in("admin")
    ids = Sender.all.map(it => id_of(invited(it.name, :manager), it.name))
    var roles = [Role.manager; 2], is_disabled = [false; 2], has_joined = [false; 2]
    var open = Map<Guest, Sent>(), codes = List<(Guest, Text)>()
    for step in [Step.invite(:max, :gil, :operator)] + steps {
      match step {
        :invite(sender, guest, role) => {
          rank = roles[Int(sender)]
          if is_disabled[Int(sender)] or has_joined[Int(guest)] or not could_send(rank, role) {
            continue
          }

          // Nobody can invite their equal again.
          if open.get(guest) is some(sent) and sent.role.rank() >= rank.rank() { continue }
          code = invite(signed_in(sender.name), guest.name, role)
          open[guest] = Sent { sender, role, code }
          codes.push((guest, code))
        }
        :accept(guest) => if open.swap_remove(guest) is some(sent) {
          expect accepts(sent.code)
          has_joined[Int(guest)] = true
        }
        :give_role(sender, role) => {
          if role == roles[Int(sender)] { continue }
          _ = admin.post_call(Server.people.set_role(ids[Int(sender)], role))
          roles[Int(sender)] = role
          open.retain((_, it) => it.sender != sender or could_send(role, it.role))
        }
        :disable(sender) | :enable(sender) => {
          is_disabled[Int(sender)] = step is :disable(_)
          _ = admin.post_call(Server.people.set_disabled(ids[Int(sender)], step is :disable(_)))
          if step is :disable(_) { open.retain((_, it) => it.sender != sender) }
        }
        :give_guest_role(guest, role) => if edit open.get(guest) is some(sent)
            and sent.role != role {
          _ = admin.post_call(Server.people.set_role(id_of(admin, guest.name), role))
          sent.role = role
        }
      }

      expect waiting(admin) == open.keys().map(it => Text(it.name)).sorted()
    }

    for (guest, code) in codes { expect accepts(code) == (open.get(guest)?.code == code) }
    for guest in Guest.all {
      if has_joined[Int(guest)] { _ = signed_in(guest.name).send(Server.account.me()) }
    }
  })
}

// How many milliseconds late a call is sent.
type Lag = Int where 0 <= it <= 8

test "an invitation that's sent just as its sender loses the right doesn't outlast that" (
  lags: [Lag; 2],
  is_demoted: Bool,
) {
  set_time_limit(2m)
  play(() => {
    (max, admin) = (invited("max", :manager), signed_in("admin"))
    max_id = id_of(admin, "max")
    inviting = max.new_call(Server.people.invite("mia", "mia@example.com", :manager))
    ousting = if is_demoted {
      admin.new_call(Server.people.set_role(max_id, :operator))
    } else {
      admin.new_call(Server.people.set_disabled(max_id, true))
    }

    statuses = simulate(only: [], () => tasks.map_index(2, i => {
      wait(1ms * lags[i])
      [inviting, ousting][i].send().status()
    }))

    expect statuses[0] is 200 | 401 | 403 and statuses[1] == 200 and waiting(admin).is_empty()
  })
}

test "an invitation is withdrawn though it has expired, or its account is disabled" {
  play(() => {
    max = invited("max", :manager)
    _ = (invite(max, "mia", :manager), invite(max, "rex"))
    _ = max.send(Server.people.set_disabled(id_of(max, "mia"), true))
    wait(8 * 24h)
    admin = signed_in("admin")
    expect admin.send(Server.people.set_disabled(id_of(admin, "max"), true)) == 2
      and waiting(admin).is_empty()
  })
}
