import test_tabs { css, open_tab }
import server/scenarios { checkpoint }
import ./helpers/accounts { accepts, id_of, invited, mailed_code, sign_in_by_form, signed_in }
import ./helpers/stations { add_satellite }
import ./main { play }
import ./people

test "a manager invites an operator, demotes them, and disables them" with scenarios, test_tabs {
  play(() => {
    (office, since) = (signed_in("admin").open_tab("/account"), checkpoint())
    office.click("People")
    office.click("Invite someone")
    office.type("Their name", "ann")
    office.type("Their email", "ann@example.com")
    office.type("Their role", "operator")
    office.click("Invite")
    expect accepts(mailed_code("ann", since))

    ann = signed_in("ann")
    expect ann.send(Server.people.list()).size == 2
    office.click("Make ann@example.com representative")
    expect ann.send(Server.people.list()) fails e and e.kind is :forbidden
    office.click("Disable ann@example.com")
    expect ann.send(Server.people.list()) fails e and e.kind is :signed_out
  })
}

test "an operator invites a representative, who chooses a password, signs in and adds a satellite"
    with scenarios, test_tabs {
  play(() => {
    (office, since) = (invited("olga", :operator).open_tab("/people"), checkpoint())
    office.click("Invite someone")
    office.type("Their name", "Bea")
    office.type("Their email", "bea@example.com")
    office.click("Invite")

    tab = open_tab("/reset#{mailed_code("bea", since)}", browser: "Bea's")
    tab.type("Password", "a-password")
    tab.click("Set password")
    tab.click("Sign in with it")
    sign_in_by_form(tab, "bea", "a-password")
    expect tab.is_visible("Your satellites")
    _ = add_satellite(signed_in("bea"), "Auk")
    tab.reload()
    expect tab.texts(css(".standing h3")) == ["Auk"]
  })
}

test "staff are offered just the roles that they may invite, and the people whom they may change"
    with scenarios, test_tabs {
  (name, offered, changeable) = each(
    ("olga", "representative", "ann"),
    ("max", "representative operator manager", "ann olga Station manager"),
  )
  play(() => {
    _ = (invited("ann"), invited("olga", :operator), invited("max", :manager))
    staff = signed_in(name)
    everyone = staff.send(Server.people.list()).sorted_by(it => it.role.rank())
    expect everyone.filter(it => it.may_change).map(it => it.name).join(" ") == changeable
    tab = staff.open_tab("/people")
    tab.click("Invite someone")
    expect tab.texts(css("dialog option")).join(" ") == offered
  })
}

test "operators can't give a role, or change their equals or a manager" with scenarios {
  play(() => {
    (ann, _) = (invited("ann", :operator), invited("bo", :operator))
    inviting = Server.people.invite("cy", "cy@example.com", :operator)
    expect ann.send(inviting) fails e and e.kind is :forbidden
    for person in ann.send(Server.people.list()) {
      expect ann.send(Server.people.set_disabled(person.id, true)) fails e and e.kind is :forbidden
    }
  })
}

test "a manager can disable another, even the first, but not themselves" with scenarios {
  play(() => {
    (ann, first) = (invited("ann", :manager), signed_in("admin"))
    _ = ann.send(Server.people.set_disabled(id_of(ann, "admin"), true))
    expect first.send(Server.people.list()) fails e and e.kind is :signed_out
    expect ann.send(Server.people.set_disabled(id_of(ann, "ann"), true)) fails e
      and e.kind is :forbidden
  })
}
