// What becomes of someone's invitations when they're disabled or demoted.
import test_tabs { css }
import server/scenarios { TestClient, anonymous, checkpoint, kill, start }
import ./account { mailed_code, signed_in }
import ./main { play }
import ./people { id_of, invited }
import ./reset
import ./roles { Role }

with scenarios

// Gives the code in their link.
fn invite(sender: TestClient, name: Str, role: Role = :representative) -> Text {
  since = checkpoint()
  sender.send(Server.people.invite(name, "{name}@example.com", role))
  mailed_code(name, since)
}

fn accepts(code: Str) -> Bool {
  anonymous().post_call(Server.reset.set_password(code, "a-password")).status() == 200
}

// Those who are listed as invited.
fn waiting(staff: TestClient) -> List<Text> {
  staff.send(Server.people.list()).filter(it => it.is_invited).map(it => it.name).sorted()
}

test "disabling someone withdraws the invitations that they last sent, for good" with test_tabs {
  play(() => {
    ((max, _), (olga, _)) = (invited("max", :manager), invited("olga", :operator))
    (mia, rex) = (invite(max, "mia", :manager), invite(max, "rex"))
    expect accepts(invite(max, "ria"))
    _ = invite(max, "roy")
    roy = invite(olga, "roy")

    tab = signed_in("admin").open_tab("/people")
    tab.click("Disable max@example.com")
    expect tab.is_visible("2 invitations were withdrawn.")
    expect not tab.is_visible("mia@example.com") and not tab.is_visible("rex@example.com")
    if each(false, true) { tab.click("Enable max@example.com") }
    if each(false, true) {
      kill()
      start([])
    }

    expect not accepts(mia) and not accepts(rex) and waiting(olga) == ["roy"]
    expect signed_in("ria").send(Server.account.me()).name == "ria"
    expect accepts(roy) and accepts(invite(olga, "rex"))
  })
}

test "demoting someone withdraws those that their new role couldn't send" with test_tabs {
  play(() => {
    ((max, _), admin) = (invited("max", :manager), signed_in("admin"))
    codes = [invite(max, "mia", :manager), invite(max, "otto", :operator), invite(max, "rex")]
    tab = admin.open_tab("/people")
    tab.click("Make max@example.com operator")
    expect tab.is_visible("2 invitations were withdrawn.") and waiting(admin) == ["rex"]
    tab.click("Make max@example.com representative")
    expect tab.is_visible("1 invitation was withdrawn.") and waiting(admin).is_empty()

    tab.reload()
    tab.click("Make max@example.com manager")
    tab.click("Disable max@example.com")
    expect not tab.has_text(css("body"), "withdrawn") and not codes.any(it => accepts(it))
  })
}
