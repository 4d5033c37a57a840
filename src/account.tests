import test_tabs { css, open_tab }
import server/scenarios { anonymous, checkpoint, wait }
import ./helpers/accounts { invited, sign_in_by_form }
import ./main { play }

test "signing in takes the right password, which its owner can change" with scenarios, test_tabs {
  play(() => {
    (_, tab) = (invited("ann"), open_tab("/"))
    sign_in_by_form(tab, "ann", "a-wrong-one")
    expect tab.is_visible("Those details don't match an account.")
    sign_in_by_form(tab, "ann", "a-password")
    tab.visit("/account")
    tab.type("Current password", "a-password")
    tab.type("New password", "another-password")
    tab.click("Change password")
    expect tab.is_visible("Your password has been changed.")
  })
}

test "a visitor can't create an account, on the page or by asking the server"
    with scenarios, test_tabs {
  play(() => {
    since = checkpoint()
    joining = Server.account.join(
      "eve",
      "eve@example.com",
      "a-password",
      each(none, some(""), some("123456")),
    )
    expect anonymous().send(joining) fails e
      and e.kind is :forbidden
      and e.message == "You need an invitation to join."
    expect anonymous().send(Server.account.sign_in("eve@example.com", "a-password")) fails _
    wait(1m)
    expect since.outgoing_calls("MAIL").is_empty()
    expect open_tab("/").texts(css("button, a")) == ["Sign in", "Forgot your password?"]
  })
}
