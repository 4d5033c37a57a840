// Shortening a pass that was listed too long.
import test_tabs { css }
import server/scenarios { wait }
import ../share/figures { Figures }
import ../share/minutes { hour }
import ./account { joined }
import ./main { play }
import ./passes { Station }
import ./people { invited }
import ./satellites { add_satellite, round_figures }
import ./schedule { pass_rows }

with scenarios

// Tern has 90 of its 100 GB on board at 10:00, gains 0.1 a minute, and sends 6 a minute. Its only
// pass, whose id this gives, is listed at 10:00 for 1,100 minutes. It's then 10:30.
fn mistyped() -> (Station, Text) {
  (ann, (olga, _)) = (joined("ann"), invited("olga", :operator))
  wait(1h)
  tern = add_satellite(ann, "Tern", Figures { ..round_figures(90), downlink: 800 })
  at = Station { ann, olga, tern }
  id = at.list(hour, 1_100)
  wait(30m)
  (at, id)
}

// ## Through the page

test "an operator shortens a mistyped pass, and the board shows the overflow that it hid"
    with test_tabs {
  play(() => {
    (at, _) = mistyped()
    tab = at.olga.open_tab("/")
    expect tab.texts(css(".backlog, .verdict"))
      == ["Overflows in 1 d 10 h", "0% full · 0 GB of 100 GB"]

    tab.click("Passes")
    tab.click("Shorten Tern, Mon 1 Mar 10:00")
    tab.type("True length (minutes)", "11")
    tab.click("Shorten the pass")
    tab.click("Shorten it")
    tab.click("No report 1")
    expect pass_rows(tab) == ["Mon 1 Mar 10:00: No report Counted as nothing sent"]

    tab.click("Board")
    expect tab.texts(css(".backlog, .verdict"))
      == ["Overflows in 1 h 10 min", "93% full · 93 GB of 100 GB"]
  })
}
