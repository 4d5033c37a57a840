// The week's passes on Thursday 1 April at 09:00, when those before Tuesday's 09:00 are over 30
// days old.
import test_tabs { css, role }
import server/scenarios { TestClient, wait }
import ../share/minutes { day }
import ./failures
import ./helpers/accounts { signed_in }
import ./helpers/requests { failing, reporting }
import ./helpers/stations { Week, week }
import ./helpers/times { monday, nine_o_clock, plan_for }
import ./main { play }

with scenarios, test_tabs

// Olga's session doesn't last that long, so this signs her in again.
fn olga_in_april() -> TestClient {
  wait(31 * 24h)
  signed_in("olga")
}

// What Tern has lost, and how many of its passes have no report and have one.
fn terns_screen(person: TestClient, at: Week) -> List<Text> {
  tab = person.open_tab("/satellites/{at.tern}")
  tab.texts(css(".stats dd")).filter(it => it.ends_with("so far")) + tab.texts(role(:tab))[2..]
}

test "a report on a pass that's over 30 days old counts, though the pass is then no longer listed" {
  play(() => {
    at = week()
    (first, olga) = (at.pass_at(monday(10)), olga_in_april())
    expect terns_screen(olga, at) == ["4,404 GB lost so far", "No report 28", "Reported 0"]
    olga.send(reporting(olga, first, 10))
    expect terns_screen(olga, at) == ["4,357 GB lost so far", "No report 27", "Reported 0"]
  })
}

test "a closure's passes are reported as failed, however old they are" {
  play(() => {
    at = week()
    (id, olga) = (at.close(plan_for(monday(9, 30), 2 * day)), olga_in_april())
    offered = olga.send(Server.failures.offer(id))?.passes else []
    expect offered.count(it => it.slot.start < nine_o_clock() + day) == 12
    expect olga.send(failing(olga, id)) == 24
    expect terns_screen(olga, at) == ["4,404 GB lost so far", "No report 16", "Reported 6"]
  })
}
