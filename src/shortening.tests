// Shortening a pass that was listed too long.
import calls { ExportCall, Seen }
import test_tabs { css }
import server/scenarios { TestClient, wait }
import ../share/figures { Figures }
import ../share/minutes { hour }
import ../share/slots { PassLength, Worked }
import ./account { joined }
import ./board { Standing }
import ./detail
import ./main { play }
import ./passes { Reportable, Station, pass_row, reporting, station }
import ./people { invited }
import ./satellites { add_satellite, round_figures }
import ./schedule { pass_rows }

with scenarios

// Tern has 90 of its 100 GB on board at 10:00, gains 0.1 a minute, and sends 6 a minute. Its only
// pass, whose id this gives, is listed at 10:00 for 1,100 minutes. It's then 10:30.
fn mistyped() -> (Station, Text) {
  (ann, (olga, _)) = (joined("ann"), invited("olga", :operator))
  wait(1h)
  tern = add_satellite(ann, "Tern", Figures { ..round_figures(90), downlink: 800 })
  at = Station { ann, olga, tern }
  id = at.list(hour, 1_100)
  wait(30m)
  (at, id)
}

// The call that shortens a pass as `person` sees it now.
pub fn shortening(person: TestClient, id: Str, minutes: Int) -> ExportCall<()> {
  row = pass_row(person, id)
  Server.passes.shorten(id, Seen.of(Reportable { slot: row.slot, outcome: row.outcome }), minutes)
}

fn standing_of(person: TestClient, id: Str) -> Standing {
  person.send(Server.detail.of(id, :days, none)).standing
}

// A pass is listed for `listed` minutes, and the slip is `noticed` that long after it began.
data Slip { listed: PassLength, real: PassLength, noticed: Worked, worked: Worked? }

test "whenever a slip is put right, the forecast is as if the pass had been listed right" (
  slip: Slip,
) {
  set_time_limit(2m)
  listed = max(2, slip.listed)
  real = 1 + slip.real % (listed - 1)
  play(() => {
    at = station()
    twin = add_satellite(at.ann, "Tern", round_figures(40))
    (wrong, right) = (at.list(0, listed), at.list(0, real, twin))
    wait(1m * slip.noticed)
    if slip.noticed >= listed and slip.worked is some(worked) {
      for id in [wrong, right] { at.olga.send(reporting(at.olga, id, min(worked, real))) }
    }

    at.olga.send(shortening(at.olga, wrong, real))
    (mended, expected) = (standing_of(at.ann, at.tern), standing_of(at.ann, twin))
    expect (mended.outlook, mended.past, mended.future)
      == (expected.outlook, expected.past, expected.future)
    (row, twin_row) = (pass_row(at.ann, wrong), pass_row(at.ann, right))
    expect (row.slot, row.stage, row.stake, row.outcome, row.reporter)
      == (twin_row.slot, twin_row.stage, twin_row.stake, twin_row.outcome, twin_row.reporter)
  })
}

// ## Through the page

test "an operator shortens a mistyped pass, and the board shows the overflow that it hid"
    with test_tabs {
  play(() => {
    (at, _) = mistyped()
    tab = at.olga.open_tab("/")
    expect tab.texts(css(".backlog, .verdict"))
      == ["Overflows in 1 d 10 h", "0% full · 0 GB of 100 GB"]

    tab.click("Passes")
    tab.click("Shorten Tern, Mon 1 Mar 10:00")
    tab.type("True length (minutes)", "11")
    tab.click("Shorten the pass")
    tab.click("Shorten it")
    tab.click("No report 1")
    expect pass_rows(tab) == ["Mon 1 Mar 10:00: No report Counted as nothing sent"]

    tab.click("Board")
    expect tab.texts(css(".backlog, .verdict"))
      == ["Overflows in 1 h 10 min", "93% full · 93 GB of 100 GB"]
  })
}
