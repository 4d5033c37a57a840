// The example in README.md, step by step.
import test_tabs { css, open_tab }
import server/scenarios { wait }
import ./helpers/accounts { sign_in_by_form }
import ./helpers/readings { pass_rows }
import ./main { play }

test "a newcomer adds a satellite, lists a pass and reads its mark, at any time of day"
    with scenarios, test_tabs {
  (delay, tomorrow) = each((0m, 2), (14h + 59m, 2), (15h, 3))
  play(() => {
    wait(delay)
    tab = open_tab("/")
    sign_in_by_form(tab, "admin", "a-password")
    tab.click("Add a satellite")
    tab.type("Satellite", "Tern")
    tab.type("Mission", "Ice Watch")
    tab.type("Storage (GB)", "100")
    tab.type("Fills at (GB a day)", "144")
    tab.type("Downlink (Mbit/s)", "800")
    tab.type("On board (GB)", "40")
    tab.click("Add to the board")
    expect tab.title() == "Tern" and tab.texts(css(".stats dt + dd"))[1] == "In 10 h"

    tab.click("List a pass")
    tab.type("Starts (UTC)", "2027-03-0{tomorrow}T12:00")
    tab.type("Length (minutes)", "10")
    tab.click("List it")
    expect pass_rows(tab) is [row] and row.ends_with("Mar 12:00: Can't miss 60 GB lost if missed")
  })
}
