// The Passes screen. Tern has 40 of its 100 GB on board at 09:00, and gains 6 an hour.
import test_tabs { BrowserTab, css, open_blank_tab, role }
import server/scenarios { becomes_true, wait }
import ../share/minutes { hour }
import ./account { joined, sign_in_by_form }
import ./main { play }
import ./passes { reporting, station }
import ./satellites { add_satellite, round_figures }

with scenarios, test_tabs

// Each row's time, and its status.
pub fn pass_rows(tab: BrowserTab) -> List<Text> {
  (times, statuses) = (tab.texts(css("td.starts")), tab.texts(css("td .pass-status")))
  List.filled_by(times.size, i => "{times[i]}: {statuses[i]}")
}

test "an operator lists a pass in UTC, wherever their device is" {
  play(() => {
    _ = station()
    tab = open_blank_tab()
    tab.set_time_zone("America/Anchorage")
    tab.visit("/passes")
    sign_in_by_form(tab, "olga", "a-password")
    expect tab.is_visible("No passes are coming up.")
    tab.click("List a pass")
    tab.type("Satellite", "Tern (Ice Watch)")
    tab.type("Starts (UTC)", "2027-02-28T14:20")
    tab.type("Length (minutes)", "10")
    tab.click("List it")
    expect tab.has_text(css("form"), "That pass is already over.")

    tab.type("Starts (UTC)", "2027-03-01T14:20")
    tab.click("List it")
    expect pass_rows(tab) == ["Mon 1 Mar 14:20: Can't miss 30 GB lost if missed"]
  })
}

test "each tab has its own passes, with what each did or stands to lose" {
  play(() => {
    at = station()

    // Skua gains 1 GB an hour, and fills at hour 60. Its first pass takes 3 GB, and its second all.
    skua = add_satellite(at.ann, "Skua", round_figures(40, fill: 24))
    (_, _) = (at.list(hour, 1, skua), at.list(50 * hour, 60, skua))
    _ = at.list_late(-hour)
    for i, worked in [10, 4, 0] {
      at.olga.send(reporting(at.olga, at.list_late(-(i + 2) * hour), worked))
    }

    tab = at.ann.open_tab("/passes")
    expect not tab.is_visible("List a pass")
    expect tab.texts(role(:tab)) == ["Upcoming 2", "Can't miss 1", "No report 1", "Reported 3"]
    expect pass_rows(tab) == [
      "Mon 1 Mar 10:00: Can miss No loss if missed",
      "Wed 3 Mar 11:00: Can't miss 9 GB lost if missed",
    ]

    tab.click("Can't miss 1")
    expect pass_rows(tab) == ["Wed 3 Mar 11:00: Can't miss 9 GB lost if missed"]
    tab.click("No report 1")
    expect pass_rows(tab) == ["Mon 1 Mar 08:00: No report Counted as nothing sent"]
    tab.click("Reported 3")
    expect pass_rows(tab) == [
      "Mon 1 Mar 07:00: Worked 10 of 10 min",
      "Mon 1 Mar 06:00: Part worked 4 of 10 min",
      "Mon 1 Mar 05:00: Failed 0 of 10 min",
    ]

    expect joined("bo").open_tab("/passes").texts(css(".count")) == ["0", "0", "0", "0"]
  })
}

test "an open screen shows a pass begin, and then wait for its report" {
  play(() => {
    at = station()
    tab = at.ann.open_tab("/passes")
    _ = at.list(1, 1)
    expect becomes_true(70s, () => tab.is_visible("Under way"))
    wait(1m)
    expect becomes_true(5s, () => tab.is_visible("No report 1") and tab.is_visible("Upcoming 0"))
  })
}
