// The Passes screen. Swan has 40 of its 100 GB on board at 09:00, and gains 6 an hour.
import test_tabs { css, open_blank_tab, role }
import server/scenarios { becomes_true, wait }
import ../share/minutes { hour }
import ./helpers/accounts { invited, sign_in_by_form }
import ./helpers/readings { pass_rows }
import ./helpers/requests { reporting }
import ./helpers/stations { add_satellite, round_figures, station }
import ./helpers/times { long_paste }
import ./main { play }

with scenarios, test_tabs

test "an operator lists a pass in UTC, wherever their device is" {
  play(() => {
    _ = station()
    tab = open_blank_tab()
    tab.set_time_zone("America/Anchorage")
    tab.visit("/passes")
    sign_in_by_form(tab, "olga", "a-password")
    expect tab.is_visible("No passes are coming up.")
    tab.click("List a pass")
    tab.type("Satellite", "Swan (Ice Watch) · ann@example.com")
    tab.type("Starts (UTC)", "2027-02-28T14:20")
    tab.type("Length (minutes)", "10")
    tab.click("List it")
    expect tab.has_text(css("form"), "That pass is already over.")

    tab.type("Starts (UTC)", "2027-03-01T14:20")
    tab.click("List it")
    expect pass_rows(tab) == ["Mon 1 Mar 14:20: Can't miss 30 GB lost if missed"]
  })
}

test "an operator can tell a satellite from a stranger's copy of it" {
  play(() => {
    at = station()
    _ = add_satellite(invited("eve"), "Swan")
    tab = at.olga.open_tab("/passes")
    tab.click(each("List a pass", "Paste a schedule"))
    expect tab.texts(css("dialog option"))[1..]
      == ["Swan (Ice Watch) · ann@example.com", "Swan (Ice Watch) · eve@example.com"]
  })
}

test "a satellite's screen lists a pass for that satellite, whichever list comes last" {
  play(() => {
    at = station()
    _ = add_satellite(invited("eve"), "Auk")
    tab = at.olga.open_tab("/")
    tab.set_network(:late_request(2s), only: each("/_calls/people/list", "/_calls/satellites/list"))
    tab.click("Swan")
    tab.click("List a pass")
    wait(5s)
    expect tab.value("Satellite") == at.satellite
  })
}

test "each tab has its own passes, with what each did or stands to lose" {
  play(() => {
    at = station()

    // Skua gains 1 GB an hour, and fills at hour 60. Its first pass takes 3 GB, and its second all.
    skua = add_satellite(at.ann, "Skua", round_figures(40, fill: 24))
    (_, _) = (at.list(hour, 1, skua), at.list(50 * hour, 60, skua))
    _ = at.list_late(-hour)
    for i, worked in [10, 4, 0] {
      at.olga.send(reporting(at.olga, at.list_late(-(i + 2) * hour), worked))
    }

    tab = at.ann.open_tab("/passes")
    expect not tab.is_visible("List a pass")
    expect tab.texts(role(:tab)) == ["Upcoming 2", "Can't miss 1", "No report 1", "Reported 3"]
    expect pass_rows(tab) == [
      "Mon 1 Mar 10:00: Spare A miss adds no loss before Thu 4 Mar",
      "Wed 3 Mar 11:00: Can't miss 12 GB lost if missed",
    ]

    tab.click("Can't miss 1")
    expect pass_rows(tab) == ["Wed 3 Mar 11:00: Can't miss 12 GB lost if missed"]
    tab.click("No report 1")
    expect pass_rows(tab) == ["Mon 1 Mar 08:00: No report Counted as nothing sent"]
    tab.click("Reported 3")
    expect pass_rows(tab) == [
      "Mon 1 Mar 07:00: Worked 10 of 10 min",
      "Mon 1 Mar 06:00: Part worked 4 of 10 min",
      "Mon 1 Mar 05:00: Failed 0 of 10 min",
    ]

    expect invited("bo").open_tab("/passes").texts(css(".count")) == ["0", "0", "0", "0"]
  })
}

test "an open screen shows a pass begin, and then wait for its report" {
  play(() => {
    at = station()
    tab = at.ann.open_tab("/passes")
    _ = at.list(1, 1)
    expect becomes_true(70s, () => tab.is_visible("Under way"))
    wait(1m)
    expect becomes_true(5s, () => tab.is_visible("No report 1") and tab.is_visible("Upcoming 0"))
  })
}

test "the badge of a pass that's under way keeps clear of its time" {
  play(() => {
    at = station()
    _ = at.list(0)
    tab = at.ann.open_tab("/passes")
    tab.resize(each(1_280, 390), 800)
    [time, badge] = tab.bounding_boxes(css("td.starts span")) else panic("both are drawn")
    expect badge.x >= time.x + time.width + 6.0
  })
}

test "an operator reports on a pass, and another corrects it" {
  play(() => {
    at = station()
    _ = at.list_late(-hour)
    expect at.ann.open_tab("/passes?show=unreported").count(css("td button")) == 0

    tab = at.olga.open_tab("/passes?show=unreported")
    tab.click("Report Swan, Mon 1 Mar 08:00")
    tab.type("Minutes that worked", "12")
    tab.click("Save the report")
    expect tab.is_visible("The pass only had 10 minutes.")
    tab.type("Minutes that worked", "7")
    tab.type("Note", "Ice on the dish.")
    tab.click("Save the report")
    expect tab.is_visible("Every past pass has been reported on.")

    other = invited("per", :operator).open_tab("/passes?show=reported")
    expect other.texts(css("td.wrap, td.reporter")) == ["Ice on the dish.", "olga"]
    other.click("Correct Swan, Mon 1 Mar 08:00")
    other.type("Minutes that worked", "6")
    other.click("Save the report")
    expect pass_rows(other) == ["Mon 1 Mar 08:00: Part worked 6 of 10 min"]
    expect other.texts(css("td.wrap, td.reporter")) == ["Ice on the dish.", "per"]
  })
}

test "an operator is told if someone else reports while they're typing" {
  play(() => {
    at = station()
    (id, per) = (at.list_late(-hour), invited("per", :operator))
    tab = at.olga.open_tab("/passes?show=unreported")
    tab.click("Report Swan, Mon 1 Mar 08:00")
    tab.type("Minutes that worked", "7")
    per.send(reporting(per, id, 3))
    expect becomes_true(5s, () => tab.is_visible("Reported by per."))

    wait(1s)
    tab.click("Save the report")
    expect tab.has_text(css("body"), "has changed since")
    expect per.send(Server.schedule.list())[0].outcome?.worked == 3
    tab.click("Save the report")
    expect per.send(Server.schedule.list())[0].outcome?.worked == 7
  })
}

test "a report is saved without a complaint, whatever the network does" {
  play(() => {
    at = station()
    _ = at.list_late(-hour)
    tab = at.olga.open_tab("/passes?show=unreported")
    tab.click("Report Swan, Mon 1 Mar 08:00")
    tab.type("Minutes that worked", "7")
    tab.set_network(
      each(:lost_request(1), :lost_reply(1), :repeat(5s)),
      only: "/_calls/passes/report",
    )
    tab.click("Save the report")
    wait(45s)
    expect tab.is_visible("Reported 1") and tab.count(css("dialog")) == 0
  })
}

test "an operator moves a pass, and then cancels it while another has it open" {
  play(() => {
    at = station()
    _ = at.list(hour)
    tab = at.olga.open_tab("/passes")
    tab.click("Change Swan, Mon 1 Mar 10:00")
    expect tab.value("Starts (UTC)") == "2027-03-01T10:00"
    tab.type("Starts (UTC)", "2027-03-01T11:30")
    tab.type("Length (minutes)", "5")
    tab.click("Save")
    expect pass_rows(tab) == ["Mon 1 Mar 11:30: Can't miss 15 GB lost if missed"]

    other = invited("per", :operator).open_tab("/passes")
    other.click("Change Swan, Mon 1 Mar 11:30")
    tab.click("Change Swan, Mon 1 Mar 11:30")
    tab.click("Cancel the pass")
    expect tab.is_visible("15 GB lost if missed.")
    tab.click("Cancel it")
    expect tab.is_visible("No passes are coming up.") and tab.count(css("dialog")) == 0
    expect becomes_true(5s, () => other.is_visible("That pass has been canceled."))
  })
}

test "a pass isn't canceled as spare once another operator has canceled the one that covered for it" {
  play(() => {
    // Skua fills at hour 60, and either pass would empty it.
    at = station()
    skua = add_satellite(at.ann, "Skua", round_figures(40, fill: 24))
    (_, second) = (at.list(10 * hour, 60, skua), at.list(50 * hour, 60, skua))
    (tab, other) = (at.olga.open_tab("/passes"), invited("per", :operator).open_tab("/passes"))
    tab.click("Change Skua, Wed 3 Mar 11:00")
    tab.click("Cancel the pass")
    expect tab.is_visible("A miss adds no loss before Thu 4 Mar.")

    other.click("Change Skua, Mon 1 Mar 19:00")
    other.click("Cancel the pass")
    other.click("Cancel it")
    wait(each(0s, 10s))
    tab.click("Cancel it")
    expect at.olga.send(Server.schedule.list()).map(row => row.id) == [second]
    expect tab.has_text(css("body"), "changed since")

    tab.click("Cancel the pass")
    expect tab.is_visible("15 GB lost if missed.")
    tab.click("Cancel it")
    expect tab.is_visible("No passes are coming up.")
  })
}

test "one press reports that a whole pass worked, but never over someone else's report" {
  play(() => {
    at = station()
    (_, second) = (at.list_late(-2 * hour), at.list_late(-hour))
    tab = at.olga.open_tab("/passes?show=unreported")
    tab.click("All worked: Swan, Mon 1 Mar 07:00")

    // Olga's next press is slow to arrive, and Per's report overtakes it.
    per = invited("per", :operator)
    wait(1s)
    tab.set_network(:late_request(2s))
    tab.click("All worked: Swan, Mon 1 Mar 08:00")
    per.send(reporting(per, second, 3))
    expect becomes_true(10s, () => tab.has_text(css("body"), "changed since"))
    expect per.send(Server.schedule.list()).map(row => Int(row.outcome?.worked else -1)) == [10, 3]
  })
}

test "an operator pastes a satellite's schedule, part of which is listed already" {
  play(() => {
    at = station()
    (_, _) = (at.list(hour), add_satellite(at.ann, "Auk"))
    tab = at.olga.open_tab("/satellites/{at.satellite}")
    tab.click("Paste a schedule")
    tab.type(
      "One pass on each line",
      "2027-03-01 13:00 5\n2027-03-01 10:00 10\n2027-03-01 11:30 2\n",
    )
    tab.click("List them")
    expect tab.is_visible("Listed 2 passes, updated 0 and skipped 1.")
    expect pass_rows(tab) == [
      "Mon 1 Mar 10:00: Can't miss 30 GB lost if missed",
      "Mon 1 Mar 11:30: Can't miss 6 GB lost if missed",
      "Mon 1 Mar 13:00: Can't miss 15 GB lost if missed",
    ]
  })
}

test "an operator is given the limit, even for a paste that's too large to send" {
  play(() => {
    at = station()
    tab = at.olga.open_tab("/satellites/{at.satellite}")
    tab.click("Paste a schedule")
    tab.paste("One pass on each line", long_paste(each(2_001, 110_000), spacing: 1))
    tab.click("List them")
    expect tab.texts(css(".field-error"))
      == ["Paste 2,000 lines at most, not counting blank ones. Nothing was listed."]
    expect at.olga.send(Server.schedule.list()).is_empty()
  })
}

test "several satellites' passes are in the order of their times, each with its name and length" {
  play(() => {
    at = station()
    skua = add_satellite(invited("bo"), "Skua")
    (_, _, _) = (at.list(3 * hour, 7), at.list(2 * hour, 8, skua), at.list(hour, 9))
    expect at.olga.send(Server.schedule.list()).map(row => Int(row.slot.minutes)) == [9, 8, 7]
    tab = at.olga.open_tab("/passes")
    expect tab.texts(css("td:nth-child(2), td:nth-child(3)"))
      == ["Swan", "9 min", "Skua", "8 min", "Swan", "7 min"]
  })
}
