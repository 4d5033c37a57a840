// Swan has 40 of its 100 GB on board at 09:00, and gains 6 an hour.
import test_tabs { BrowserTab, css }
import server/scenarios { wait }
import ./helpers/accounts { invited, signed_in }
import ./helpers/readings { entries_of }
import ./helpers/requests { update_to }
import ./helpers/stations { round_figures, station }
import ./main { play }

with scenarios

fn headline(tab: BrowserTab) -> List<Text> { tab.texts(css(".stats dt + dd"))[..2].list() }

test "an update holds from now on, and a correction from the start" with test_tabs {
  play(() => {
    at = station()
    wait(5h)
    tab = at.ann.open_tab("/satellites/{at.satellite}")
    tab.click("Update the figures")
    expect tab.value("On board (GB)") == ""
    tab.type("Fills at (GB a day)", "24")
    tab.click("Update")
    expect headline(tab) == ["70%", "In 1 d 6 h"]

    tab.click("Correct the figures of Mon 1 Mar 09:00")
    tab.type("On board (GB)", "10.5")
    tab.click("Save")
    expect headline(tab) == ["40%", "In 2 d 11 h"]
    cells = tab.texts(css(".figures td:not(:last-child)"))
    expect cells[..5] == ["Mon 1 Mar 14:00", "100 GB", "24 GB a day", "400 Mbit/s", "No reading"]
    expect cells[5..] == ["Mon 1 Mar 09:00", "100 GB", "144 GB a day", "400 Mbit/s", "10.5 GB"]

    tab.click("Remove the figures of Mon 1 Mar 14:00")
    tab.click("Remove them")
    expect headline(tab) == ["40%", "In 9 h 55 min"]
    expect not tab.is_visible("Remove the figures of Mon 1 Mar 09:00")
  })
}

test "a reading replaces the estimate from the time that it was taken" with test_tabs {
  play(() => {
    at = station()
    wait(5h)
    tab = at.ann.open_tab("/satellites/{at.satellite}")
    tab.click("Update the figures")
    tab.type("On board (GB)", "4")
    tab.type("As of (UTC)", "2027-03-01T08:59")
    tab.click("Update")
    expect tab.has_text(css("form"), "Choose a time from Mon 1 Mar 09:00 on")
    tab.type("As of (UTC)", "2027-01-30T13:00")
    tab.click("Update")
    expect tab.has_text(css("form"), "That's more than 30 days ago.")
    tab.type("As of (UTC)", "2027-03-01T13:00")
    tab.click("Update")
    expect headline(tab) == ["10%", "In 15 h"]
  })
}

test "figures aren't changed or removed from a screen that's out of date" {
  play(() => {
    at = station()
    first = copy entries_of(at.ann, at.satellite)[0]
    removing = Server.entries.remove(at.satellite, Seen.of(first))
    expect at.ann.send(removing) fails e and e.message.contains("only figures")

    _ = at.ann.send(Server.entries.add(at.satellite, update_to(round_figures(fill: 24))))
    stale = Server.entries.add(at.satellite, update_to(round_figures(5)))
    expect at.ann.send(stale) fails e and e.code == "changed_elsewhere"

    correction = Edit.of(first.figures, round_figures(1))
    _ = at.ann.send(Server.entries.correct(at.satellite, first.id, correction))
    expect at.ann.send(removing) fails e and e.code == "changed_elsewhere"

    overwriting =
      Server.entries.correct(at.satellite, first.id, Edit.of(first.figures, round_figures(2)))
    expect at.ann.send(overwriting) fails e and e.code == "changed_elsewhere"
    expect entries_of(at.ann, at.satellite)[0].figures == round_figures(1)
  })
}

test "figures can be updated every half hour for days, but not without end in one day" {
  set_time_limit(2m)
  play(() => {
    at = station()
    wait(48h)
    for i in 1..=96 {
      _ = at.ann.send(Server.entries.add(at.satellite, update_to(round_figures(5), i * 30)))
    }

    // The last day has 48 of those.
    again = Server.entries.add(at.satellite, update_to(round_figures(6)))
    for _ in 0..2 { _ = at.ann.send(again) }
    expect at.ann.send(again) fails e
      and e.message == "A satellite can have 50 updates in a day. Correct the last one instead."

    last = copy entries_of(at.ann, at.satellite)[98]
    _ = at.ann.send(
      Server.entries.correct(at.satellite, last.id, Edit.of(last.figures, round_figures(7)))
    )
    wait(30m)
    _ = at.ann.send(again)
  })
}

test "nobody but its representative changes a satellite's figures" with test_tabs {
  play(() => {
    at = station()
    first = copy entries_of(at.ann, at.satellite)[0]
    correction = Edit.of(first.figures, round_figures(1))
    for i, other in [invited("bo"), copy at.olga, signed_in("admin")] {
      status = if i == 0 { 404 } else { 403 }
      expect other.post_call(Server.entries.add(at.satellite, update_to(first.figures))).status()
        == status
      expect other.post_call(Server.entries.correct(at.satellite, first.id, correction)).status()
        == status
      expect other.post_call(Server.entries.remove(at.satellite, Seen.of(first))).status() == status
    }

    tab = at.olga.open_tab("/satellites/{at.satellite}")
    expect not tab.is_visible("Update the figures") and tab.count(css(".figures button")) == 0
  })
}
