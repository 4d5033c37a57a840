import test_tabs { css }
import server/scenarios { becomes_true, wait }
import ../share/figures { Figures, Name }
import ../share/minutes { day, hour }
import ./helpers/accounts { invited, signed_in }
import ./helpers/readings { drawn, ranked_names }
import ./helpers/requests { reporting }
import ./helpers/stations { add_satellite, round_figures, station }
import ./main { play }

with scenarios

test "the board is ranked by the time of overflow, and not by how full storage is" {
  play(() => {
    at = station()
    _ = add_satellite(at.ann, "Idle", round_figures(100, fill: 0))
    _ = add_satellite(at.ann, "Slow", round_figures(90, fill: 12))

    // Like Swan, this fills in ten hours, but it then loses data faster.
    fast = add_satellite(at.ann, "Fast", round_figures(0, fill: 240))
    expect ranked_names(at.ann) == ["Fast", "Swan", "Slow", "Idle"]

    _ = at.list(hour, satellite: fast)
    expect ranked_names(at.ann) == ["Swan", "Fast", "Slow", "Idle"]
  })
}

// ## Through the page

test "each row says when its satellite overflows, how full it is and what it has lost"
    with test_tabs {
  play(() => {
    at = station()
    _ = add_satellite(at.ann, "Idle", round_figures(0.5, fill: 0))
    _ = at.list(
      20 * hour,
      satellite: add_satellite(invited("bo"), "Skua", round_figures(10, fill: 24)),
    )
    _ = at.list(20 * hour)
    wait(12h)

    // Skua's pass empties it at 20 h 10 min, and it then takes 100 hours to fill.
    tab = at.olga.open_tab("/")
    expect tab.texts(css(".standing h3")) == ["Swan", "Skua", "Idle"]
    expect tab.texts(css(".verdict"))
      == ["Overflowing now", "Overflows in 4 d 12 h", "No overflow within a year"]
    expect tab.texts(css(".verdict.danger")) == ["Overflowing now"]
    expect tab.texts(css(".cause")) == ["Its listed passes run out first"]
    expect tab.texts(css(".backlog")) == [
      "100% full · 100 GB of 100 GB",
      "22% full · 22 GB of 100 GB",
      "0% full · 500 MB of 100 GB",
    ]
    expect tab.texts(css(".lost")) == ["12 GB lost so far"]
    expect at.ann.open_tab("/").texts(css(".standing h3")) == ["Swan", "Idle"]
  })
}

test "the chart draws the backlog, its overflow and its passes, and follows a report"
    with test_tabs {
  play(() => {
    at = station()
    (past, _) = (at.list(hour), at.list(4 * hour))
    wait(2h)

    // It's 11:00, which is x = 1440. A GB is 10 up from y = 1000.
    tab = at.ann.open_tab("/")
    expect drawn(tab, ".now", "x1") == "1440"
    expect drawn(tab, ".past") == "1320,600 1440,480"
    expect drawn(tab, ".future") == "1440,480 1560,360 1570,650 2220,0 2221,0 5760,0"
    expect drawn(tab, ".past-area") == "1320,1000 1320,600 1440,480 1440,1000"
    expect drawn(tab, ".ceiling").words().list().all(pair => pair.ends_with(",0"))
    expect (drawn(tab, ".overflow", "x"), drawn(tab, ".overflow", "width")) == ("2220", "3540")
    expect tab.attribute(css(".pass-mark:has(.mark-unreported) > *"), "aria-label")
      == "Mon 1 Mar 10:00 · No report · Counted as nothing sent"
    expect tab.attribute(css(".pass-mark:has(.mark-critical) > *"), "aria-label")
      == "Mon 1 Mar 13:00 · Can't miss · 30 GB lost if missed"
    expect (tab.attribute(css(".pass-mark:has(.mark-critical)"), "style") else "").contains("27.08")
    expect tab.texts(css(".axis span")) == ["Mon 1 Mar", "Tue 2 Mar", "Wed 3 Mar", "Thu 4 Mar"]
    expect (tab.attribute(css(".axis span", text: "Tue 2 Mar"), "style") else "").contains("38.54")

    at.olga.send(reporting(at.olga, past, 4))
    expect becomes_true(5s, () => drawn(tab, ".past") == "1320,600 1380,540 1384,656 1440,600")
    expect tab.texts(css(".verdict")) == ["Overflows in 15 h"]
    expect tab.count(css(".lane .mark-partial")) == 1
  })
}

test "an empty board offers the sample fleet to a manager alone" with test_tabs {
  play(() => {
    newcomer = invited("ann").open_tab("/")
    expect newcomer.is_visible("No satellites yet")
      and not newcomer.is_visible("Load a sample fleet")
    tab = signed_in("admin").open_tab("/")
    tab.click("Load a sample fleet")
    expect tab.count(css(".chart")) == 5
  })
}

test "the figures at the top add up all the satellites on show" with test_tabs {
  play(() => {
    at = station()
    (bo, _) = (invited("bo"), add_satellite(at.ann, "Idle", round_figures(fill: 0)))
    skua = add_satellite(bo, "Skua", round_figures(90, fill: 24))
    (_, _, _) = (at.list(15 * hour), at.list(13 * hour, satellite: skua), at.list(hour))
    _ = at.list_late(-3 * day, skua)
    wait(12h)

    // Both are full by now. Swan goes on to lose 432 - 30 GB, and Skua 72 - 30.
    expect at.olga.open_tab("/").texts(css(".stats dd")) == [
      "In 1 h",
      "Skua, Mon 1 Mar 22:00",
      "2",
      "Oldest ended 3 d 11 h ago",
      "444 GB",
      "From 2 satellites",
      "14 GB",
      "From 2 satellites",
    ]
    expect bo.open_tab("/").texts(css(".stats dt + dd")) == ["In 1 h", "1", "42 GB", "2 GB"]
  })
}

test "an operator reports on a pass from its mark, which a representative can't" with test_tabs {
  play(() => {
    at = station()
    _ = at.list_late(-hour)
    (theirs, tab) = (at.ann.open_tab("/"), at.olga.open_tab("/"))
    theirs.click(css(".pass-mark"))
    expect theirs.count(css("dialog")) == 0

    tab.click(css(".pass-mark button"))
    tab.type("Minutes that worked", "0")
    tab.click("Save the report")
    expect tab.count(css(".lane .mark-failed")) == 1 and tab.is_visible("All are reported")
  })
}

test "the next pass that can't be missed is named even if it's beyond the charts" with test_tabs {
  play(() => {
    (at, bo) = (station(), invited("bo"))
    _ = at.list(90 * hour, satellite: add_satellite(bo, "Skua", round_figures(0, fill: 24)))
    tab = bo.open_tab("/")
    expect tab.is_visible("In 3 d 18 h") and tab.count(css(".pass-mark")) == 0
  })
}

test "the largest and the smallest figures are shown as they are" with test_tabs {
  play(() => {
    ann = invited("ann")
    huge = Figures { capacity: 1_000_000, fill: 100_000, downlink: 10_000, on_board: 1_000_000 }
    tiny = Figures { capacity: 0.01, fill: 0.01, downlink: 0.01, on_board: none }
    (_, _) = (add_satellite(ann, "Huge", huge), add_satellite(ann, "Tiny", tiny))
    tab = ann.open_tab("/")
    expect tab.texts(css(".backlog"))
      == ["100% full · 1,000,000 GB of 1,000,000 GB", "0% full · 0 GB of 10 MB"]
    expect tab.texts(css(".verdict")) == ["Overflowing now", "Overflows in 1 d"]
    expect tab.is_visible("300,000 GB")
  })
}

test "a loss within a day is red and a later one amber, though nothing is lost yet" with test_tabs {
  play(() => {
    at = station()
    _ = at.list_late(-hour)
    _ = add_satellite(at.ann, "Skua", round_figures(76, fill: 24))
    _ = add_satellite(at.ann, "Auk", round_figures(0, fill: 24))
    tab = at.ann.open_tab("/")
    expect tab.texts(css(".verdict.danger")) == ["Overflows in 10 h"]
    expect tab.texts(css(".verdict.warning")) == ["Overflows in 1 d"]
    expect tab.count(css(".cause", text: "No pass is coming up")) == 3
    expect tab.texts(css(".stats dd"))[4..]
      == ["420 GB", "From 2 satellites", "0 GB", "From no satellite"]
  })
}

// These are a direction mark, a soft hyphen, a control code, a filler and a blank Braille cell.
// What shows depends on the font, so the link needs something of its own beside the name.
test "a manager can see where to click for a satellite, whatever its name" with test_tabs {
  play(() => {
    eve = invited("eve")
    ids = ["\u{200e}", "\u{ad}", "\u{1}", "\u{3164}", "\u{2800}"].map(
      it => add_satellite(eve, Name(it))
    )
    tab = signed_in("admin").open_tab("/")
    icons = tab.bounding_boxes(css(".summary a svg"))
    expect icons.size == ids.size and icons.all(it => it.width >= 12.0)
    tab.click(css(".summary a[href$='{ids[0]}']"))
    expect tab.address() == "/satellites/{ids[0]}"
  })
}
