// One satellite's screen. Swan has 40 of its 100 GB on board at 09:00, and gains 6 an hour.
import calls { Edit }
import test_tabs { BrowserTab, css }
import server/scenarios { wait }
import ../share/figures { Figures, Naming, Update }
import ../share/minutes { hour }
import ./entries
import ./helpers/accounts { invited }
import ./helpers/readings { drawn, pass_rows }
import ./helpers/requests { reporting }
import ./helpers/stations { add_satellite, round_figures, station, week }
import ./helpers/times { timing }
import ./main { play }
import ./satellites { NewSatellite }

with scenarios, test_tabs

test "the figures say what's on board, and when it overflows with its passes and without" {
  play(() => {
    at = station()
    (_, _) = (at.list(hour), at.list(4 * hour))
    _ = at.list(5 * hour, satellite: add_satellite(at.ann, "Skua"))
    wait(2h)
    tab = at.ann.open_tab("/")
    tab.click("Swan")
    expect tab.is_visible("Ice Watch · Represented by ann")
    expect tab.texts(css(".stats dt + dd")) == ["52%", "In 13 h", "In 8 h", "354 GB"]
    expect tab.texts(css(".stats dd + dd")) == [
      "52 GB of 100 GB",
      "Tue 2 Mar 00:00 UTC",
      "Its listed passes run out first",
      "Mon 1 Mar 19:00 UTC",
      "0 GB lost so far",
    ]
    expect tab.texts(css(".scale span")) == ["100 GB", "50 GB", "0"]
    expect pass_rows(tab) == ["Mon 1 Mar 13:00: Can't miss 30 GB lost if missed"]

    tab.click("2 weeks")
    expect drawn(tab, ".past") == "9960,600 10080,480"
  })
}

test "the time to overflow with no more passes still counts those that have worked" {
  play(() => {
    at = station()
    (done, _) = (at.list(hour), at.list(4 * hour))
    wait(2h)
    at.olga.send(reporting(at.olga, done, 10))
    tab = at.ann.open_tab("/satellites/{at.satellite}")
    expect tab.texts(css(".stats dt + dd"))[..3] == ["22%", "In 18 h", "In 13 h"]
  })
}

test "the chart tries the forecast without the next pass that can't be missed, or any other" {
  play(() => {
    // Skua gains 1 GB an hour. Its first pass takes 3 GB, and its second all.
    at = station()
    skua = add_satellite(at.ann, "Skua", round_figures(40, fill: 24))
    (_, _) = (at.list(hour, 1, skua), at.list(50 * hour, 60, skua))
    tab = at.ann.open_tab("/satellites/{skua}")
    expect tab.is_visible("Storage overflows in 2 d 15 h, and 12 GB more is lost.")
    expect drawn(tab, ".missed") == "4440,130 5220,0 5221,0 5760,0"

    tab.type("What if this pass is missed?", "Mon 1 Mar 10:00 · Spare")
    expect tab.is_visible("Nothing more is lost before Thu 4 Mar.")
    expect drawn(tab, ".missed") == "1500,590 4440,100 4470,995 4471,1000"
  })
}

test "the what-if offers the passes on the chart, and remembers one that's beyond it" {
  play(() => {
    at = week()
    tab = at.ann.open_tab("/satellites/{at.tern}")
    tab.click("2 weeks")
    passes = css("#missed option:not([value=''])")
    expect tab.count(passes) == 28
    tab.type("What if this pass is missed?", tab.texts(passes)[27])
    answer = "Storage overflows in 5 d 1 h, and 24 GB more is lost."
    expect tab.texts(passes)[27].starts_with("Fri 5 Mar 22:00") and tab.is_visible(answer)

    tab.click("4 days")
    expect tab.count(passes) == 18 and tab.texts(passes)[17].starts_with("Thu 4 Mar 06:00")
    expect tab.value("What if this pass is missed?") == ""
    expect tab.texts(css(".what-if p")).join("") == ""
    tab.click("2 weeks")
    expect tab.is_visible(answer)
  })
}

test "a pass that can't be missed stays marked if the figures are updated during it" {
  play(() => {
    // Skua gains 1 GB an hour, and without its pass it's full at 19:00.
    at = station()
    skua = add_satellite(at.ann, "Skua", round_figures(90, fill: 24))
    _ = at.list(hour, 60, skua)
    wait(100m)
    tab = at.ann.open_tab("/satellites/{skua}")
    marked: List<Text> = ["Mon 1 Mar 10:00 Under way: Can't miss 63.7 GB lost if missed"]
    expect pass_rows(tab) == marked

    tab.click("Update the figures")
    tab.click("Update")
    expect tab.count(css(".figures tbody tr")) == 2
    expect pass_rows(tab) == marked
    expect tab.is_visible("Storage overflows in 8 h 20 min, and 63.7 GB more is lost.")
  })
}

// Auk's pass is from 09:10 to 09:30. This gives its screen once Ann has updated it at 09:15.
fn updated_during_a_pass(first: Figures, later: Figures) -> BrowserTab {
  at = station()
  auk = add_satellite(at.ann, "Auk", first)
  pass = at.list(10, 20, auk)
  wait(15m)
  _ = at.ann.send(Server.entries.add(auk, Edit.of(first.unchanged(), Update {
    figures: later,
    as_of: none,
  })))

  at.ann.open_tab("/satellites/{auk}?missed={pass}")
}

test "the what-if gives a loss that would already have happened, with no time of overflow" {
  play(() => {
    full = Figures { capacity: 100, fill: 144, downlink: 800, on_board: 100 }
    tab = updated_during_a_pass(full, Figures { ..full, fill: 0, on_board: none })
    expect pass_rows(tab) == ["Mon 1 Mar 09:10 Under way: Can't miss 500 MB lost if missed"]
    expect tab.texts(css(".what-if p")) == ["500 MB more is lost."]
  })
}

test "the what-if has the mark's amount, and a time just if it then overflows, whatever changed" {
  set_time_limit(2m)
  first = round_figures(each(0, 100), fill: each(0, 144))
  later = Figures {
    capacity: each(90, 100, 100_000),
    fill: each(0, 1, 144),
    downlink: 400,
    on_board: each(none, some(0)),
  }

  play(() => {
    tab = updated_during_a_pass(first, later)
    [said] = tab.texts(css(".what-if p")) else panic("the pass is tried")
    mark = tab.texts(css("td .pass-status .muted"))[0]
    amount = mark.strip_suffix(" lost if missed") else {
      expect said == "Nothing more is lost before Thu 4 Mar."
      return
    }

    // It's the only pass, so that's the overflow with no more passes.
    overflows = tab.texts(css(".stats dt + dd"))[2]
    expect said == match overflows {
      "Not within a year" => "{amount} more is lost."
      "Now" => "Storage is overflowing now, and {amount} more is lost."
      else => "Storage overflows {overflows.replace("In", "in")}, and {amount} more is lost."
    }
  })
}

test "pointing at the chart reads off the backlog" {
  play(() => {
    at = station()
    id = add_satellite(at.ann, "Skua", round_figures(40, fill: 24))
    tab = at.ann.open_tab("/satellites/{id}")
    tab.point_at(css(".chart svg"), 2880.0, 500.0)
    expect tab.texts(css(".readout")) == ["Tue 2 Mar 09:00 · 64 GB"]
  })
}

test "the arrow keys read off the backlog too" {
  play(() => {
    at = station()
    id = add_satellite(at.ann, "Skua", round_figures(40, fill: 24))
    tab = at.ann.open_tab("/satellites/{id}")
    tab.focus("2 weeks")
    tab.press("tab")
    expect tab.texts(css(".readout")) == ["Mon 1 Mar 09:00 · 40 GB"]
    for key in ["right", "right", "right", "left", "shift+right"] { tab.press(key) }
    expect tab.texts(css(".readout")) == ["Mon 1 Mar 11:10 · 42.2 GB"]
    tab.press("tab")
    expect tab.count(css(".readout")) == 0
  })
}

test "the keyboard reaches both ends of every chart, and goes no further" {
  play(() => {
    // Skua gains 1 GB an hour, and was empty an hour before these charts begin.
    at = station()
    first = Update { figures: round_figures(0, fill: 24), as_of: timing(-25 * hour).start }
    naming = Naming { name: "Skua", mission: "Ice Watch" }
    id = at.ann.send(Server.satellites.add(NewSatellite { naming, first }))
    tab = at.ann.open_tab(each("/", "/satellites/{id}"))
    tab.focus("Skua's backlog")
    for _ in 0..25 { tab.press("left") }
    expect tab.texts(css(".readout")) == ["Sun 28 Feb 09:00 · 1 GB"]
    for _ in 0..97 { tab.press("right") }
    expect tab.texts(css(".readout")) == ["Thu 4 Mar 09:00 · 97 GB"]
  })
}

test "someone else's satellite looks just like one that doesn't exist" {
  play(() => {
    (at, bo) = (station(), invited("bo"))
    for id in [copy at.satellite, "nothing"] {
      expect bo.open_tab("/satellites/{id}").is_visible("That satellite isn't on your board.")
    }
  })
}
