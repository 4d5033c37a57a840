// What Olga's paste form does about Omar's changes, in the week that closures.tests sets up.
import calls { Edit }
import test_tabs { BrowserTab, css }
import server/scenarios { becomes_true, wait }
import ../share/slots { PassLength }
import ./closures { Week, monday, week }
import ./main { play }
import ./matching { mondays, on_monday }
import ./passes { pass_row, timing }

with scenarios, test_tabs

fn Week.open_form(self) -> BrowserTab {
  tab = @olga.open_tab("/satellites/{@tern}")
  tab.click("Paste a schedule")
  tab
}

fn Week.move(self, id: Str, to: Int, minutes: PassLength) {
  was = pass_row(@omar, id).slot.timing()
  _ = @omar.send(Server.passes.move(id, Edit.of(was, timing(to, minutes))))
}

// Gives the refusal, or nothing if the paste was saved.
fn send(tab: BrowserTab, lines: [Str]) -> List<Text> {
  tab.type("One pass on each line", on_monday(lines))
  tab.click("List them")
  tab.texts(css(".field-error"))
}

fn told_of(pass: Str, line: Int = 1, more: Int = 0) -> List<Text> {
  others = if more == 0 { "" } else { ", along with {more} more that this would update" }
  [
    "Line {line}: The pass of Mon 1 Mar {pass} was listed or moved since you opened this form"
      + "{others}. Press again to save over that. Nothing was listed or updated.",
  ]
}

test "a refusal covers the passes that it named or counted, and no others" {
  is_one_by_one = each(true, false)
  play(() => {
    at = week()
    tab = at.open_form()
    for hours in [14, 18] { at.move(at.pass_at(monday(hours)), monday(hours, 3), 7) }
    if is_one_by_one {
      expect send(tab, ["14:01 10"]) == told_of("14:03 (7 min)")
      expect send(tab, ["18:01 10"]) == told_of("18:03 (7 min)")
    } else {
      expect send(tab, ["14:01 10", "18:01 10"]) == told_of("14:03 (7 min)", more: 1)
    }

    expect mondays(at.ann) == ["10:00 10", "14:03 7", "18:03 7", "22:00 10"]
    tab.click("List them")
    second = if is_one_by_one { "14:03 7" } else { "14:01 10" }
    expect mondays(at.ann) == ["10:00 10", second, "18:01 10", "22:00 10"]
  })
}

test "a later change gets a refusal of its own, though the passes are slow to load" {
  play(() => {
    at = week()
    (tab, id) = (at.open_form(), at.pass_at(monday(14)))
    at.move(id, monday(14, 3), 7)
    tab.set_network(:late_request(5s), only: "/_calls/schedule/", optional: true)
    expect send(tab, ["14:01 10"]) == told_of("14:03 (7 min)")
    wait(1s)
    at.move(id, monday(14, 5), 4)
    wait(10s)
    expect send(tab, ["14:01 10"]) == told_of("14:05 (4 min)")
    tab.click("List them")
    expect mondays(at.ann)[1] == "14:01 10"
  })
}

test "a form that can't load the passes says so, and can't be sent until it has them" {
  play(() => {
    at = week()
    tab = at.olga.open_tab("/satellites/{at.tern}")
    tab.set_network(:offline)
    tab.click("Paste a schedule")
    tab.type("One pass on each line", on_monday(["14:01 10"]))
    expect becomes_true(5s, () => tab.has_text(css("dialog"), "couldn't load the passes"))
    wait(2m)
    expect tab.is_disabled("List them")

    tab.set_network(:ok)
    expect becomes_true(5s, () => tab.is_enabled("List them"))
    expect not tab.has_text(css("dialog"), "couldn't load the passes")
    tab.click("List them")
    expect mondays(at.ann)[1] == "14:01 10"
  })
}
