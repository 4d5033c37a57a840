// What Olga's paste form does about Omar's changes, in the week that `week()` sets up.
import calls
import test_tabs { BrowserTab, css }
import server/scenarios { becomes_true, wait }
import ../share/slots { PassLength, Timing }
import ./helpers/readings { mondays }
import ./helpers/stations { Week, week }
import ./helpers/times { monday, on_monday, timing }
import ./main { play }
import ./passes

with scenarios, test_tabs

fn Week.open_form(self) -> BrowserTab {
  tab = @olga.open_tab("/satellites/{@tern}")
  tab.click("Paste a schedule")
  tab
}

// Gives the refusal, or nothing if the paste was saved.
fn send(tab: BrowserTab, lines: [Str]) -> List<Text> {
  tab.type("One pass on each line", on_monday(lines))
  tab.click("List them")
  tab.texts(css(".field-error"))
}

fn told_of(pass: Str, line: Int = 1, more: Int = 0) -> List<Text> {
  others = if more == 0 { "" } else { ", along with {more} more that this would update" }
  [
    "Line {line}: The pass of Mon 1 Mar {pass} was listed or moved since you opened this form"
      + "{others}. Press again to save over that. Nothing was listed or updated.",
  ]
}

test "a refusal covers the passes that it named or counted, and no others" {
  is_one_by_one = each(true, false)
  play(() => {
    at = week()
    tab = at.open_form()
    for hours in [14, 18] { at.move(at.pass_at(monday(hours)), monday(hours, 3), 7) }
    if is_one_by_one {
      expect send(tab, ["14:01 10"]) == told_of("14:03 (7 min)")
      expect send(tab, ["18:01 10"]) == told_of("18:03 (7 min)")
    } else {
      expect send(tab, ["14:01 10", "18:01 10"]) == told_of("14:03 (7 min)", more: 1)
    }

    expect mondays(at.ann) == ["10:00 10", "14:03 7", "18:03 7", "22:00 10"]
    tab.click("List them")
    second = if is_one_by_one { "14:03 7" } else { "14:01 10" }
    expect mondays(at.ann) == ["10:00 10", second, "18:01 10", "22:00 10"]
  })
}

test "a refusal for one satellite doesn't cover another's pass, in the same form" {
  play(() => {
    at = week()
    tab = at.olga.open_tab("/passes")
    tab.click("Paste a schedule")
    for hours in [14, 15] { at.move(at.pass_at(monday(hours)), monday(hours, 3), 7) }
    tab.type("Satellite", at.tern)
    expect send(tab, ["14:01 10"]) == told_of("14:03 (7 min)")
    tab.type("Satellite", at.skua)
    expect send(tab, ["15:01 10"]) == told_of("15:03 (7 min)")
    tab.click("List them")
    expect mondays(at.bob)[1] == "15:01 10" and mondays(at.ann)[1] == "14:03 7"
  })
}

test "a later change gets a refusal of its own, though the passes are slow to load" {
  play(() => {
    at = week()
    (tab, id) = (at.open_form(), at.pass_at(monday(14)))
    at.move(id, monday(14, 3), 7)
    tab.set_network(:late_request(5s), only: "/_calls/schedule/", optional: true)
    expect send(tab, ["14:01 10"]) == told_of("14:03 (7 min)")
    wait(1s)
    at.move(id, monday(14, 5), 4)
    wait(10s)
    expect send(tab, ["14:01 10"]) == told_of("14:05 (4 min)")
    tab.click("List them")
    expect mondays(at.ann)[1] == "14:01 10"
  })
}

test "a refusal that arrives late covers the pass only as it was then" {
  play(() => {
    at = week()
    (tab, id) = (at.open_form(), at.pass_at(monday(14)))
    at.move(id, monday(14, 3), 7)
    tab.set_network(:lost_reply(1), only: "/_calls/passes/add_many")
    expect send(tab, ["14:01 10"]).is_empty()
    at.move(id, monday(14, 5), 4)
    wait(10s)
    expect tab.texts(css(".field-error")) == told_of("14:03 (7 min)")
    expect send(tab, ["14:01 10"]) == told_of("14:05 (4 min)")
    expect mondays(at.ann)[1] == "14:05 4"
  })
}

test "a form that can't load the passes says so, and can't be sent until it has them" {
  play(() => {
    at = week()
    tab = at.olga.open_tab("/satellites/{at.tern}")
    tab.set_network(:offline)
    tab.click("Paste a schedule")
    tab.type("One pass on each line", on_monday(["14:01 10"]))
    expect becomes_true(5s, () => tab.has_text(css("dialog"), "couldn't load the passes"))
    wait(2m)
    expect tab.is_disabled("List them")

    tab.set_network(:ok)
    expect becomes_true(5s, () => tab.is_enabled("List them"))
    expect not tab.has_text(css("dialog"), "couldn't load the passes")
    tab.click("List them")
    expect mondays(at.ann)[1] == "14:01 10"
  })
}

// ## Any changes and any lines, against what Olga has been shown or told

table Spot | hours: Int {
  two      | 14
  six      | 18
}

table Shift | after: Int | minutes: PassLength {
  as_listed | 0          | 10
  later     | 3          | 7
  latest    | 5          | 4
}

// `relist` cancels the pass, and lists another in its place.
type Step = move(Spot, Shift) | relist(Spot) | slow_down | press(Spot) | press_both
type Steps = List<Step> where it.size <= 12

data Placed { id: Text, shift: Shift }

fn Placed.timing(self, spot: Spot) -> Timing {
  timing(monday(spot.hours, @shift.after), @shift.minutes)
}

// Her lines are for these spots. Gives whether they were saved.
fn press(
  at: Week,
  tab: BrowserTab,
  spots: [Spot],
  actual: [Placed],
  edit known: List<Placed>,
) -> Bool {
  expect becomes_true(10s, () => tab.is_enabled("List them"))
  before = mondays(at.ann)
  lines = spots.map(it => Text("{it.hours}:01 10"))
  refusal = send(tab, lines.map(it => it[..]))
  unseen = spots.filter(it => actual[Int(it)] != known[Int(it)])
  first = unseen.first() else {
    expect refusal.is_empty() and lines.all(it => mondays(at.ann).has(it))
    return true
  }

  shift = actual[Int(first)].shift
  line = (spots.find(first) else panic("it's one of them")) + 1
  expect refusal
    == told_of("{first.hours}:0{shift.after} ({shift.minutes} min)", line, unseen.size - 1)
  expect mondays(at.ann) == before
  for it in unseen { known[Int(it)] = actual[Int(it)] }
  false
}

test "a paste is saved just if she knows of each pass that it updates, as that pass is now" (
  steps: Steps,
) {
  set_time_limit(2m)
  play(() => {
    at = week()
    var actual = Spot.all.map(it => Placed { id: at.pass_at(monday(it.hours)), shift: :as_listed })
    var known = copy actual, tab = at.open_form()
    for step in steps + [Step.press(:six), :press_both, :press_both] {
      match step {
        :move(spot, shift) => {
          actual[Int(spot)].shift = shift
          at.move(actual[Int(spot)].id, monday(spot.hours, shift.after), shift.minutes)
        }
        :relist(spot) => {
          edit pass = actual[Int(spot)]
          at.cancel(pass.id)
          pass.id = at.omar.send(Server.passes.add(at.tern, pass.timing(spot), false))
        }
        :slow_down => tab.set_network(:late_request(5s), only: "/_calls/schedule/", optional: true)
        :press(spot) => if press(at, tab, [spot], actual, edit known) { return }
        :press_both => if press(at, tab, Spot.all, actual, edit known) { return }
      }
    }
  })
}

test "a line isn't refused because a pass that it would have overlapped was canceled" {
  play(() => {
    at = week()
    tab = at.open_form()
    at.cancel(at.pass_at(monday(14)))
    expect send(tab, ["14:05 240"]).is_empty()
    expect mondays(at.ann) == ["10:00 10", "14:05 240", "22:00 10"]
  })
}
