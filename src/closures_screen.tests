// The Closures screen, in the week that `week()` sets up.
import test_tabs { BrowserTab, css }
import server/scenarios { anonymous, becomes_true, wait }
import ./helpers/readings { listed_for }
import ./helpers/requests { changing, removing }
import ./helpers/stations { week }
import ./helpers/times { monday, plan_for, storm }
import ./main { play }

with scenarios, test_tabs

// Both are times of day on Monday.
fn enter_times(tab: BrowserTab, start: Str, end: Str) {
  tab.type("Starts (UTC)", "2027-03-01T{start}")
  tab.type("Ends (UTC)", "2027-03-01T{end}")
}

fn tried(tab: BrowserTab) -> List<Text> { tab.texts(css(".trial p, .trial li, .trial small")) }

fn listed(tab: BrowserTab) -> List<Text> {
  tab.texts(css("td.time, td.wrap, td.saver, td .cost p, td .cost li, td .cost small"))
}

const storm_cost: List<Text> = [
  "Costs 52 GB",
  "Skua: 34 GB, overflowing Mon 1 Mar 17:20",
  "Tern: 18 GB, overflowing Mon 1 Mar 19:00",
]

const change_storm = "Change the closure of Mon 1 Mar 09:30"

test "an operator tries the storm, lists it and removes it" {
  play(() => {
    at = week()
    tab = at.olga.open_tab("/")
    tab.click("Closures")
    expect tab.is_visible("No closures are listed.")
    tab.click("List a closure")
    enter_times(tab, "09:30", "09:30")
    expect tried(tab) == ["A closure has to end after it starts."]
    enter_times(tab, "09:30", "21:00")
    expect tried(tab) == storm_cost and listed_for(at.omar).is_empty()

    tab.type("Reason", " ")
    tab.click("List it")
    expect tab.texts(css(".field-error")) == ["Enter a reason of up to 100 characters."]
    tab.type("Reason", "High wind")
    tab.click("List it")
    expect listed(tab) == ["Mon 1 Mar 09:30", "Mon 1 Mar 21:00", "High wind", "olga"] + storm_cost

    tab.click(change_storm)
    tab.click("Remove the closure")
    tab.click("Remove it")
    expect tab.is_visible("No closures are listed.") and tab.count(css("dialog")) == 0
  })
}

test "a representative sees the storm and their own cost, with no buttons, and a visitor nothing" {
  play(() => {
    at = week()
    _ = at.close(storm())
    tab = at.ann.open_tab("/closures")
    expect listed(tab) == [
      "Mon 1 Mar 09:30",
      "Mon 1 Mar 21:00",
      "High wind",
      "olga",
      "Costs 18 GB",
      "Tern: 18 GB, overflowing Mon 1 Mar 19:00",
    ]
    expect not tab.is_visible("List a closure") and tab.count(css("td button")) == 0
    expect not anonymous().open_tab("/closures").screen().contains("High wind")
    wait(12h)
    expect becomes_true(5s, () => tab.texts(css("td.cost-cell")) == ["Ended"])
  })
}

const remark = "Not counting passes that are over."
const dwindled: List<Text> = ["Costs nothing", remark]

test "once a closure has begun, its cost says that it leaves out the passes that are over" {
  play(() => {
    at = week()
    _ = at.close(storm())
    (delay, cost) = each((29m, storm_cost), (30m, storm_cost + [remark]), (10h + 15m, dwindled))
    wait(delay)
    tab = at.olga.open_tab("/closures")
    expect listed(tab)[4..] == cost
    tab.click(change_storm)
    expect tried(tab) == cost

    // A trial goes by the times that are typed, and not by those that are saved.
    enter_times(tab, "20:00", "20:30")
    expect tried(tab) == ["Costs nothing"]
    enter_times(tab, "09:00", "09:45")
    expect tried(tab) == dwindled
  })
}

test "an operator sees the cost of each new end, and the closure then carries their name" {
  play(() => {
    at = week()
    _ = at.close(storm())
    tab = at.omar.open_tab("/closures")
    tab.click(change_storm)
    expect tried(tab) == storm_cost
    tab.type("Ends (UTC)", "2027-03-01T18:01")
    skua = "Skua: 10 GB, overflowing Mon 1 Mar 17:20"
    expect tried(tab) == ["Costs 28 GB", "Tern: 18 GB, overflowing Mon 1 Mar 19:00", skua]
    tab.type("Ends (UTC)", "2027-03-01T18:00")
    tab.click("Save")
    expect listed(tab)
      == ["Mon 1 Mar 09:30", "Mon 1 Mar 18:00", "High wind", "omar", "Costs 10 GB", skua]
  })
}

test "a closure can't be saved before its cost is on show" {
  play(() => {
    at = week()
    tab = at.olga.open_tab("/closures")
    tab.click("List a closure")
    enter_times(tab, "13:00", "15:30")
    tab.set_network(:late_request(5s), only: "/_calls/closures/try_out")
    tab.type("Ends (UTC)", "2027-03-01T23:00")
    expect tried(tab) == ["Working out what it costs…"] and tab.is_disabled("List it")
    tab.set_network(:ok)
    wait(10s)
    expect not tab.is_disabled("List it")
  })
}

test "an operator who saw no cost is told that there now is one, and can press again" {
  // Her screen may or may not have caught up by the time that she presses.
  (is_new, delay) = (each(true, false), each(0s, 10s))
  play(() => {
    at = week()
    if not is_new { _ = at.close(plan_for(monday(9, 30), monday(9, 40))) }
    before = listed_for(at.ann)
    tab = at.olga.open_tab("/closures")
    (opening, saving) = if is_new { ("List a closure", "List it") } else { (change_storm, "Save") }
    tab.click(opening)
    enter_times(tab, "13:00", "15:30")
    tab.type("Reason", "Repair")
    expect tried(tab) == ["Costs nothing"]

    at.cancel(at.pass_at(monday(11)))
    wait(delay)
    tab.click(saving)
    expect tab.is_visible("It now costs 10 GB, so it wasn't saved. Press again to save it anyway.")
    expect tried(tab) == ["Costs 10 GB", "Skua: 10 GB, overflowing Mon 1 Mar 17:20"]
    expect listed_for(at.ann) == before
    tab.click(saving)
    expect listed_for(at.ann) == ["Mon 1 Mar 13:00 to Mon 1 Mar 15:30, Repair, olga"]
  })
}

test "an operator can neither change nor remove a closure that has changed since they opened it" {
  (is_removing, delay) = (each(true, false), each(0s, 10s))
  play(() => {
    at = week()
    id = at.close(storm())
    tab = at.olga.open_tab("/closures")
    tab.click(change_storm)
    if is_removing { tab.click("Remove the closure") } else { tab.type("Reason", "Gale") }
    shorter = at.omar.send(changing(id, storm(), plan_for(monday(9, 30), monday(20))))
    wait(delay)
    tab.click(if is_removing { "Remove it" } else { "Save" })
    expect tab.has_text(css("body"), "changed")
    expect listed_for(at.ann) == ["Mon 1 Mar 09:30 to Mon 1 Mar 20:00, High wind, omar"]

    at.omar.send(removing(id, shorter))
    expect becomes_true(5s, () => tab.is_visible("That closure has been removed."))
  })
}
