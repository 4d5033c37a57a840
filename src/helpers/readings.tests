// What someone is shown, read back from a query or from the page.
import test_tabs { BrowserTab, css }
import server/scenarios { TestClient }
import ../../share/minutes { clock_text }
import ../../share/shown_pass { PassRow }
import ../board
import ../closures
import ../detail
import ../records { Entry }
import ../schedule
import ./times { monday, nine_o_clock }

// ## From a query

pub fn ranked_names(person: TestClient) -> List<Text> {
  person.send(Server.board.ranking()).standings.map(it => Text(it.naming.name))
}

pub fn entries_of(person: TestClient, id: Str) -> List<Entry> {
  person.send(Server.detail.of(id, :days, none)).entries
}

pub fn pass_row(person: TestClient, id: Str) -> PassRow {
  person.send(Server.schedule.one(id)) else panic("the pass is listed")
}

// The start and length of each of Monday's passes.
pub fn mondays(person: TestClient) -> List<Text> {
  person.send(Server.schedule.list())
    .filter(it => it.slot.start < nine_o_clock() + monday(24))
    .map(it => "{clock_text(it.slot.start)} {it.slot.minutes}")
}

pub fn listed_for(person: TestClient) -> List<Text> {
  person.send(Server.closures.list()).map(it => "{it.downtime.words()}, {it.reason}, {it.saver}")
}

// ## From the page

pub fn drawn(tab: BrowserTab, part: Str, attribute: Str = "points") -> Text {
  tab.attribute(css(".chart {part}"), attribute) else panic("it's drawn")
}

// Each row's time, and its status.
pub fn pass_rows(tab: BrowserTab) -> List<Text> {
  (times, statuses) = (tab.texts(css("td.starts")), tab.texts(css("td .pass-status")))
  List.filled_by(times.size, i => "{times[i]}: {statuses[i]}")
}

// What's on board, and the time of overflow, as the satellite's screen gives them.
pub fn figures_of(person: TestClient, id: Str) -> List<Text> {
  tab = person.open_tab("/satellites/{id}")
  figures = tab.texts(css(".stats dd + dd"))[..2].list()
  tab.close()
  figures
}
