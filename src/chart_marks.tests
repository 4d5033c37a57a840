// Which pass a chart's marks open and name, where they're close. These run in Chromium.
import random
import test_tabs { BrowserTab, css, role }
import server/scenarios { wait }
import ../share/minutes { hour, time_text }
import ../share/paste { Paste }
import ./helpers/accounts { signed_in }
import ./helpers/stations { Station, station }
import ./helpers/times { nine_o_clock, timing }
import ./main { play }
import ./passes

with scenarios, test_tabs

// `starts` are in minutes from the start of the scene.
fn Station.list_all(self, starts: [Int], minutes: Int) {
  lines = starts.map(it => "{timing(it).start} {minutes}")
  _ = @olga.send(Server.passes.add_many(@satellite, Paste(lines.join("\n"))))
}

// How far the middle of each mark is from the left of the chart, in pixels.
fn middles(tab: BrowserTab) -> List<F64> {
  lane = tab.bounding_box(css(".lane"))
  tab.bounding_boxes(css(".lane .mark")).map(it => it.x + it.width / 2.0 - lane.x)
}

// Gives the title of the dialog that a click there opens.
fn opened_at(tab: BrowserTab, x: F64) -> Text {
  tab.point_at(css(".lane"), x, 11.0)
  tab.pointer_down()
  tab.pointer_up()
  title = tab.texts(css("dialog h2")).join("")
  tab.press("escape")
  title
}

test "clicking the middle of a mark opens its own pass, with a pass on every orbit" {
  set_time_limit(6m)
  (width, zoom, skipped, count) = each((390, "days", 86, 58), (1_280, "weeks", 0, 200))
  play(() => {
    at = station()
    starts = List.filled_by(200, i => hour + 100 * i)
    at.list_all(starts, 10)
    wait(7 * 24h)
    tab = signed_in("olga").open_tab("/satellites/{at.satellite}?zoom={zoom}")
    tab.resize(width, 1_600)
    expect middles(tab).map(x => opened_at(tab, x))
      == starts[skipped..skipped + count].map(it => "Swan, {time_text(nine_o_clock() + it)}")
  })
}

// A click or Escape hides a mark's tooltip until the pointer has left it.
fn named_at(tab: BrowserTab, x: F64) -> Text {
  tab.hover(css("h1"))
  tab.point_at(css(".lane"), x, 11.0)
  wait(1s)
  tab.texts(role(:tooltip)).join("")
}

// The passes run from yesterday to tomorrow, so their marks differ, and some are drawn over others.
test "anywhere on the marks of any chart, the nearest is the one that's named and opened" {
  set_time_limit(6m)
  (name, is_board, width, seed) = each(
    ("olga", true, 390, 1),
    ("ann", true, 1_280, 2),
    ("olga", false, 1_280, 3),
    ("ann", false, 390, 4),
  )
  play(() => {
    at = station()
    var rng = random.new(seed)
    var starts: List<Int> = [hour]
    for _ in 0..15 {
      starts.push(starts[starts.size - 1] + [2, 25, 60, 100, 240][rng.below(5)])
    }

    at.list_all(starts, 1)
    wait(1m * starts[8])
    tab = signed_in(name).open_tab(if is_board { "/" } else { "/satellites/{at.satellite}" })
    tab.resize(width, 1_600)
    marks = middles(tab)
    for middle in marks {
      x = middle + 8.0 * rng.float() - 4.0
      nearest = marks.map(it => (it - x).abs()).min() else panic("there are marks")
      tip = named_at(tab, x)
      named = tip.cut_text(" · ").0
      i = starts.find_where(it => time_text(nine_o_clock() + it) == named)
        else panic("it names none")
      expect (marks[i] - x).abs() <= nearest + 1.0
      expect opened_at(tab, x) == if name == "olga" { "Swan, {named}" } else { "" }
    }
  })
}
