// Pasting a schedule, mostly in the week that `week()` sets up.
import calls { ExportCall }
import json
import test_tabs { css }
import server/private_rows { Private }
import server/saved_state
import server/scenarios { becomes_true, kill, start, wait }
import ../share/amounts
import ../share/minutes { day, hour }
import ../share/paste { known_under }
import ../share/roles { Role }
import ./board
import ./helpers/readings { mondays, pass_row, pass_rows, ranked_names }
import ./helpers/requests { reporting, shortening }
import ./helpers/rows { satellite_of }
import ./helpers/stations { Station, Week, add_satellite, station, week }
import ./helpers/times { long_paste, monday, nine_o_clock, on_monday, plan_for, timing }
import ./main { play }
import ./passes
import ./records { Pass }
import ./schedule
import ./state

with scenarios, test_tabs

// The call that a form which is opened now would make.
fn Week.pasting(self, satellite: Str, lines: Paste) -> ExportCall<PasteCounts> {
  opened = @olga.send(Server.schedule.list_upcoming()).filter(it => it.satellite_id == satellite)
  Server.passes.add_many(satellite, lines, known_under(lines, opened[0].passes, Map()))
}

// Olga pastes for Tern. This gives how many were listed, updated and skipped.
fn Week.paste(self, lines: [Str]) -> (Int, Int, Int) {
  counts = @olga.send(@pasting(@tern, on_monday(lines)))
  (counts.added, counts.updated, counts.already_listed)
}

fn Week.check_refused(self, lines: [Str], reason: Str) {
  before = @omar.send(Server.schedule.list())
  expect @paste(lines) fails e and e.message == "{reason} Nothing was listed or updated."
  expect @omar.send(Server.schedule.list()) == before
}

test "a paste lists, updates and skips, in either order, and an updated pass is the same pass" {
  play(() => {
    at = week()
    (first, skuas) = (at.pass_at(monday(10)), at.bob.send(Server.schedule.list()))
    var lines = ["10:01 10", "13:58 12", "18:00 10", "20:00 8"]
    if each(false, true) { lines.reverse() }
    expect at.paste(lines) == (1, 2, 1)
    if each(false, true) {
      kill()
      start([])
    }

    expect at.ann.send(Server.schedule.list()).size == 29
    expect mondays(at.ann) == ["10:01 10", "13:58 12", "18:00 10", "20:00 8", "22:00 10"]
    expect pass_row(at.ann, first).slot == timing(monday(10, 1)).slot()
    expect at.bob.send(Server.schedule.list()) == skuas
    expect at.paste(lines) == (0, 0, 4)
  })
}

test "the form says that a line updates a pass, and then what became of the lines" {
  play(() => {
    at = week()
    tab = at.olga.open_tab("/satellites/{at.tern}")
    tab.click("Paste a schedule")
    expect tab.has_text(css("dialog"), "A line updates the pass that it overlaps")
    tab.type("One pass on each line", on_monday(["10:01 10", "13:58 12", "18:00 10", "20:00 8"]))
    tab.click("List them")
    expect tab.is_visible("Listed 1 pass, updated 2 and skipped 1.")
    expect tab.texts(css("td.starts"))[..5]
      == ["10:01", "13:58", "18:00", "20:00", "22:00"].map(it => "Mon 1 Mar {it}")
  })
}

test "the forecast goes by the updated lengths" {
  play(() => {
    at = week()
    lines = on_monday(["11:00 1", "15:00 1", "19:00 1"])
    expect at.olga.send(at.pasting(at.skua, lines)) == PasteCounts { updated: 3 }
    expect ranked_names(at.omar) == ["Skua", "Tern"]
    outlook = at.omar.send(Server.board.ranking()).standings[0].outlook
    expect outlook.overflows_at == nine_o_clock() + monday(20, 20)
    expect outlook.at_risk == amounts.from_gigabytes(16)
    expect pass_rows(at.bob.open_tab("/passes"))[..4]
      == [(11, 6), (15, 6), (19, 6), (23, 24)].map(((hours, stake)) => {
        "Mon 1 Mar {hours}:00: Can't miss {stake} GB lost if missed"
      })

    expect at.bob.send(Server.schedule.list()).all(it => it.shortened is none)
  })
}

test "a line only updates a pass of its own satellite with which it shares a minute" {
  play(() => {
    at = week()
    (lines, counts, first_two) = each(
      ("10:09 10", (0, 1, 0), ["10:09 10", "14:00 10"]),
      ("10:10 10", (1, 0, 0), ["10:00 10", "10:10 10"]),
      ("09:50 10", (1, 0, 0), ["09:50 10", "10:00 10"]),
      ("11:01 10", (1, 0, 0), ["10:00 10", "11:01 10"]),
      ("10:01 10,10:01 10", (0, 1, 1), ["10:01 10", "14:00 10"]),
    )
    expect at.paste(lines.split(',').list()) == counts
    expect mondays(at.ann)[..2] == first_two.map(it => "{it}") and mondays(at.bob)[0] == "11:00 10"
  })
}

test "a paste with a line that can't be taken says which and why, and changes nothing" {
  play(() => {
    at = week()
    at.check_refused(
      ["18:01 10", "10:05 240"],
      "Line 2: That overlaps the passes of both Mon 1 Mar 10:00 and Mon 1 Mar 14:00.",
    )
    at.check_refused(["18:01 10", "soon"], "Line 2: Write it like 2027-03-01 14:20 11.")
    for (one, other, reason) in [
      ("09:55 10", "10:05 10", "That and line 1 both overlap the pass of Mon 1 Mar 10:00."),
      ("10:05 10", "10:12 5", "That overlaps line 1."),
      ("10:00 10", "10:01 10", "That overlaps line 1."),
    ] {
      at.check_refused([one, other], "Line 2: {reason}")
      at.check_refused([other, one], "Line 2: {reason}")
    }

    expect at.ann.send(at.pasting(at.tern, on_monday(["10:01 10"]))) fails e
      and e.kind is :forbidden
    expect mondays(at.ann) == ["10:00 10", "14:00 10", "18:00 10", "22:00 10"]
  })
}

test "a pass that's updated out of a closure counts again, and the closure costs less" {
  play(() => {
    at = week()
    _ = at.close(plan_for(monday(9, 30), monday(18, 1)))
    expect at.olga.open_tab("/closures").texts(css(".cost p")) == ["Costs 28 GB"]
    expect pass_rows(at.ann.open_tab("/passes"))[2]
      == "Mon 1 Mar 18:00: Station closed Counted as nothing sent"

    expect at.paste(["18:01 10"]) == (0, 1, 0)
    expect pass_rows(at.ann.open_tab("/passes"))[2]
      == "Mon 1 Mar 18:01: Can't miss 18 GB lost if missed"
    expect at.olga.open_tab("/closures").texts(css(".cost p, .cost li"))
      == ["Costs 10 GB", "Skua: 10 GB, overflowing Mon 1 Mar 17:20"]
  })
}

test "a pass that has begun isn't updated, though a line that's the same is still skipped" {
  play(() => {
    at = week()
    id = at.pass_at(monday(10))
    begun =
      "That overlaps the pass of Mon 1 Mar 10:00, which has begun, so a paste can't change it."
    wait(1h)
    for line in ["10:01 10", "09:59 10", "10:00 11", "10:00 9"] {
      at.check_refused(["18:01 10", line], "Line 2: {begun}")
    }

    expect at.paste(["10:00 10", "18:01 10"]) == (0, 1, 1)

    // Nor can a missed contact be hidden by stretching it into the future.
    wait(10m)
    at.check_refused(["10:09 10"], "Line 1: {begun}")
    at.olga.send(reporting(at.olga, id, 4))
    at.olga.send(shortening(at.olga, id, 8))
    at.check_refused(["10:05 10"], "Line 1: {begun}")
    at.check_refused(["10:00 10"], "Line 1: That pass is already over.")
    expect at.paste(["10:00 8"]) == (0, 0, 1)
    row = pass_row(at.ann, id)
    expect row.outcome?.worked == 4 and row.shortened?.first_minutes == 10
  })
}

test "a pass that's about to begin can be updated to a start that has gone by" {
  play(() => {
    at = week()
    wait(59m)
    expect at.paste(["09:58 10"]) == (0, 1, 0)
    expect pass_row(at.ann, at.pass_at(monday(9, 58))).stage is :under_way
  })
}

test "an update can't take a pass more than 30 days away" {
  play(() => {
    at = week()
    _ = at.olga.send(Server.passes.add(at.tern, timing(30 * day), false))
    expect at.olga.send(at.pasting(at.tern, "2027-03-31 09:01 10")) fails e
      and e.message.starts_with("Line 1: That's more than 30 days from now.")
  })
}

test "an operator is told if passes that they'd update were moved while the form was open" {
  // Her screen may or may not have caught up by the time that she presses.
  (moves_two, delay) = (each(false, true), each(0s, 10s))
  play(() => {
    at = week()
    tab = at.olga.open_tab("/satellites/{at.tern}")
    tab.click("Paste a schedule")
    tab.type("One pass on each line", on_monday(["10:01 10", "14:01 10", "18:01 10"]))
    at.move(at.pass_at(monday(14)), monday(14, 3), 7)
    if moves_two { at.move(at.pass_at(monday(18)), monday(18), 7) }
    wait(delay)
    tab.click("List them")
    others = if moves_two { ", along with 1 more that this would update" } else { "" }
    expect tab.texts(css(".field-error")) == [
      "Line 2: The pass of Mon 1 Mar 14:03 (7 min) was listed or moved since you opened this form"
        + "{others}. Press again to save over that. Nothing was listed or updated.",
    ]
    expect mondays(at.ann)[..2] == ["10:00 10", "14:03 7"]

    tab.click("List them")
    expect mondays(at.ann) == ["10:01 10", "14:01 10", "18:01 10", "22:00 10"]
  })
}

test "a paste for any satellite isn't stopped by a change that it leaves alone, or by the network" {
  play(() => {
    at = week()
    tab = at.olga.open_tab("/satellites/{at.skua}")
    tab.set_network(:late_request(5s), only: "/_calls/schedule/list")
    tab.click("Paste a schedule")
    tab.type("Satellite", at.tern)
    tab.type("One pass on each line", on_monday(["10:01 10", "18:03 7"]))
    expect tab.is_disabled("List them")
    wait(10s)

    at.move(at.pass_at(monday(14)), monday(14, 3), 7)
    at.move(at.pass_at(monday(18)), monday(18, 3), 7)
    tab.set_network(each(:ok, :lost_reply(1)), only: "/_calls/passes/add_many")
    tab.click("List them")
    expect becomes_true(45s, () => tab.is_visible("Listed 0 passes, updated 1 and skipped 1."))
    expect mondays(at.ann) == ["10:01 10", "14:03 7", "18:03 7", "22:00 10"]
  })
}

test "one wrong line in a pasted schedule lists none of it" {
  play(() => {
    at = station()
    for (line, reason) in [
      ("tomorrow", "Write it like 2027-03-01 14:20 11."),
      ("2027-03-01 08:00 10", "That pass is already over."),
      ("2027-03-01 10:05 10", "That overlaps line 1."),
      ("2028-03-01 10:00 10", "That's more than 30 days from now. Check its date."),
    ] {
      pasting = Server.passes.add_many(at.satellite, "2027-03-01 10:00 10\n\n{line}")
      expect at.olga.send(pasting) fails e
        and e.message == "Line 3: {reason} Nothing was listed or updated."
    }

    expect at.olga.send(Server.schedule.list()).is_empty()
  })
}

test "a paste may have 2,000 lines, not counting blank ones, and a longer one lists nothing" {
  set_time_limit(2m)
  play(() => {
    at = station()
    for lines in [long_paste(2_001), long_paste(43_000, spacing: 1)] {
      // No call can be made of such a paste, so this is sent as a page that didn't check would.
      body = json.object().put("satellite_id", at.satellite).put("lines", lines).finish()
      reply = at.olga.post("/_calls/passes/add_many", body)
      expect reply.status() == 400 and reply.contains("2,000 lines at most")
    }

    expect at.olga.send(Server.schedule.list()).is_empty()
    expect at.olga.send(Server.passes.add_many(at.satellite, long_paste(2_000))).added == 2_000
  })
}

test "2,000 passes are all updated by a minute" {
  set_time_limit(2m)
  play(() => {
    at = week()
    auk = add_satellite(at.omar, "Auk")
    for (shift, counts) in [
      (0, PasteCounts { added: 2_000 }),
      (1, PasteCounts { updated: 2_000 }),
    ] {
      times = List.filled_by(2_000, i => timing(hour + 20 * i + shift))
      lines = Paste(times.map(it => "{it.start} 10").join("\n"))
      expect at.olga.send(at.pasting(auk, lines)) == counts
      rows = at.olga.send(Server.schedule.list()).filter(it => it.satellite_id == auk)
      expect rows.map(it => it.slot.timing()) == times
    }
  })
}

// ## Every small paste, against a plain model

// The model knows a pass only as the list of its minutes, counted from now.
fn minutes_of(slot: Slot) -> List<Int> {
  List.filled_by(slot.minutes, i => slot.start + i - nine_o_clock())
}

fn share_a_minute(one: [Int], other: [Int]) -> Bool { one.any(it => other.has(it)) }

// The listed passes as the paste leaves them, and then the new ones. It's none for a refusal.
fn plainly_pasted(listed: [List<Int>], lines: [List<Int>]) -> List<List<Int>>? {
  var kept = listed.list(), added = List<List<Int>>()
  for line in lines {
    others = lines.filter(it => it != line)
    under = listed.filter(it => share_a_minute(it, line))
    if under.size > 1 or others.any(it => share_a_minute(it, line)) { return none }
    if under.any(pass => others.any(it => share_a_minute(it, pass))) { return none }
    if listed.has(line) or added.has(line) { continue }
    if line.all(it => it < 0) or under.any(pass => pass[0] <= 0) { return none }
    if under is [pass] { kept[try listed.find(pass)] = line } else { added.push(line) }
  }

  kept + added.sorted()
}

fn check_against_model(listed: [Slot], lines: [Slot]) {
  now = Moment.epoch() + 1m * nine_o_clock()
  var db = State {}, tx = saved_state.fake_tx("olga", now, Role.operator.rank())
  db.satellites.insert("tern", satellite_of("ann"))
  for i, slot in listed { db.passes.insert("{i}", Private("tern", Pass { slot })) }

  text = Paste(lines.map(it => "{it.timing().start} {it.minutes}").join("\n"))
  seen = List.filled_by(listed.size, i => KnownPass { id: "{i}", slot: listed[i] })
  counts = some(passes.add_many(edit db, edit tx, "tern", text, seen)) catch _ { none }
  saved = access.satellite(db, access.writer(tx), "tern")
    .passes_from(db, 0)
    .sorted_by(it => if it.id.size == 1 { it.id[..] } else { "new" })
    .map(it => minutes_of(it.pass.slot))

  before = listed.map(minutes_of)
  expected = plainly_pasted(before, lines.map(minutes_of))
  expect saved == (expected else before)
  expect counts == expected.map(after => {
    (added, updated) = (after.size - before.size, before.count(it => not after.has(it)))
    PasteCounts { added, updated, already_listed: lines.size - added - updated }
  })
}

test "every paste of three lines near now does what the plain model does" {
  set_time_limit(2m)

  // One pass is over or under way, and the two that are to come touch.
  listed = [timing(each(-2, -1), 2), timing(2, 2), timing(4, 1)].map(it => it.slot())
  choices = List.filled_by(18, i => timing(i / 2 - 2, i % 2 + 1).slot())
  for first in choices {
    for second in choices {
      for third in choices { check_against_model(listed, [first, second, third]) }
    }
  }
}
