// Shortening a pass that was listed too long.
import calls { Edit, Seen }
import test_tabs { css }
import server/scenarios { TestClient, kill, move_clock, start, wait }
import ../share/amounts { grains_per_gigabyte }
import ../share/figures { Figures }
import ../share/minutes { hour, time_text }
import ../share/shown_pass { Reportable, Shortened }
import ../share/slots { Outcome, PassLength, Worked }
import ./board { Standing }
import ./detail
import ./helpers/accounts { invited, signed_in }
import ./helpers/readings { pass_row, pass_rows }
import ./helpers/requests { reporting, seen_critical, shortening }
import ./helpers/stations { Station, add_satellite, round_figures, station }
import ./helpers/times { timing }
import ./main { play }
import ./passes

with scenarios

// Tern has 90 of its 100 GB on board at 10:00, gains 0.1 a minute, and sends 6 a minute. Its only
// pass, whose id this gives, is listed at 10:00 for 1,100 minutes. It's then 10:30.
fn mistyped() -> (Station, Text) {
  (ann, olga) = (invited("ann"), invited("olga", :operator))
  wait(1h)
  tern = add_satellite(ann, "Tern", Figures { ..round_figures(90), downlink: 800 })
  at = Station { ann, olga, satellite: tern }
  id = at.list(hour, 1_100)
  wait(30m)
  (at, id)
}

fn standing_of(person: TestClient, id: Str) -> Standing {
  person.send(Server.detail.of(id, :days, none)).standing
}

const gb = grains_per_gigabyte

// Tern's backlog, and when it overflows.
fn outlook(at: Station) -> (Int, Text) {
  found = standing_of(at.ann, at.satellite).outlook
  (found.backlog, time_text(found.overflows_at else panic("its passes run out")))
}

fn omar() -> TestClient { invited("omar", :operator) }

test "a shortened pass is judged, reported on and followed by its new length" {
  play(() => {
    (at, id) = mistyped()
    expect outlook(at) == (0, "Tue 2 Mar 21:00")
    at.olga.send(shortening(at.olga, id, 11))
    expect pass_row(at.ann, id).stage is :unreported and outlook(at) == (93 * gb, "Mon 1 Mar 11:40")

    expect at.olga.send(reporting(at.olga, id, 12)) fails e
      and e.message == "The pass only had 11 minutes."
    at.olga.send(reporting(at.olga, id, 11))
    expect outlook(at) == (27 * gb, "Mon 1 Mar 22:40")
    expect pass_row(at.ann, id).shortened == Shortened { first_minutes: 1_100, shortener: "olga" }

    next = at.list(2 * hour + 35)
    expect pass_row(at.ann, next).stake == 345 * gb / 10 and outlook(at).1 == "Tue 2 Mar 04:25"
  })
}

test "a pass that's shortened twice keeps its first length and the last name, through a restart" {
  play(() => {
    ((at, id), other) = (mistyped(), omar())
    at.olga.send(shortening(at.olga, id, 31))
    expect pass_row(at.ann, id).stage is :under_way and outlook(at) == (0, "Tue 2 Mar 03:11")

    other.send(shortening(other, id, 30))
    row = pass_row(at.ann, id)
    expect row.stage is :unreported and outlook(at).0 == 93 * gb
    expect row.shortened == Shortened { first_minutes: 1_100, shortener: "omar" }
    kill()
    start([])
    expect pass_row(at.ann, id) == row
  })
}

test "any other length is refused, with the range that's allowed" {
  play(() => {
    (at, id) = mistyped()
    before = pass_row(at.ann, id)
    for minutes in [-1, 0, 1_100, 1_101, 1_441] {
      expect at.olga.send(shortening(at.olga, id, minutes)) fails e
        and e.message == "Enter from 1 to 1,099 minutes."
    }

    expect pass_row(at.ann, id) == before
    manager = signed_in("admin")
    for minutes in [1_099, 1] { manager.send(shortening(manager, id, minutes)) }
    expect manager.send(shortening(manager, id, 0)) fails e
      and e.message == "A pass can't be shorter than 1 minute."
  })
}

test "a representative can't shorten a pass, or tell from trying that it exists" {
  play(() => {
    ((at, id), bo) = (mistyped(), invited("bo"))
    expect at.ann.send(shortening(at.ann, id, 11)) fails e and e.kind is :forbidden

    seen = Seen.of(Reportable { slot: timing(hour, 1_100).slot(), outcome: none })
    real = bo.post_call(Server.passes.shorten(id, seen, 11))
    made_up = bo.post_call(Server.passes.shorten("none", seen, 11))
    expect real.status() == 403 and (real.status(), real.body) == (made_up.status(), made_up.body)
  })
}

test "a pass can't be moved or canceled before it's shortened or after, whatever the clock says" {
  (minutes, set_back) = each((1_100, 0h), (11, 0h), (11, 1h))
  play(() => {
    (at, id) = mistyped()
    if minutes < 1_100 { at.olga.send(shortening(at.olga, id, minutes)) }
    move_clock(0h - set_back)
    listed = timing(hour, minutes)
    expect at.olga.send(Server.passes.move(id, Edit.of(listed, timing(3 * hour)))) fails e
      and e.message.starts_with("That pass has begun")
    expect at.olga.send(Server.passes.cancel(id, seen_critical(listed))) fails e
      and e.message.starts_with("That pass has begun")
  })
}

test "a pass that hasn't begun is moved and not shortened, and keeps no record of it" {
  play(() => {
    at = station()
    id = at.list(1, 1_100)
    expect at.olga.send(shortening(at.olga, id, 11)) fails e
      and e.message == "That pass hasn't begun, so move it instead."
    _ = at.olga.send(Server.passes.move(id, Edit.of(timing(1, 1_100), timing(1, 11))))
    expect pass_row(at.ann, id).shortened is none

    wait(1m)
    at.olga.send(shortening(at.olga, id, 10))
    expect pass_row(at.ann, id).shortened?.first_minutes == 11
  })
}

test "a reported pass is shortened no further than the minutes that worked, and keeps its report" {
  play(() => {
    ((at, id), other) = (mistyped(), omar())
    wait(18h + 30m)
    at.olga.send(reporting(at.olga, id, 1_100))
    expect other.send(shortening(other, id, 11)) fails e
      and e.message == "All its minutes are reported as working, so correct that first."

    at.olga.send(reporting(at.olga, id, 11, "Typo"))
    before = standing_of(at.ann, at.satellite).outlook
    expect other.send(shortening(other, id, 10)) fails e
      and e.message == "Enter from 11 to 1,099 minutes."
    other.send(shortening(other, id, 11))
    row = pass_row(at.ann, id)
    expect row.outcome == Outcome { worked: 11, note: "Typo" } and row.reporter == "olga"
    expect row.slot == timing(hour, 11).slot()
      and standing_of(at.ann, at.satellite).outlook == before
  })
}

test "a shortening is refused if the pass's length or report has changed since it was seen" {
  play(() => {
    ((at, id), other) = (mistyped(), omar())
    stale = shortening(other, id, 11)
    at.olga.send(shortening(at.olga, id, 45))
    expect other.send(stale) fails e and e.code == "changed_elsewhere"
    expect outlook(at).1 == "Tue 2 Mar 03:25"

    wait(15m)
    unreported = shortening(other, id, 11)
    at.olga.send(reporting(at.olga, id, 5))
    expect other.send(unreported) fails e and e.code == "changed_elsewhere"
    expect pass_row(at.ann, id).slot.minutes == 45
  })
}

// A pass is listed for `listed` minutes, and the slip is `noticed` that long after it began.
data Slip { listed: PassLength, real: PassLength, noticed: Worked, worked: Worked? }

test "whenever a slip is put right, the forecast is as if the pass had been listed right" (
  slip: Slip,
) {
  set_time_limit(2m)
  listed = max(2, slip.listed)
  real = 1 + slip.real % (listed - 1)
  play(() => {
    at = station()
    twin = add_satellite(at.ann, "Swan", round_figures(40))
    (wrong, right) = (at.list(0, listed), at.list(0, real, twin))
    wait(1m * slip.noticed)
    if slip.noticed >= listed and slip.worked is some(worked) {
      for id in [wrong, right] { at.olga.send(reporting(at.olga, id, min(worked, real))) }
    }

    at.olga.send(shortening(at.olga, wrong, real))
    (mended, expected) = (standing_of(at.ann, at.satellite), standing_of(at.ann, twin))
    expect (mended.outlook, mended.past, mended.future)
      == (expected.outlook, expected.past, expected.future)
    (row, twin_row) = (pass_row(at.ann, wrong), pass_row(at.ann, right))
    expect (row.slot, row.stage, row.stake, row.outcome, row.reporter)
      == (twin_row.slot, twin_row.stage, twin_row.stake, twin_row.outcome, twin_row.reporter)
  })
}

// ## Through the page

test "an operator shortens a mistyped pass, and the board shows the overflow that it hid"
    with test_tabs {
  play(() => {
    (at, _) = mistyped()
    tab = at.olga.open_tab("/")
    expect tab.texts(css(".backlog, .verdict"))
      == ["Overflows in 1 d 10 h", "0% full · 0 GB of 100 GB"]

    tab.click("Passes")
    tab.click("Shorten Tern, Mon 1 Mar 10:00")
    tab.type("True length (minutes)", "11")
    tab.click("Shorten the pass")
    tab.click("Shorten it")
    tab.click("No report 1")
    expect pass_rows(tab) == ["Mon 1 Mar 10:00: No report Counted as nothing sent"]

    tab.click("Board")
    expect tab.texts(css(".backlog, .verdict"))
      == ["Overflows in 1 h 10 min", "93% full · 93 GB of 100 GB"]
  })
}

test "nothing is shortened until a length that's allowed has been confirmed" with test_tabs {
  play(() => {
    (at, id) = mistyped()
    tab = at.olga.open_tab("/passes")
    tab.click("Shorten Tern, Mon 1 Mar 10:00")
    for refused in ["0", "1100", "1101"] {
      tab.type("True length (minutes)", refused)
      tab.click("Shorten the pass")
      expect tab.texts(css(".field-error")) == ["Enter from 1 to 1,099 minutes."]
    }

    tab.type("True length (minutes)", "11")
    tab.click("Shorten the pass")
    expect tab.is_visible(
      "Its end moves from Tue 2 Mar 04:20 to Mon 1 Mar 10:11 UTC. This can't be undone."
    )
    tab.click("Leave it")
    expect pass_row(at.ann, id).slot.minutes == 1_100 and tab.count(css(".shortened")) == 0
  })
}

test "a shortened pass's rows and dialog say how long it was, and who shortened it" with test_tabs {
  play(() => {
    (at, id) = mistyped()
    wait(18h + 30m)
    is_reported = each(false, true)
    if is_reported { at.olga.send(reporting(at.olga, id, 11, "Typo")) }
    (show, verb) = if is_reported { ("reported", "Correct") } else { ("unreported", "Report") }
    tab = omar().open_tab("/passes?show={show}")
    tab.click("{verb} Tern, Mon 1 Mar 10:00")
    tab.type("True length (minutes)", "11")
    tab.click("Shorten the pass")
    tab.click("Shorten it")

    remark = "Was 1,100 min when it began. Shortened by omar."
    tab.click("{verb} Tern, Mon 1 Mar 10:00")
    expect tab.texts(css("dialog .shortened")) == [remark]
    for screen in ["/passes", "/satellites/{at.satellite}"] {
      anns = at.ann.open_tab("{screen}?show={show}")
      expect anns.texts(css("td .shortened")) == [remark] and anns.is_visible("11 min")
      expect anns.count(css(".passes td button")) == 0
    }
  })
}

test "an operator is told if someone else shortens the pass while they're deciding" with test_tabs {
  // Olga's 20 minutes end the pass, and leave Omar's 45 out of range.
  (olgas, omars) = each((45, 11), (20, 11), (20, 45))
  is_confirming = each(false, true)
  play(() => {
    (at, id) = mistyped()
    tab = omar().open_tab("/passes")
    tab.click("Shorten Tern, Mon 1 Mar 10:00")
    tab.type("True length (minutes)", "{omars}")
    if is_confirming { tab.click("Shorten the pass") }
    at.olga.send(shortening(at.olga, id, olgas))
    wait(each(0s, 10s))

    if not is_confirming { tab.click("Shorten the pass") }
    if tab.is_visible("Shorten it") { tab.click("Shorten it") }
    expect tab.has_text(css("body"), "changed since")
    expect pass_row(at.ann, id).slot.minutes == olgas
  })
}
