// What a closure does to the forecast, in the week that `week()` sets up.
import calls { Edit, Seen }
import test_tabs { BrowserTab, css }
import server/scenarios { kill, start, wait }
import ../share/minutes { day }
import ../share/shown_pass { Cancelable }
import ./board
import ./helpers/accounts { invited }
import ./helpers/readings { drawn, figures_of, pass_row, pass_rows, ranked_names }
import ./helpers/requests { changing, removing, reporting }
import ./helpers/stations { Station, Week, week }
import ./helpers/times { monday, plan_for, storm, timing }
import ./main { play }
import ./passes
import ./schedule

with scenarios, test_tabs

// The first rows of the table of upcoming passes.
fn Week.upcoming(self, count: Size) -> List<Text> {
  pass_rows(@olga.open_tab("/passes"))[..count].list()
}

const shut_out = "Station closed Counted as nothing sent"

test "a storm takes six spare passes, reorders the board, and leaves no trace once it's removed" {
  play(() => {
    at = week()
    at_first = at.omar.send(Server.board.ranking())
    expect ranked_names(at.omar) == ["Tern", "Skua"]
    expect figures_of(at.olga, at.tern)[1] == "Sat 6 Mar 14:50 UTC"
    expect at.upcoming(8).all(row => row.ends_with("Spare A miss adds no loss before Sat 6 Mar"))

    id = at.close(storm())
    if each(false, true) {
      kill()
      start([])
    }

    expect ranked_names(at.omar) == ["Skua", "Tern"]
    expect figures_of(at.olga, at.skua)[1] == "Mon 1 Mar 17:20 UTC"
    expect figures_of(at.olga, at.tern)[1] == "Mon 1 Mar 19:00 UTC"
    expect at.upcoming(8)
      == [10, 11, 14, 15, 18, 19].map(hours => "Mon 1 Mar {hours}:00: {shut_out}")
        + [22, 23].map(hours => "Mon 1 Mar {hours}:00: Can't miss 24 GB lost if missed")
    expect at.ann.open_tab("/").count(css(".lane .mark-closed")) == 3

    at.olga.send(removing(id, storm()))
    expect at.omar.send(Server.board.ranking()) == at_first
  })
}

test "a pass that was seen as closed isn't canceled once it can't be missed" {
  play(() => {
    at = week()
    (id, pass) = (at.close(storm()), at.pass_at(monday(18)))
    tab = at.omar.open_tab("/passes")
    tab.click("Change Tern, Mon 1 Mar 18:00")
    expect tab.texts(css("dialog .pass-status")) == [shut_out]

    shorter = at.olga.send(changing(id, storm(), plan_for(monday(9, 30), monday(18, 1))))
    expect at.upcoming(5)[4] == "Mon 1 Mar 18:00: {shut_out}"
    tab.click("Cancel the pass")
    _ = at.olga.send(changing(id, shorter, plan_for(monday(9, 30), monday(18))))
    wait(each(0s, 10s))
    tab.click("Cancel it")
    expect tab.has_text(css("body"), "changed since")
    expect at.upcoming(5)[4] == "Mon 1 Mar 18:00: Can't miss 18 GB lost if missed"
    expect pass_row(at.ann, pass).stage is :upcoming
  })
}

test "a closed pass is canceled by someone who saw it so, and a spare one isn't" {
  play(() => {
    at = week()
    _ = at.close(plan_for(monday(13), monday(15)))
    (closed, spare) = (monday(14), monday(23))
    expect at.omar.send(
      Server.passes.cancel(
        at.pass_at(spare),
        Seen.of(Cancelable { slot: timing(spare).slot(), is_critical: false, is_closed: true }),
      )
    ) fails e and e.code == "changed_elsewhere"

    tab = at.omar.open_tab("/passes")
    tab.click("Change Tern, Mon 1 Mar 14:00")
    tab.click("Cancel the pass")
    tab.click("Cancel it")
    expect at.ann.send(Server.schedule.list()).all(it => it.slot != timing(closed).slot())
  })
}

test "a pass that's cut short says how many minutes count, until it's over and has no report" {
  play(() => {
    at = week()
    _ = at.close(plan_for(monday(10, 2), monday(21)))
    cut = "2 of its 10 minutes count"
    expect figures_of(at.olga, at.tern)[1] == "Mon 1 Mar 21:00 UTC"
    expect at.upcoming(1) == ["Mon 1 Mar 10:00: Can't miss 12 GB lost if missed · {cut}"]
    wait(61m)
    expect at.upcoming(1) == ["Mon 1 Mar 10:00 Under way: Can't miss 12 GB lost if missed · {cut}"]
    wait(1m)
    expect at.upcoming(1) == ["Mon 1 Mar 10:00 Under way: Station closed {cut}"]

    wait(3m)
    expect at.upcoming(1) == ["Mon 1 Mar 10:00 Under way: Station closed {cut}"]
    expect figures_of(at.olga, at.tern) == ["34.5 GB of 100 GB", "Mon 1 Mar 21:00 UTC"]

    wait(5m)
    expect pass_rows(at.ann.open_tab("/passes?show=unreported"))
      == ["Mon 1 Mar 10:00: No report Counted as nothing sent"]
    expect figures_of(at.olga, at.tern) == ["47 GB of 100 GB", "Mon 1 Mar 19:00 UTC"]
  })
}

test "a report that a pass worked counts, though the station was closed" {
  play(() => {
    at = week()
    _ = at.close(storm())
    wait(5h + 30m)
    expect figures_of(at.olga, at.tern)[0] == "73 GB of 100 GB"
    at.olga.send(reporting(at.olga, at.pass_at(monday(14)), 10))
    expect figures_of(at.olga, at.tern)[0] == "13 GB of 100 GB"
  })
}

test "a pass can be listed, pasted or moved into a closure" {
  play(() => {
    at = week()
    _ = at.close(storm())
    _ = at.olga.send(Server.passes.add(at.tern, timing(monday(16)), false))
    _ = at.olga.send(Server.passes.add_many(at.tern, "2027-03-01 16:20 10"))
    moving = Edit.of(timing(monday(22)), timing(monday(16, 40)))
    _ = at.olga.send(Server.passes.move(at.pass_at(monday(22)), moving))
    expect at.upcoming(7)[4..] == ["00", "20", "40"].map(it => "Mon 1 Mar 16:{it}: {shut_out}")
  })
}

test "the what-if goes by the closure, and doesn't offer a pass that it has taken" {
  play(() => {
    at = week()
    _ = at.close(storm())
    tab = at.ann.open_tab("/satellites/{at.tern}?missed={at.pass_at(monday(14))}")
    expect tab.texts(css("#missed option"))[0] == "Mon 1 Mar 22:00 · Can't miss"
    expect tab.is_visible("Storage overflows in 10 h, and 24 GB more is lost.")

    // Tern is full from 19:00, and without the pass at 22:00 stays so until 02:00.
    expect drawn(tab, ".missed").starts_with("2220,0 2460,0 2470,590 ")
  })
}

// ## On the board and the charts

fn shade(tab: BrowserTab) -> (Text, Text) {
  (drawn(tab, ".closure", "x"), drawn(tab, ".closure", "width"))
}

test "every chart shades a closure, as far as it's in the chart's period" {
  play(() => {
    at = week()
    id = at.close(storm())
    expect at.omar.open_tab("/").count(css(".chart .closure")) == 2
    (board, tab) = (at.ann.open_tab("/"), at.ann.open_tab("/satellites/{at.tern}"))
    expect shade(board) == ("1470", "690") and shade(tab) == ("1470", "690")
    tab.click("2 weeks")
    expect shade(tab) == ("10110", "690")

    long = at.olga.send(changing(id, storm(), plan_for(-2 * day, 5 * day)))
    wait(5s)
    expect shade(board) == ("0", "5760") and shade(tab) == ("7200", "10080")
    _ = at.olga.send(changing(id, long, plan_for(-2 * day, -day)))
    wait(5s)
    expect board.count(css(".chart .closure")) == 0 and shade(tab) == ("7200", "1440")
  })
}

test "the board announces the current closure, or else the next within three days" {
  play(() => {
    // Eve has no satellite yet.
    (at, eve) = (week(), invited("eve"))
    (_, _) =
      (at.close(plan_for(-60, 0, "Over")), at.close(plan_for(3 * day + 1, 4 * day, "Repair")))
    tab = eve.open_tab("/")
    expect tab.count(css(".announcement")) == 0
    wait(65s)
    repair = "The station will be closed from Thu 4 Mar 09:01 to Fri 5 Mar 09:00 UTC: Repair"
    expect tab.texts(css(".announcement")) == [repair]
    tab.close()

    _ = at.close(storm())
    for (later, words) in [
      (28m, "The station will be closed from Mon 1 Mar 09:30 to Mon 1 Mar 21:00 UTC: High wind"),
      (1m, "The station is closed until Mon 1 Mar 21:00 UTC: High wind"),
      (11h + 30m, repair),
    ] {
      wait(later)
      anns = at.ann.open_tab("/")
      expect anns.texts(css(".announcement")) == [words]
      anns.close()
    }
  })
}
