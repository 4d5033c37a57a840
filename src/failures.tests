// Reporting a closure's passes as failed, in the week that `week()` sets up.
import calls
import test_tabs { css }
import server/saved_state
import server/scenarios { TestClient, wait }
import ../share/downtime { Plan }
import ../share/minutes { clock_text, day }
import ../share/roles { Role }
import ./helpers/readings { figures_of, pass_row }
import ./helpers/requests { changing, failing, offered_to, removing, reporting, shortening }
import ./helpers/stations { Week, week }
import ./helpers/times { monday, plan_for, storm, timing }
import ./main { play }
import ./passes
import ./schedule

with scenarios

fn offered_times(operator: TestClient, id: Str) -> List<Text> {
  offered_to(operator, id).passes.map(it => clock_text(it.slot.start)).sorted()
}

// How many passes an operator would be offered, with no server.
pub fn count_taken(db: State, downtime: Downtime, now: Moment) -> Int {
  olga = access.writer(saved_state.fake_tx("olga", now, Role.operator.rank()))
  passes_taken(db, olga, downtime, minute_of(now)).size
}

fn reports(at: Week) -> List<Text> {
  at.olga.send(Server.schedule.list()).filter_map(row => {
    Outcome { worked, note } = try row.outcome
    "{row.satellite} {clock_text(row.slot.start)}: {worked}, {row.reporter}, {note}"
  })
}

test "an operator confirms the storm's failed passes, once they've seen just which" with test_tabs {
  play(() => {
    at = week()
    id = at.close(storm())
    wait(5h + 30m)
    at.olga.send(reporting(at.olga, at.pass_at(monday(14)), 10))
    wait(4h + 35m)
    tab = at.omar.open_tab("/closures")
    tab.click("Report passes of the closure of Mon 1 Mar 09:30")
    expect tab.texts(css("dialog td")).chunks(3).map(cells => cells.join(" ")) == [
      "Mon 1 Mar 10:00 Tern 10 min",
      "Mon 1 Mar 11:00 Skua 10 min",
      "Mon 1 Mar 15:00 Skua 10 min",
      "Mon 1 Mar 18:00 Tern 10 min",
    ]

    at.olga.send(reporting(at.olga, at.pass_at(monday(11)), 0))
    wait(each(0s, 10s))
    tab.click("Report them as failed")
    expect tab.has_text(css("body"), "changed since") and reports(at).size == 2
    expect tab.texts(css("dialog td:first-child"))
      == ["Mon 1 Mar 10:00", "Mon 1 Mar 15:00", "Mon 1 Mar 18:00"]

    tab.click("Report them as failed")
    expect tab.is_visible("Reported 3 passes as failed.") and tab.count(css("dialog")) == 0
    all_five: List<Text> = [
      "Tern 10:00: 0, omar, High wind",
      "Skua 11:00: 0, olga, ",
      "Tern 14:00: 10, olga, ",
      "Skua 15:00: 0, omar, High wind",
      "Tern 18:00: 0, omar, High wind",
    ]

    expect reports(at) == all_five
    expect figures_of(at.olga, at.tern)[0] == "40.5 GB of 100 GB"
    expect at.bob.open_tab("/").texts(css(".lost")) == ["10.5 GB lost so far"]

    tab.click("Report passes of the closure of Mon 1 Mar 09:30")
    expect tab.is_visible("There are none.") and tab.is_disabled("Report them as failed")
    at.olga.send(removing(id, storm()))
    wait(5s)
    expect tab.is_visible("That closure has been removed.") and reports(at) == all_five
  })
}

test "a long list is in pages, and turning them reports nothing" with test_tabs {
  play(() => {
    at = week()
    _ = at.close(plan_for(0, 3 * day))
    wait(52h)
    tab = at.omar.open_tab("/closures")
    tab.click("Report passes of the closure of Mon 1 Mar 09:00")
    tab.click("Next page")
    expect tab.texts(css("dialog td:first-child")) == ["Wed 3 Mar 11:00"] and reports(at).is_empty()
    tab.click("Report them as failed")
    expect reports(at).size == 26
  })
}

test "only a pass that lies wholly inside the closure is taken" {
  (from, to, times) = each(
    (monday(10), monday(14, 10), "10:00 11:00 14:00"),
    (monday(10, 2), monday(21), "11:00 14:00"),
    (monday(10), monday(14, 9), "10:00 11:00"),
  )
  play(() => {
    at = week()
    id = at.close(plan_for(from, to))
    wait(5h + 10m)
    expect offered_times(at.omar, id).join(" ") == times
    expect at.omar.send(failing(at.omar, id)) == times.words().list().size
    expect reports(at).map(line => Text(line[5..10])).join(" ") == times
  })
}

type Meanwhile = new_reason | new_times | shortened | listed_late | another_ended

test "nothing is reported if the passes or the reason have changed since they were seen" {
  meanwhile = each(Meanwhile.all)
  play(() => {
    at = week()
    id = at.close(storm())
    wait(2h + 9m)
    stale = failing(at.omar, id)
    match meanwhile {
      :new_reason => _ = at.olga.send(changing(id, storm(), Plan { ..storm(), reason: "Ice" }))
      :new_times => _ = at.olga.send(changing(id, storm(), plan_for(monday(10, 1), monday(21))))
      :shortened => at.olga.send(shortening(at.olga, at.pass_at(monday(10)), 9))
      :listed_late => _ = at.olga.send(Server.passes.add(at.skua, timing(monday(10)), true))
      :another_ended => wait(1m)
    }

    expect at.omar.send(stale) fails e and e.code == "changed_elsewhere"
    expect reports(at).is_empty()
  })
}

test "a pass that was shortened keeps that on record when it's reported as failed" {
  play(() => {
    at = week()
    (id, pass) = (at.close(storm()), at.pass_at(monday(10)))
    wait(65m)
    at.olga.send(shortening(at.olga, pass, 5))
    expect at.omar.send(failing(at.omar, id)) == 1
    row = pass_row(at.ann, pass)
    expect (row.slot.minutes, row.shortened?.shortener, row.reporter) == (5, some("olga"), "omar")
  })
}

test "a representative can't see or report a closure's passes" {
  play(() => {
    at = week()
    id = at.close(storm())
    wait(3h)
    expect at.ann.send(Server.failures.offer(id)) fails e and e.kind is :forbidden
    expect at.ann.send(failing(at.olga, id)) fails e and e.kind is :forbidden
  })
}
