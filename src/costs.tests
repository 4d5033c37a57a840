// What a closure costs, in the week that `week()` sets up.
import calls { Edit }
import server/scenarios { TestClient, wait }
import ../share/downtime { Plan }
import ../share/figures { Name }
import ../share/minutes { hour, time_text }
import ../share/slots
import ../share/wording { amount_text }
import ./board
import ./closures
import ./helpers/readings { listed_for, pass_row }
import ./helpers/requests { changing, closing, removing, reporting, seen_by }
import ./helpers/stations { add_satellite, round_figures, station, week }
import ./helpers/times { monday, plan_for, storm, timing }
import ./main { play }
import ./passes
import ./satellites

with scenarios

fn Cost.lines(self) -> List<Text> {
  [amount_text(@total)] + @tolls.map(it => {
    overflow = it.overflows_at else panic("it overflows")
    "{it.satellite} {amount_text(it.amount)} {time_text(overflow)}"
  })
}

fn trial(operator: TestClient, plan: Plan, id: Text? = none) -> Cost {
  :costs(cost, _) =
    operator.send(Server.closures.try_out(id, plan.times)) else panic("it's allowed")
  cost
}

// Of the first closure that's listed.
fn listed_cost(person: TestClient) -> List<Text> {
  person.send(Server.closures.list())[0].cost?.lines() else []
}

test "trying the storm gives its cost and saves nothing, and once listed it costs the same" {
  play(() => {
    at = week()
    at_first = at.omar.send(Server.board.ranking())
    cost: List<Text> = ["52 GB", "Skua 34 GB Mon 1 Mar 17:20", "Tern 18 GB Mon 1 Mar 19:00"]
    expect trial(at.olga, storm()).lines() == cost
    expect at.omar.send(Server.board.ranking()) == at_first and listed_for(at.omar).is_empty()

    _ = at.close(storm())
    expect listed_cost(at.omar) == cost
    wait(11h + 59m)
    expect not listed_cost(at.omar).is_empty()
    wait(1m)
    expect listed_cost(at.omar).is_empty()
  })
}

test "a representative sees the cost to their own satellites, just as if there were no others" {
  play(() => {
    at = week()
    _ = at.close(storm())
    expect listed_cost(at.ann) == ["18 GB", "Tern 18 GB Mon 1 Mar 19:00"]
    seen = at.ann.send(Server.closures.list())
    at.bob.send(Server.satellites.remove(seen_by(at.bob, at.skua)))
    expect at.ann.send(Server.closures.list()) == seen and listed_cost(at.bob) == ["0 GB"]
  })
}

test "a changed closure is compared with none, and not with its old times" {
  play(() => {
    at = week()
    id = at.close(storm())
    expect trial(at.olga, plan_for(monday(9, 30), monday(18, 1)), id).lines()
      == ["28 GB", "Tern 18 GB Mon 1 Mar 19:00", "Skua 10 GB Mon 1 Mar 17:20"]
    shorter = plan_for(monday(9, 30), monday(18))
    expect trial(at.olga, shorter, id).lines() == ["10 GB", "Skua 10 GB Mon 1 Mar 17:20"]
    _ = at.olga.send(changing(id, storm(), shorter))
    expect listed_cost(at.omar) == ["10 GB", "Skua 10 GB Mon 1 Mar 17:20"]
  })
}

test "each closure's cost takes the others as they are" {
  play(() => {
    // Either half of the storm costs nothing alone.
    at = week()
    (morning, evening) = (plan_for(monday(9, 30), monday(13)), plan_for(monday(13), monday(21)))
    expect trial(at.olga, morning).total == 0 and trial(at.olga, evening).total == 0
    _ = at.close(evening)
    expect trial(at.olga, morning).lines()
      == ["52 GB", "Skua 34 GB Mon 1 Mar 17:20", "Tern 18 GB Mon 1 Mar 19:00"]
  })
}

test "a closure that cuts a pass short costs just what its other minutes would have saved" {
  play(() => {
    at = week()
    _ = at.close(plan_for(monday(10, 2), monday(21)))
    expect listed_cost(at.ann) == ["6 GB", "Tern 6 GB Mon 1 Mar 21:00"]
  })
}

test "a listed cost follows the reports" {
  play(() => {
    at = week()
    _ = at.close(storm())
    wait(5h + 30m)
    at.olga.send(reporting(at.olga, at.pass_at(monday(14)), 10))
    expect listed_cost(at.ann) == ["0 GB"]
  })
}

test "a listed cost follows the passes" {
  play(() => {
    at = week()
    _ = at.close(storm())
    _ = at.olga.send(Server.passes.add(at.tern, timing(monday(16)), false))
    expect listed_cost(at.olga)[0] == "52 GB"
    early = at.olga.send(Server.passes.add(at.tern, timing(10), false))
    expect pass_row(at.ann, early).stake.map(it => amount_text(it)) == "18 GB"
    expect listed_cost(at.olga) == ["34 GB", "Skua 34 GB Mon 1 Mar 17:20"]
  })
}

test "of two satellites that it costs the same, the first by name comes first" {
  play(() => {
    at = station()
    _ = at.list(hour)
    for (name, minutes) in [("Skua", 10), ("Auk", 9), ("Wren", 11)] {
      _ = at.list(
        hour,
        slots.PassLength(minutes),
        add_satellite(at.ann, Name(name), round_figures(40)),
      )
    }

    expect trial(at.olga, storm()).tolls.map(it => it.satellite) == ["Wren", "Skua", "Swan", "Auk"]
  })
}

test "a closure that was seen to cost nothing is only saved while it still does" {
  play(() => {
    at = week()
    (first, plan) = (plan_for(monday(13), monday(13, 30)), plan_for(monday(13), monday(15, 30)))
    expect trial(at.olga, plan).lines() == ["0 GB"]
    id = at.olga.send(Server.closures.add(false, plan))
    at.olga.send(removing(id, plan))

    at.cancel(at.pass_at(monday(11)))
    told = "It now costs 10 GB, so it wasn't saved. Press again to save it anyway."
    expect at.olga.send(Server.closures.add(false, plan)) fails e and e.message == told
    expect listed_for(at.olga).is_empty()

    short = at.olga.send(Server.closures.add(false, first))
    lengthening = Edit.of(first, plan)
    expect at.olga.send(Server.closures.update(short, false, lengthening)) fails e
      and e.message == told
    expect listed_cost(at.olga) == ["0 GB"]
    _ = at.olga.send(Server.closures.update(short, true, lengthening))
    expect listed_cost(at.olga)[0] == "10 GB"
  })
}

// The scene has gone on for `waited` minutes, and the closure starts `from` minutes after 09:00.
data Drawn { waited: u8, from: u8, minutes: slots.PassLength }

// This reads only the board's own figures, so it shares no mistake with the sum above.
test "the cost that's shown is what saving then adds to the board's losses" (drawn: Drawn) {
  set_time_limit(2m)
  play(() => {
    // Neither has a pass after Monday, so both look three days ahead.
    at = station()
    skua = add_satellite(at.ann, "Skua", round_figures(99))
    (_, _) = (at.list(hour, 90), at.list(4 * hour))
    (_, _) = (at.list(30, satellite: skua), at.list(2 * hour, 200, skua))
    wait(1m * drawn.waited)
    plan = plan_for(drawn.from, Int(drawn.from) + drawn.minutes)
    (cost, before) = (trial(at.olga, plan), at.olga.send(Server.board.ranking()).standings)
    _ = at.olga.send(closing(plan))

    var total = 0
    for it in at.olga.send(Server.board.ranking()).standings {
      was = before.first_where(other => other.id == it.id)?.outlook else panic("it was there")
      added = it.outlook.lost + it.outlook.at_risk - was.lost - was.at_risk
      expect it.outlook.backlog >= was.backlog and it.outlook.lost >= was.lost
      expect cost.tolls
          .first_where(toll => toll.satellite_id == it.id)
          .map(toll => (Int(toll.amount), toll.overflows_at))
        == if added == 0 { none } else { some((added, it.outlook.overflows_at)) }
      total += added
    }

    expect cost.total == total
  })
}
