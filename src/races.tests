// Operators who act at once. Each generated input runs in another order of the server's tasks.
import calls { Edit, Seen }
import concurrency_check
import tasks
import server/scenarios { Reply, TestClient, wait }
import ../share/minutes { hour }
import ../share/paste { KnownPass, Paste }
import ../share/shown_pass { Cancelable, Reportable }
import ../share/slots { Outcome }
import ./helpers/accounts { invited }
import ./helpers/readings { listed_for, pass_row }
import ./helpers/requests { closing, failing, reporting, seen_critical, shortening }
import ./helpers/stations { add_satellite, round_figures, station }
import ./helpers/times { nine_o_clock, plan_for, timing }
import ./main { play }
import ./passes
import ./schedule

with scenarios

const names: List<Text> = ["per", "ida", "jon"]

fn three_operators() -> List<TestClient> { names.map(name => invited(name, :operator)) }

// How many milliseconds late a call is sent, so that any of them can arrive first, or during
// another's save.
type Lag = Int where 0 <= it <= 8

test "of several operators who list the same pass at once, one succeeds" (lags: [Lag; 3]) {
  set_time_limit(2m)
  play(() => {
    (at, operators) = (station(), three_operators())
    listings = [0, 1, 2].map(i => Server.passes.add(at.satellite, timing(hour + i), false))
    replies = simulate(only: [], () => tasks.map_index(3, i => {
      wait(1ms * lags[i])
      operators[i].post_call(listings[i])
    }))

    expect replies.map(reply => Int(reply.status())).sorted() == [200, 400, 400]
    winner = replies.find_where(reply => reply.status() == 200) else panic("one succeeded")
    expect at.ann.send(Server.schedule.list()).map(row => row.slot)
      == [timing(hour + winner).slot()]
  })
}

test "of two pastes and a move of one pass at once, one is saved and the rest are told" (
  lags: [Lag; 3],
) {
  set_time_limit(2m)
  play(() => {
    (at, operators) = (station(), three_operators())
    id = at.list(hour)
    moving = Server.passes.move(id, Edit.of(timing(hour), timing(hour + 3)))
    pastes = [1, 2].map(shift => {
      lines = Paste("2027-03-01 1{shift}:00 10\n2027-03-01 10:0{shift} 10")
      Server.passes.add_many(at.satellite, lines, [KnownPass { id, slot: timing(hour).slot() }])
    })

    replies = simulate(only: [], () => tasks.map_index(3, i => {
      wait(1ms * lags[i])
      if i < 2 { operators[i].post_call(pastes[i]) } else { operators[i].post_call(moving) }
    }))

    expect replies.count(it => it.contains("unseen_change") or it.contains("changed_elsewhere"))
      == 2
    winner = replies.find_where(reply => reply.status() == 200) else panic("one was saved")
    starts = at.ann.send(Server.schedule.list()).map(row => minutes.clock_text(row.slot.start))
    expect starts.join(" ") == ["10:01 11:00", "10:02 12:00", "10:03"][winner]
  })
}

test "of several operators who report at once, one is saved and the rest are told" (
  lags: [Lag; 3],
) {
  set_time_limit(2m)
  play(() => {
    (at, operators) = (station(), three_operators())
    id = at.list_late(-hour)
    reports = [0, 1, 2].map(i => reporting(operators[i], id, i))
    replies = simulate(only: [], () => tasks.map_index(3, i => {
      wait(1ms * lags[i])
      operators[i].post_call(reports[i])
    }))

    row = pass_row(at.ann, id)
    winner = row.outcome?.worked else panic("one was saved")
    expect row.reporter == names[winner] and replies[winner].status() == 200
    expect replies.count(reply => reply.contains("changed_elsewhere")) == 2
  })
}

test "of two shortenings and a report at once, one is saved and the rest are told" (
  lags: [Lag; 3],
) {
  set_time_limit(2m)
  play(() => {
    (at, operators) = (station(), three_operators())
    id = at.list_late(-hour)
    changes = [shortening(at.olga, id, 4), shortening(at.olga, id, 6), reporting(at.olga, id, 8)]
    replies = simulate(only: [], () => tasks.map_index(3, i => {
      wait(1ms * lags[i])
      operators[i].post_call(changes[i])
    }))

    expect replies.count(reply => reply.contains("changed_elsewhere")) == 2
    winner = replies.find_where(reply => reply.status() == 200) else panic("one was saved")
    row = pass_row(at.ann, id)
    expect row.slot.minutes == [4, 6, 10][winner]
    expect (row.shortened?.shortener else "", row.reporter)
      == if winner < 2 { (names[winner], "") } else { ("", names[winner]) }
  })
}

test "of three spare passes that are canceled at once, the last one is kept" (lags: [Lag; 3]) {
  set_time_limit(2m)
  play(() => {
    // Skua fills at hour 60, and any one of these would empty it.
    (at, operators) = (station(), three_operators())
    skua = add_satellite(at.ann, "Skua", round_figures(40, fill: 24))
    for after in [10, 30, 50] { _ = at.list(after * hour, 60, skua) }
    cancellations = at.olga.send(Server.schedule.list()).map(row => {
      Server.passes.cancel(row.id, Seen.of(Cancelable { slot: row.slot, is_critical: false }))
    })

    replies = simulate(only: [], () => tasks.map_index(3, i => {
      wait(1ms * lags[i])
      operators[i].post_call(cancellations[i])
    }))

    expect replies.count(reply => reply.contains("changed_elsewhere")) == 1
    expect at.ann.send(Server.schedule.list()).map(row => row.stake is not none) == [true]
  })
}

test "of several operators who list overlapping closures at once, one succeeds" (lags: [Lag; 3]) {
  set_time_limit(2m)
  play(() => {
    (at, operators) = (station(), three_operators())
    replies = simulate(only: [], () => tasks.map_index(3, i => {
      wait(1ms * lags[i])
      operators[i].post_call(closing(plan_for(i, hour)))
    }))

    expect replies.map(reply => Int(reply.status())).sorted() == [200, 400, 400]
    winner = replies.find_where(reply => reply.status() == 200) else panic("one succeeded")
    expect listed_for(at.ann)
      == ["Mon 1 Mar 09:0{winner} to Mon 1 Mar 10:00, High wind, {names[winner]}"]
  })
}

test "a closure's passes are reported whole or not at all, and never over another's report" (
  lags: [Lag; 3],
) {
  set_time_limit(2m)
  play(() => {
    (at, operators) = (station(), three_operators())
    (first, _) = (at.list_late(-2 * hour), at.list_late(-hour))
    closure = at.olga.send(closing(plan_for(-3 * hour, 0)))
    (all_failed, one_worked) = (failing(at.olga, closure), reporting(at.olga, first, 10))
    replies = simulate(only: [], () => tasks.map_index(3, i => {
      wait(1ms * lags[i])
      if i < 2 { operators[i].post_call(all_failed) } else { operators[i].post_call(one_worked) }
    }))

    expect replies.count(reply => reply.contains("changed_elsewhere")) == 2
    winner = replies.find_where(reply => reply.status() == 200) else panic("one was saved")
    expect at.ann.send(Server.schedule.list()).map(row => row.reporter)
      == [names[winner], if winner < 2 { names[winner] } else { "" }]
  })
}

// ## Any mix of calls, against a plain model

// A place is a time for a pass. Each overlaps the places next to it, and no others.
type Place = Int where 0 <= it <= 3
type Minutes = Int where 0 <= it <= 1

// One pass to come, which begins at place 0, is moved and canceled, and a past one is reported on.
type Action =
  | list(Place)
  | move(seen: Place, to: Place)
  | cancel(seen: Place)
  | report(seen: Minutes?, worked: Minutes)
  | look

type Actions = List<Action> where 1 <= it.size <= 3

data Step { operator: Size, action: Action }
data Shown { places: List<Int>, worked: Int?, reporter: Text }
type Result = saved | overlaps | out_of_date | gone | shown(Shown)

data Model { movable: Int? = 0, others: List<Int> = [], worked: Int? = none, reporter: Text = "" }

fn Model.take_step(edit self, step: Step) -> Result {
  places = @others + if @movable is some(place) { [place] } else { [] }
  match step.action {
    :list(place) => {
      if places.any(other => (other - place).abs() <= 1) { return :overlaps }
      @others.push(place)
    }
    :move(seen, to) => {
      if (@movable else return :gone) != seen { return :out_of_date }
      if @others.any(other => (other - to).abs() <= 1) { return :overlaps }
      @movable = to
    }
    :cancel(seen) => {
      if (@movable else return :gone) != seen { return :out_of_date }
      @movable = none
    }
    :report(seen, worked) => {
      if @worked != seen.map(it => Int(it)) { return :out_of_date }
      (@worked, @reporter) = (some(Int(worked)), names[step.operator])
    }
    :look => return :shown(Shown { places: places.sorted(), worked: @worked, reporter: @reporter })
  }

  :saved
}

data Ids { satellite: Text, coming: Text, past: Text }

fn send(operator: TestClient, ids: Ids, action: Action) -> Result {
  match action {
    :list(place) =>
      result_of(operator.post_call(Server.passes.add(ids.satellite, time_of(place), false)))
    :move(seen, to) => result_of(
      operator.post_call(Server.passes.move(ids.coming, Edit.of(time_of(seen), time_of(to))))
    )
    :cancel(seen) =>
      result_of(operator.post_call(Server.passes.cancel(ids.coming, seen_critical(time_of(seen)))))
    :report(seen, worked) => {
      before = Reportable {
        slot: timing(-hour).slot(),
        outcome: seen.map(it => Outcome { worked: it }),
      }

      result_of(operator.post_call(Server.passes.report(ids.past, Seen.of(before), Outcome {
        worked,
      })))
    }
    :look => {
      rows = operator.send(Server.schedule.list()) catch e { panic("it was refused: {e.message}") }
      places = rows[1..].map(row => (row.slot.start - nine_o_clock() - hour) / 6)
      :shown(Shown {
        places,
        worked: rows[0].outcome.map(it => Int(it.worked)),
        reporter: rows[0].reporter,
      })
    }
  }
}

fn time_of(place: Place) -> slots.Timing { timing(hour + 6 * place) }

fn result_of(reply: Reply) -> Result {
  if reply.status() == 200 { return :saved }
  if reply.contains("That overlaps") { return :overlaps }
  if reply.contains("changed_elsewhere") { return :out_of_date }
  expect reply.contains("That pass has been canceled.")
  :gone
}

test "whatever operators do at once, they get the answers of some order of their calls" (
  plans: [Actions; 3],
) {
  set_time_limit(2m)
  play(() => {
    (at, operators) = (station(), three_operators())
    ids = Ids { satellite: at.satellite, coming: at.list(hour), past: at.list_late(-hour) }
    pace = concurrency_check.Timing { gaps: [0s, 1ms, 5ms] }
    made = simulate(only: [], () => tasks.map_index(3, operator => {
      (plans[operator] + [Action.look]).map(action => {
        concurrency_check.call(
          Step { operator, action },
          pace,
          step => send(operators[operator], ids, step.action),
        )
      })
    }))

    record = concurrency_check.merge(made)
    expect record.all(it => it.result is not none)
    expect concurrency_check.find_violation(
      Model {},
      record,
      (model, it) => it.result == model.take_step(it.request),
    ) is none
  })
}
