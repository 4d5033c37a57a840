// Closures of the whole station, as everyone sees them and as staff list them.
import calls { Edit, Seen }
import fields
import server/backend { Now, Tx, User }
import ../share/downtime { Downtime, Plan, Reason, Times, longest_closure }
import ../share/minutes { Minute, day, minute_of }
import ../share/wording { amount_text }
import ./access
import ./account
import ./costs { Cost, cost_of }
import ./records { Closure, max_closures }
import ./state { Closures, State }
import ./tracking { track_fleet }

// `saver` is the name of whoever last saved it. `cost` covers the satellites that the caller may
// see, and is none once the closure has ended.
pub data ClosureRow {
  key id: Text,
  downtime: Downtime,
  reason: Reason,
  saver: Text,
  has_begun: Bool,
  cost: Cost?,
}

pub ClosureRow is fields.Fields

// In the order of their times. Each is listed until 30 days after it ends.
export query list(user: User, db: State, now: Now) -> List<ClosureRow> {
  fleet = track_fleet(db, access.caller(user), now)
  db.closures.all()
    .to_list()
    .filter(((_, it)) => not it.downtime.has_ended(minute_of(now) - 30 * day))
    .map(((id, it)) => ClosureRow {
      id,
      downtime: it.downtime,
      reason: it.reason,
      saver: account.name_of(db.names, it.saver_id),
      has_begun: it.downtime.start <= minute_of(now),
      cost: if it.downtime.has_ended(minute_of(now)) {
        none
      } else {
        cost_of(fleet, db.closures, id)
      },
    })
    .sorted_by(row => row.downtime.start)
}

pub type Trial = costs(Cost) | refused(reason: Text)

// Gives what the closure `id` would cost with these times, or why it can't have them. A new closure
// has no id.
export query try_out(user: User, db: State, now: Now, id: Text?, times: Times) -> Trial {
  caller = access.caller(user)
  caller.check_runs_station()
  downtime = checked(db.closures, id, times, minute_of(now)) catch e { return :refused(e.message) }

  var tried = copy db

  // allow(lost-edit): this is a dry run, under an id that no other closure has.
  tried.closures.put(id else "", Closure { downtime, reason: "A trial", saver_id: user.id })
  :costs(cost_of(track_fleet(tried, caller, now), tried.closures, id else ""))
}

// `knows_of_cost` says that they've seen that it costs something. The amount is left out, since
// that can change by the minute.
export mutation add(edit db: State, edit tx: Tx, knows_of_cost: Bool, plan: Plan) -> Text {
  access.writer(tx).check_runs_station()
  downtime = checked(db.closures, none, plan.times, minute_of(tx.now))
  id = tx.new_id()
  db.closures.insert(id, Closure { downtime, reason: plan.reason, saver_id: tx.user_id })
  if not knows_of_cost { check_is_free(db, tx, id) }
  id
}

export mutation update(
  edit db: State,
  edit tx: Tx,
  id: Text,
  knows_of_cost: Bool,
  change: Edit<Plan>,
) -> Plan {
  plan = change.over(access.closure_to_change(db, access.writer(tx), id).plan())
  downtime = checked(db.closures, id, plan.times, minute_of(tx.now))
  db.closures.put(id, Closure { downtime, reason: plan.reason, saver_id: tx.user_id })
  if not knows_of_cost { check_is_free(db, tx, id) }
  plan
}

export mutation remove(edit db: State, edit tx: Tx, id: Text, seen: Seen<Plan>) {
  seen.check_unchanged(access.closure_to_change(db, access.writer(tx), id).plan())
  db.closures.remove(id)
}

fn check_is_free(db: State, tx: Tx, id: Str) {
  total = cost_of(track_fleet(db, access.writer(tx), tx.now), db.closures, id).total
  if total > 0 {
    warning =
      "It now costs {amount_text(total)}, so it wasn't saved. Press again to save it anyway."
    fail calls.invalid(warning).with_code("now_costs")
  }
}

// Refuses times that the closure `id` can't have, saying why. A new closure has no id.
fn checked(closures: Closures, id: Text?, times: Times, now: Minute) -> Downtime {
  (start, end) = (times.start.minute, times.end.minute)
  if end <= start { fail calls.invalid("A closure has to end after it starts.") }
  if end - start > longest_closure { fail calls.invalid("A closure can last 30 days at most.") }

  is_new_start = not (id is some(known) and closures.get(known)?.downtime.start == start)
  if is_new_start and (start - now).abs() > 30 * day {
    fail calls.invalid("That starts more than 30 days from now. Check its date.")
  }

  downtime = Downtime { start, end }
  others = closures.all().to_list().filter(((other_id, _)) => id != other_id)
  if others.first_where(((_, it)) => it.downtime.overlaps(downtime)) is some((_, other)) {
    fail calls.invalid("That overlaps the closure of {other.downtime.words()}.")
  }

  if now < end and others.count(((_, it)) => not it.downtime.has_ended(now)) >= max_closures {
    fail calls.invalid("At most {max_closures} closures may have yet to end.")
  }

  downtime
}
