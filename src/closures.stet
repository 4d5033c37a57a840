// Closures of the whole station, as everyone sees them and as staff list them.
import calls { Edit, Seen }
import fields
import server/backend { Now, Tx, User }
import ../share/downtime { Downtime, Plan, Reason, Times, longest_closure }
import ../share/minutes { Minute, day, minute_of }
import ../share/wording { amount_text }
import ./access
import ./account
import ./costs { Cost, saved_cost, saved_costs }
import ./proofs/hiding { hides_nothing, less_link_hides_nothing }
import ./records { Closure, max_closures }
import ./state { Closures, State }

// How long a closure is listed after it ends.
const listed_after_end = 30 * day

// A start that's further from now than this is most likely a slip in the month or the year.
const furthest_start_days = 30

// `saver` is the name of whoever last saved it. `cost` covers the satellites that the caller may
// see, and is none once the closure has ended.
pub data ClosureRow {
  key id: Text,
  downtime: Downtime,
  reason: Reason,
  saver: Text,
  has_begun: Bool,
  cost: Cost?,
}

pub ClosureRow is fields.Fields

// In the order of their times.
export query list(user: User, db: State, now: Now) -> List<ClosureRow> {
  claim succeeds and every row in result {
    db.closures.row(row.id)?.downtime == row.downtime and match row.cost {
      some(cost) => cost.is_true_in(db, access.caller(user), row.id, now)
      none => row.downtime.end <= minute_of(now)
    }
  }

  open = open_ids(db.closures, minute_of(now))
  costs = saved_costs(db, access.caller(user), open, now)
  db.closures.all()
    .to_list()
    .filter(((_, it)) => not it.downtime.has_ended(minute_of(now) - listed_after_end))
    .map(((id, it)) => ClosureRow {
      id,
      downtime: it.downtime,
      reason: it.reason,
      saver: account.name_of(db.names, it.saver_id),
      has_begun: it.downtime.start <= minute_of(now),
      cost: open.find(id).map(at => costs[at]),
    })
    .sorted_by(row => row.downtime.start)
}

// Those that have yet to end.
pub fn open_ids(closures: Closures, now: Minute) -> List<Text> {
  closures.all().to_list().filter(((_, it)) => not it.downtime.has_ended(now)).map(((id, _)) => id)
}

pub type Trial = costs(cost: Cost, has_begun: Bool) | refused(reason: Text)

// Gives what the closure `id` would cost with these times, or why it can't have them. A new closure
// has no id.
export query try_out(user: User, db: State, now: Now, id: Text?, times: Times) -> Trial {
  // It's the cost that would be listed if the closure were saved with those times.
  claim if succeeds and result is :costs(cost, _) {
    any saved: State {
      has_only_closed(db, saved, id else "", times)
        and cost.is_true_in(saved, access.caller(user), id else "", now)
    }
  }

  caller = access.caller(user)
  caller.check_runs_station()
  downtime = checked(db.closures, id, times, minute_of(now)) catch e { return :refused(e.message) }

  var tried = copy db

  // allow(lost-edit): this is a dry run, under an id that no other closure has.
  tried.closures.put(id else "", Closure { downtime, reason: "A trial", saver_id: user.id })
  :costs(saved_cost(tried, caller, id else "", now), downtime.start <= minute_of(now))
}

// The closure `id` has these times, and all else is as it was `before`.
spec fn has_only_closed(before: State, after: State, id: Str, times: Times) -> Bool {
  identical(after, State { ..before, closures: after.closures })
    and after.closures.differs_only_at(before.closures, id)
    and after.closures.row(id) is some(it)
    and (it.downtime.start, it.downtime.end) == (times.start.minute, times.end.minute)
}

spec fn is_free(db: State, tx: Tx, id: Str) -> Bool {
  any cost: Cost {
    cost.is_true_in(db, access.writer(tx), id, tx.now) and cost.total == 0
  }
}

// `knows_of_cost` says that they've seen that it costs something. The amount is left out, since
// that can change by the minute.
export mutation add(edit db: State, edit tx: Tx, knows_of_cost: Bool, plan: Plan) -> Text {
  spec is_allowed = access.writer(old tx).is_staff()
    and may_have((old db).closures, none, plan.times, minute_of(old tx.now))
  claim if knows_of_cost { succeeds == is_allowed } else { is_allowed or fails }
  claim if succeeds {
    has_only_closed(old db, db, result, plan.times)
      and (knows_of_cost or is_free(db, old tx, result))
  }

  claim if succeeds { hides_nothing(old db, db) }

  access.writer(tx).check_runs_station()
  downtime = checked(db.closures, none, plan.times, minute_of(tx.now))
  id = tx.new_id()
  db.closures.insert(id, Closure { downtime, reason: plan.reason, saver_id: tx.user_id })
  if not knows_of_cost { check_is_free(db, tx, id) }
  proof less_link_hides_nothing(old db, db)
  id
}

export mutation update(
  edit db: State,
  edit tx: Tx,
  id: Text,
  knows_of_cost: Bool,
  change: Edit<Plan>,
) -> Plan {
  claim if succeeds {
    may_have((old db).closures, id, result.times, minute_of(old tx.now))
  }

  claim if succeeds {
    has_only_closed(old db, db, id, result.times) and (knows_of_cost or is_free(db, old tx, id))
  }

  plan = change.over(access.closure_to_change(db, access.writer(tx), id).plan())
  downtime = checked(db.closures, id, plan.times, minute_of(tx.now))
  db.closures.put(id, Closure { downtime, reason: plan.reason, saver_id: tx.user_id })
  if not knows_of_cost { check_is_free(db, tx, id) }
  plan
}

export mutation remove(edit db: State, edit tx: Tx, id: Text, seen: Seen<Plan>) {
  // Staff can always remove a closure, unless it has changed since they saw it.
  claim succeeds
    == (access.writer(old tx).is_staff() and (old db).closures.row(id)?.plan() == seen.value)

  // Whichever closure it is, no backlog or loss was lower with it than it is without.
  claim if succeeds { db.closures.row(id) is none and hides_nothing(db, old db) }

  seen.check_unchanged(access.closure_to_change(db, access.writer(tx), id).plan())
  db.closures.remove(id)
  proof less_link_hides_nothing(db, old db)
}

fn check_is_free(db: State, tx: Tx, id: Str) {
  claim if succeeds { is_free(db, tx, id) }

  total = saved_cost(db, access.writer(tx), id, tx.now).total
  if total > 0 {
    warning =
      "It now costs {amount_text(total)}, so it wasn't saved. Press again to save it anyway."
    fail calls.invalid(warning).with_code("now_costs")
  }
}

spec fn may_have(closures: Closures, id: Text?, times: Times, now: Int) -> Bool {
  (start, end, month) = (times.start.minute, times.end.minute, 30 * 24 * 60)
  others = closures.entries().filter(((other_id, _)) => id != other_id)
  1 <= end - start <= month
    and (now - month <= start <= now + month
      or (id is some(known) and closures.row(known)?.downtime.start == start))
    and (every other in others {
      other.1.downtime.end <= start or end <= other.1.downtime.start
    })
    and (end <= now or others.count(((_, it)) => now < it.downtime.end) < 50)
}

// Refuses times that the closure `id` can't have, saying why. A new closure has no id.
fn checked(closures: Closures, id: Text?, times: Times, now: Minute) -> Downtime {
  claim succeeds == may_have(closures, id, times, now)
  claim if succeeds { result.times() == times }

  (start, end) = (times.start.minute, times.end.minute)
  if end <= start { fail calls.invalid("A closure has to end after it starts.") }
  if end - start > longest_closure { fail calls.invalid("A closure can last 30 days at most.") }

  is_new_start = not (id is some(known) and closures.get(known)?.downtime.start == start)
  if is_new_start and (start - now).abs() > furthest_start_days * day {
    fail calls.invalid("That starts more than {furthest_start_days} days from now. Check its date.")
  }

  downtime = Downtime { start, end }
  others = closures.all().to_list().filter(((other_id, _)) => id != other_id)
  if others.first_where(((_, it)) => it.downtime.overlaps(downtime)) is some((_, other)) {
    fail calls.invalid("That overlaps the closure of {other.downtime.words()}.")
  }

  if now < end and others.count(((_, it)) => not it.downtime.has_ended(now)) >= max_closures {
    fail calls.invalid("At most {max_closures} closures may have yet to end.")
  }

  downtime
}
