// Proves that a representative can't find out anything about another's satellites. Nothing calls
// this code. It runs each export on two stores that differ only in what's hidden from the caller,
// and claims that the answers are identical. Add any new export that a representative can call.
import calls { CallError, Edit, Seen }
import error
import server/backend { Now, Tx, User }
import ../share/downtime { Plan, Times }
import ../share/figures { Figures, Naming, Update }
import ../share/minutes { minute_of }
import ../share/paste { KnownPass, Paste }
import ../share/period { Zoom }
import ../share/shown_pass { Cancelable, Reportable }
import ../share/slots { Outcome, Timing }
import ./access { Caller, Opened }
import ./account
import ./board
import ./closures
import ./costs
import ./detail
import ./entries
import ./failures { Terms }
import ./model { are_apart }
import ./passes
import ./past
import ./records { Entry, NumberedPass }
import ./sample
import ./satellites { Listed, NewSatellite }
import ./schedule
import ./state { State }
import ./tracking { Tracked, track }

// Everything of this person's that's in one store is in the other, just the same.
spec fn has_all_of(one: State, other: State, user_id: Str) -> Bool {
  (every id: Text {
    if one.satellites.row(id)?.owner == user_id {
      identical(one.satellites.row(id), other.satellites.row(id))
    }
  })
    and every id: Text {
      if one.passes.row(id) is some(pass) and one.satellites.row(pass.owner)?.owner == user_id {
        identical(one.passes.row(id), other.passes.row(id))
      }
    }
}

// The two may have any number of other people's satellites, figures, passes and reports, or none.
spec fn look_alike(one: State, other: State, user_id: Str) -> Bool {
  identical(one.names, other.names)
    and identical(one.closures, other.closures)
    and has_all_of(one, other, user_id)
    and has_all_of(other, one, user_id)
}

type Answer<T> = replied(T) | refused(CallError) | failed(error.Error)

fn answer<T>(call: fn() -> T fails CallError | error.Error) -> Answer<T> {
  :replied(call() catch failure {
    return match failure {
      CallError(refusal) => :refused(refusal)
      error.Error(cause) => :failed(cause)
    }
  })
}

// ## Queries
// Each first makes the calls that its query will, to show that they find the same records.

proof fn same_passes(
  one: State,
  other: State,
  user_id: Str,
  id: Text,
  xs: [NumberedPass],
  ys: [NumberedPass],
) {
  require look_alike(one, other, user_id) and one.satellites.row(id)?.owner == user_id
  require one.has_just_passes(id, xs)
    and other.has_just_passes(id, ys)
    and are_apart(xs)
    and are_apart(ys)
  claim identical(xs, ys)

  prove every x in xs {
    any y in ys { identical(x, y) }
  }

  // They have the same passes, and no two of those start together, so there's only one order.
  same_members_sorted(xs, ys, (x, y) => x.pass.slot.start < y.pass.slot.start)
}

proof fn same_tracked(one: State, other: State, user_id: Str, now: Moment, x: Tracked, y: Tracked) {
  require look_alike(one, other, user_id)
    and x.satellite.owner == user_id
    and x.satellite.id == y.satellite.id
  require x.is_tracked_in(one, now) and y.is_tracked_in(other, now)
  claim identical(x, y)

  same_passes(one, other, user_id, x.satellite.id, x.history.all(), y.history.all())
  since = minute_of(now) - tracking.listed_for
  past.same_histories(x.history, y.history, since, x.satellite.saved.entries)
}

pub fn one_pass_tells_nothing(
  one: State,
  other: State,
  user: User,
  now: Now,
  id: Text,
) -> ProofOnly<Bool> fails nothing {
  proved require user.role == 0 and look_alike(one, other, user.id)
  claim result

  caller = access.caller(user)
  (mine, theirs) = (access.open_pass(one, caller, id), access.open_pass(other, caller, id))
  prove identical(mine, theirs)
  if mine is some(found) {
    (x, y) = (track(one, found.satellite, now), track(other, found.satellite, now))
    proof same_tracked(one, other, user.id, now, x, y)
  }

  first = answer(() => schedule.one(user, one, now, id))
  second = answer(() => schedule.one(user, other, now, id))
  proof_only(identical(first, second))
}

pub fn detail_tells_nothing(
  one: State,
  other: State,
  user: User,
  now: Now,
  id: Text,
  zoom: Zoom,
  missed: Text?,
) -> ProofOnly<Bool> fails nothing {
  proved require user.role == 0 and look_alike(one, other, user.id)
  claim result

  caller = access.caller(user)
  (mine, theirs) = (access.open(one, caller, id), access.open(other, caller, id))
  prove identical(mine, theirs)
  if mine is some(found) {
    (x, y) = (track(one, found, now), track(other, found, now))
    proof same_tracked(one, other, user.id, now, x, y)
  }

  first = answer(() => detail.of(user, one, now, id, zoom, missed))
  second = answer(() => detail.of(user, other, now, id, zoom, missed))
  proof_only(identical(first, second))
}

fn track_both(one: State, other: State, caller: Caller, now: Moment) -> List<Opened> {
  proved require not caller.is_staff() and look_alike(one, other, caller.id)
  claim identical(result, access.fleet(one, caller))
    and identical(result, access.fleet(other, caller))
  claim every it in result { identical(track(one, it, now), track(other, it, now)) }

  (xs, ys) = (access.fleet(one, caller), access.fleet(other, caller))
  proof same_members_sorted(xs, ys, (x, y) => x.id < y.id)
  for it in xs {
    (x, y) = (track(one, it, now), track(other, it, now))
    proof same_tracked(one, other, caller.id, now, x, y)
  }

  xs
}

pub fn board_tells_nothing(one: State, other: State, user: User, now: Now) -> ProofOnly<Bool>
    fails nothing {
  proved require user.role == 0 and look_alike(one, other, user.id)
  claim result

  fleet = track_both(one, other, access.caller(user), now)
  (xs, ys) = (board.standings_of(one, fleet, now), board.standings_of(other, fleet, now))
  prove every i in 0..fleet.size { identical(xs[i], ys[i]) }
  prove identical(xs, ys)

  first = answer(() => board.ranking(user, one, now))
  second = answer(() => board.ranking(user, other, now))
  proof_only(identical(first, second))
}

pub fn schedule_tells_nothing(one: State, other: State, user: User, now: Now) -> ProofOnly<Bool>
    fails nothing {
  proved require user.role == 0 and look_alike(one, other, user.id)
  claim result

  fleet = track_both(one, other, access.caller(user), now)
  for it in fleet {
    (xs, ys) = (schedule.rows_on(one, it, now), schedule.rows_on(other, it, now))
    prove identical(xs, ys)
  }

  prove identical(schedule.rows_of(fleet, one, now), schedule.rows_of(fleet, other, now))
  first = answer(() => schedule.list(user, one, now))
  second = answer(() => schedule.list(user, other, now))
  proof_only(identical(first, second))
}

pub fn closures_tell_nothing(one: State, other: State, user: User, now: Now) -> ProofOnly<Bool>
    fails nothing {
  proved require user.role == 0 and look_alike(one, other, user.id)
  claim result

  fleet = track_both(one, other, access.caller(user), now)
  ids = closures.open_ids(one.closures, minute_of(now))
  (xs, ys) = (
    costs.tolls_by_satellite(one, fleet, ids, now),
    costs.tolls_by_satellite(other, fleet, ids, now),
  )
  prove every i in 0..fleet.size { identical(xs[i], ys[i]) }
  prove identical(xs, ys)

  first = answer(() => closures.list(user, one, now))
  second = answer(() => closures.list(user, other, now))
  proof_only(identical(first, second))
}

pub fn staff_queries_tell_nothing(
  one: State,
  other: State,
  user: User,
  now: Now,
  tried_id: Text?,
  times: Times,
  id: Text,
) -> ProofOnly<Bool> fails nothing {
  proved require user.role == 0 and look_alike(one, other, user.id)
  claim result

  first = (
    answer(() => closures.try_out(user, one, now, tried_id, times)),
    answer(() => failures.offer(user, one, now, id)),
    answer(() => schedule.list_upcoming(user, one, now)),
  )
  second = (
    answer(() => closures.try_out(user, other, now, tried_id, times)),
    answer(() => failures.offer(user, other, now, id)),
    answer(() => schedule.list_upcoming(user, other, now)),
  )
  proof_only(identical(first, second))
}

pub fn names_tell_nothing(one: State, other: State, user: User) -> ProofOnly<Bool> fails nothing {
  proved require user.role == 0 and look_alike(one, other, user.id)
  claim result

  caller = access.caller(user)
  (xs, ys) = (access.fleet(one, caller), access.fleet(other, caller))
  proof same_members_sorted(xs, ys, (x, y) => x.id < y.id)

  first = (answer(() => satellites.list(user, one)), answer(() => account.me(user, one)))
  second = (answer(() => satellites.list(user, other)), answer(() => account.me(user, other)))
  proof_only(identical(first, second))
}

// ## Mutations

// A representative's change, about to be made to either store. No pass is left without its
// satellite, as State.invariants sees to.
pub type Twins { one: State, other: State, tx: Tx }
  claim @tx.role == 0 and look_alike(@one, @other, @tx.user_id)
  claim has_no_strays(@one) and has_no_strays(@other)

spec fn has_no_strays(db: State) -> Bool {
  every id: Text {
    if db.passes.row(id) is some(pass) { db.satellites.row(pass.owner) is not none }
  }
}

// The answers are the same, and the stores still look alike, so no later call tells them apart.
fn Twins.end_alike<T>(
  self,
  mutation: fn(edit State, edit Tx) -> T fails CallError | error.Error,
) -> ProofOnly<Bool> {
  var one = copy @one, other = copy @other, tx = copy @tx, twin = copy @tx

  // allow(lost-edit): these are dry runs.
  first = answer_to(edit one, edit tx, mutation)

  // allow(lost-edit): likewise.
  second = answer_to(edit other, edit twin, mutation)
  proof_only(identical(first, second) and look_alike(one, other, @tx.user_id))
}

fn answer_to<T>(
  edit db: State,
  edit tx: Tx,
  mutation: fn(edit State, edit Tx) -> T fails CallError | error.Error,
) -> Answer<T> {
  :replied(mutation(edit db, edit tx) catch failure {
    return match failure {
      CallError(refusal) => :refused(refusal)
      error.Error(cause) => :failed(cause)
    }
  })
}

pub fn Twins.adding_a_satellite(self, satellite: NewSatellite) -> ProofOnly<Bool> fails nothing {
  claim result

  // The limit counts the same satellites in both.
  xs = @one.satellites.all_with_key(it => it.owner, @tx.user_id).keys()
  ys = @other.satellites.all_with_key(it => it.owner, @tx.user_id).keys()
  proof same_members_sorted(xs, ys, (x, y) => x < y)

  @end_alike((db, tx) => satellites.add(edit db, edit tx, satellite))
}

pub fn Twins.renaming(self, id: Text, change: Edit<Naming>) -> ProofOnly<Bool> fails nothing {
  claim result

  @end_alike((db, tx) => satellites.rename(edit db, edit tx, id, change))
}

pub fn Twins.handing_over(self, seen: Seen<Listed>, to: Text) -> ProofOnly<Bool> fails nothing {
  claim result

  @end_alike((db, tx) => satellites.hand_over(edit db, edit tx, seen, to))
}

pub fn Twins.removing_a_satellite(self, seen: Seen<Listed>) -> ProofOnly<Bool> fails nothing {
  claim result

  @end_alike((db, tx) => satellites.remove(edit db, edit tx, seen))
}

pub fn Twins.adding_figures(self, id: Text, change: Edit<Update>) -> ProofOnly<Bool> fails nothing {
  claim result

  @end_alike((db, tx) => entries.add(edit db, edit tx, id, change))
}

pub fn Twins.correcting_figures(
  self,
  id: Text,
  entry: Text,
  change: Edit<Figures>,
) -> ProofOnly<Bool> fails nothing {
  claim result

  @end_alike((db, tx) => entries.correct(edit db, edit tx, id, entry, change))
}

pub fn Twins.removing_figures(self, id: Text, seen: Seen<Entry>) -> ProofOnly<Bool> fails nothing {
  claim result

  @end_alike((db, tx) => entries.remove(edit db, edit tx, id, seen))
}

pub fn Twins.listing(self, id: Text, timing: Timing, is_past: Bool) -> ProofOnly<Bool>
    fails nothing {
  claim result

  @end_alike((db, tx) => passes.add(edit db, edit tx, id, timing, is_past))
}

pub fn Twins.pasting(self, id: Text, lines: Paste, seen: List<KnownPass>) -> ProofOnly<Bool>
    fails nothing {
  claim result

  @end_alike((db, tx) => passes.add_many(edit db, edit tx, id, lines, seen))
}

pub fn Twins.moving(self, id: Text, change: Edit<Timing>) -> ProofOnly<Bool> fails nothing {
  claim result

  @end_alike((db, tx) => passes.move(edit db, edit tx, id, change))
}

pub fn Twins.canceling(self, id: Text, seen: Seen<Cancelable>) -> ProofOnly<Bool> fails nothing {
  claim result

  @end_alike((db, tx) => passes.cancel(edit db, edit tx, id, seen))
}

pub fn Twins.reporting(self, id: Text, seen: Seen<Reportable>, outcome: Outcome) -> ProofOnly<Bool>
    fails nothing {
  claim result

  @end_alike((db, tx) => passes.report(edit db, edit tx, id, seen, outcome))
}

pub fn Twins.shortening(self, id: Text, seen: Seen<Reportable>, minutes: Int) -> ProofOnly<Bool>
    fails nothing {
  claim result

  @end_alike((db, tx) => passes.shorten(edit db, edit tx, id, seen, minutes))
}

pub fn Twins.closing(self, knows_of_cost: Bool, plan: Plan) -> ProofOnly<Bool> fails nothing {
  claim result

  @end_alike((db, tx) => closures.add(edit db, edit tx, knows_of_cost, plan))
}

pub fn Twins.changing_a_closure(
  self,
  id: Text,
  knows_of_cost: Bool,
  change: Edit<Plan>,
) -> ProofOnly<Bool> fails nothing {
  claim result

  @end_alike((db, tx) => closures.update(edit db, edit tx, id, knows_of_cost, change))
}

pub fn Twins.removing_a_closure(self, id: Text, seen: Seen<Plan>) -> ProofOnly<Bool> fails nothing {
  claim result

  @end_alike((db, tx) => closures.remove(edit db, edit tx, id, seen))
}

pub fn Twins.reporting_failures(self, id: Text, seen: Seen<Terms>) -> ProofOnly<Bool>
    fails nothing {
  claim result

  @end_alike((db, tx) => failures.report(edit db, edit tx, id, seen))
}

pub fn Twins.loading_the_sample(self) -> ProofOnly<Bool> fails nothing {
  claim result

  @end_alike((db, tx) => sample.load(edit db, edit tx))
}
