// What the server saves, and the rules that it follows. Rows are held in memory, and each change is
// synced to a log on disk before the reply is sent.
import server/members
import server/private_rows { Private }
import server/saved_state
import server/store
import ../share/downtime { Downtime }
import ../share/minutes { minute_of }
import ../share/paste { max_pasted_lines }
import ../share/roles { Role }
import ../share/slots { Slot }
import ./model { is_closed }
import ./records {
  Closure, Downtimes, NumberedPass, Pass, Satellite, Shortening, are_in_turn, max_satellites_each,
  max_updates_a_day,
}

// A form shows the message that follows each `where`.
pub type UserName = Text
  where not it.is_blank() and it.char_count() <= 100, "Enter a name of up to 100 characters."

// The two tables that everyone's screens may draw on.
pub type Names = store.Table<Text, UserName>
pub type Closures = store.Table<Text, Closure>

pub data SatelliteIndexes { owner: store.Index<Text> }

pub SatelliteIndexes is store.Indexes<Text, Private<Satellite>> {
  fn add_keys(edit self, _id: Text, stored: Private<Satellite>) { @owner.add(stored.owner) }
}

// `start` keeps each satellite's passes together, in the order of their times.
pub data PassIndexes { satellite: store.Index<Text>, start: store.Index<(Text, Int)> }

pub PassIndexes is store.Indexes<Text, Private<Pass>> {
  fn add_keys(edit self, _id: Text, stored: Private<Pass>) {
    start = stored.read_for_index(@start).slot.start
    @satellite.add(stored.owner)
    @start.add((stored.owner, start))
  }
}

pub type State {
  // By user id. Show these to others, and not email addresses.
  pub names: store.Table<Text, UserName> = store.Table(),

  // By id. A satellite's owner is its representative.
  pub satellites: store.Table<Text, Private<Satellite>, store.InMemory, SatelliteIndexes> =
    store.Table(),

  // By id. A pass's owner is its satellite's id, so it's shown to whoever may see that.
  pub passes: store.Table<Text, Private<Pass>, store.InMemory, PassIndexes> = store.Table(),

  // By id. A closure holds nothing about any satellite.
  pub closures: store.Table<Text, Closure> = store.Table(),

  // The id of whoever last invited someone, by the invitee's, until they accept. An invitation from
  // before this table has no row.
  pub inviters: store.Table<Text, Text> = store.Table(),
}

pub State is store.Tables

pub const database = saved_state.Database<State>.new()

// Users sign in with an email address that they've shown is theirs. Their session is in a cookie.
pub const store_options: saved_state.Options = saved_state.Options {
  members: members.Options {
    token_transport: :cookie,
    names: :confirmed_emails,
    // So that a manager who leaves can be removed by another.
    top_role: Role.manager.rank(),
  },
}

pub State is saved_state.Stored {
  keeps_members = true
  keeps_jobs = true
  staff_role = Role.operator.rank()  // The lowest rank for an export that takes `Staff`.

  // This runs after every change. If a rule is broken, nothing is saved. `was` is none for a row
  // that's added, and `became` for one that's removed.
  fn rules(before: State, after: State, edit tx: saved_state.Tx) {
    State { names, satellites, passes, closures, inviters } = after

    only_own_name = names.all_changes(before.names, (member_id, _, _) => member_id == tx.user_id)
    tx.guard_rule(
      "only staff can set someone else's name",
      only_own_name or tx.role >= Role.operator.rank(),
    )

    invites_as_self = inviters.all_new_values(before.inviters, id => id, id => id == tx.user_id)
    tx.guard_rule("an invitation carries the name of whoever sent it", invites_as_self)
    tx.guard_rule(
      "no invitation outlasts its sender's right to send it",
      inviters.all().to_list().all(((id, sender_id)) => is_still_backed(tx.members, id, sender_id)),
    )

    owners_stay = satellites.all_changes(before.satellites, (_, was, became) => {
      earlier = was else return became is none or became?.owner == tx.user_id
      tx.role >= Role.manager.rank() or (became?.owner else tx.user_id) == earlier.owner
    })

    kept_owners = tx.keeps_rule(
      "everyone adds and removes only their own satellites, but a manager removes or hands over any",
      owners_stay,
    )
    proved require kept_owners

    edits_own = satellites.all_changes(before.satellites, (_, was, became) => {
      (some(earlier), some(later)) = (was, became) else return true
      earlier.owner == tx.user_id or inside(earlier) == inside(later)
    })

    kept_edits_own =
      tx.keeps_rule("only its representative changes a satellite's name or figures", edits_own)
    proved require kept_edits_own

    // A manager may hand over more than this, so it's only tested when one is added.
    adds_few = satellites.all_changes(before.satellites, (_, was, became) => {
      (none, some(added)) = (was, became) else return true
      satellites.count_by(it => it.owner, added.owner) <= max_satellites_each
    })

    kept_adds_few = tx.keeps_rule("nobody adds more satellites than the limit", adds_few)
    proved require kept_adds_few

    updates_seldom = satellites.all_changes(before.satellites, (_, was, became) => {
      (some(earlier), some(later)) = (was, became) else return true
      inside(later).entries.size <= inside(earlier).entries.size
        or inside(later).recent_updates() <= max_updates_a_day
    })

    kept_updates_seldom =
      tx.keeps_rule("no satellite gets more updates in a day than the limit", updates_seldom)
    proved require kept_updates_seldom

    staff_only = passes.all_changes(before.passes, (_, was, became) => {
      tx.role >= Role.operator.rank() or after.went_with_satellite(was, became)
    })

    kept_staff_only = tx.keeps_rule("only staff list or change a pass", staff_only)
    proved require kept_staff_only

    lists_few = passes.size() <= before.passes.size() + max_pasted_lines
    kept_lists_few = tx.keeps_rule("no change lists more passes than a paste may have", lists_few)
    proved require kept_lists_few

    past_stays = passes.all_changes(before.passes, (_, was, became) => {
      earlier = was else return true
      if not had_begun(inside(earlier), tx.now) { return true }
      later = became else return after.went_with_satellite(was, became)
      later.owner == earlier.owner
        and inside(later).slot.start == inside(earlier).slot.start
        and inside(later).slot.minutes <= inside(earlier).slot.minutes
    })

    kept_past_stays =
      tx.keeps_rule("a pass that has begun is never moved, lengthened or canceled", past_stays)
    proved require kept_past_stays

    are_on_record = passes.all_changes(before.passes, (_, was, became) => {
      later = inside(became else return true)
      earlier = inside(was else return later.shortening is none)
      if not had_begun(earlier, tx.now) or later.slot.minutes == earlier.slot.minutes {
        return later.shortening == earlier.shortening
      }

      first_minutes = earlier.shortening?.first_minutes else earlier.slot.minutes
      later.shortening == Shortening { first_minutes, shortener_id: tx.user_id }
    })

    kept_on_record = tx.keeps_rule(
      "a shortened pass, and no other, records its first length and who last shortened it",
      are_on_record,
    )
    proved require kept_on_record

    reports_stay = passes.all_changes(before.passes, (_, was, became) => {
      earlier = inside(was else return true)
      later = inside(became else return true)
      if later.slot != earlier.slot { return later.report == earlier.report }
      earlier.report is none or later.report is not none
    })

    kept_reports =
      tx.keeps_rule("a report is never withdrawn, or changed with its pass's time", reports_stay)
    proved require kept_reports

    are_honest = passes.all_changes(before.passes, (_, was, became) => {
      pass = inside(became else return true)
      report = pass.report else return true
      if was is some(earlier) and inside(earlier).report == report { return true }
      pass.slot.end() <= minute_of(tx.now) and report.reporter_id == tx.user_id
    })

    kept_honest = tx.keeps_rule("a report follows its pass, and names who made it", are_honest)
    proved require kept_honest

    staff_close = closures.all_changes(before.closures, (_, _, became) => {
      tx.role >= Role.operator.rank() and (became?.saver_id else tx.user_id) == tx.user_id
    })

    kept_staff_close =
      tx.keeps_rule("only staff list, change or remove a closure, in their own name", staff_close)
    proved require kept_staff_close

    leaves_passes = closures.all_changes(before.closures, (_, _, _) => false)
      or passes.all_changes(before.passes, (_, _, _) => false)

    kept_leaves_passes =
      tx.keeps_rule("a change to a closure changes no pass or report", leaves_passes)
    proved require kept_leaves_passes
  }

  // These are also tested on all the rows that a new release starts with.
  fn invariants(before: State, after: State, edit checks: saved_state.Checks) {
    State { satellites, passes, closures, .. } = after

    has_satellite = passes.all_new_values(before.passes, it => it.owner, id => satellites.has(id))
    kept_has_satellite = checks.keeps_rule("every pass belongs to a satellite", has_satellite)
    proved require kept_has_satellite

    leaves_no_passes = satellites.all_changes(before.satellites, (id, _, became) => {
      became is not none or passes.count_by(it => it.satellite, id) == 0
    })

    kept_no_passes = checks.keeps_rule("a satellite's passes go with it", leaves_no_passes)
    proved require kept_no_passes

    are_apart = passes.all_changes(before.passes, (id, was, became) => {
      stored = became else return true
      slot = inside(stored).slot

      // A pass that stays put can't make an overlap, and one change may report on thousands.
      if was is some(earlier) and earlier.owner == stored.owner and inside(earlier).slot == slot {
        return true
      }

      after.passes_near(stored.owner, slot)
        .all(((other_id, other)) => { other_id == id or not inside(other).slot.overlaps(slot) })
    })

    checks.guard_rule("a satellite is never in two passes at once", are_apart)

    take_turns = closures.all_changes(before.closures, (_, _, became) => became is none)
      or are_in_turn(closures.all().values().map(it => it.downtime).sorted_by(it => it.start))
    checks.guard_rule("closures never overlap", take_turns)
  }
}

// A manager may raise an invitee's role, so that's only compared when the sender gets a new one.
fn is_still_backed(accounts: members.Members, id: Str, sender_id: Str) -> Bool {
  (some(invitee), some(sender)) = (accounts.get(id), accounts.get(sender_id)) else return false
  if sender.disabled or sender.role < Role.operator.rank() { return false }
  sender.role >= Role.manager.rank()
    or invitee.role == Role.representative.rank()
    or not accounts.new_roles().any(it => it.id == sender_id)
}

// A report or a shortening shows that it had, even if the clock has since been set back. The rules
// don't use Pass.has_begun, since they have to catch a slip in it.
fn had_begun(pass: Pass, now: Moment) -> Bool {
  pass.slot.start <= minute_of(now) or pass.report is not none or pass.shortening is not none
}

fn State.went_with_satellite(self, was: Private<Pass>?, became: Private<Pass>?) -> Bool {
  became is none and was is some(earlier) and not @satellites.has(earlier.owner)
}

// This is what the store's rules need to know of a loop that adds passes.
pub spec fn State.has_only_added_passes_since(
  self,
  before: State,
  now: Int,
  reporter_id: Str,
) -> Bool {
  every id: Text {
    identical(before.passes.row(id), @passes.row(id))
      or (before.passes.row(id) is none
        and @pass_row(id) is some(pass)
        and pass.shortening is none
        and if pass.report is some(report) {
          pass.slot.end() <= now and report.reporter_id == reporter_id
        })
  }
}

// These two give what's saved, for claims.
pub spec fn State.satellite_row(self, id: Str) -> Satellite? {
  if @satellites.row(id) is some(row) { some(inside(row)) } else { none }
}

pub spec fn State.pass_row(self, id: Str) -> Pass? {
  if @passes.row(id) is some(row) { some(inside(row)) } else { none }
}

// Whether these are all of a satellite's saved passes, and no others.
pub spec fn State.has_just_passes(self, satellite_id: Str, found: [NumberedPass]) -> Bool {
  (every it in found {
    @passes.row(it.id) is some(row)
      and row.owner == satellite_id
      and identical(inside(row), it.pass)
  })
    and every id: Text {
      if @passes.row(id)?.owner == satellite_id {
        any it in found { it.id == id }
      }
    }
}

// Whether these cover just the minutes that the saved closures do, leaving out the one with the id
// `except`.
pub spec fn are_downtimes(found: [Downtime], closures: Closures, except: Str?) -> Bool {
  every minute: Int {
    is_closed(found, minute) == any id: Text {
      except != id
        and closures.row(id) is some(it)
        and it.downtime.start <= minute < it.downtime.end
    }
  }
}

// State.invariants keeps them apart.
pub fn downtimes(closures: Closures, except: Str? = none) -> Downtimes {
  claim are_downtimes(result, closures, except)

  rows = closures.all().to_list().filter(((id, _)) => except != id)
  found = rows.map(((_, it)) => it.downtime).sorted_by(it => it.start)
  prove every row in rows {
    except != row.0 and identical(closures.row(row.0), some(row.1))
  }

  prove every id: Text {
    if except != id and closures.row(id) is some(it) { found.has(it.downtime) }
  }

  Downtimes(found)
}

// The rules have to read everyone's rows. A claim in main.stet keeps other code from calling this.
fn inside<T>(stored: Private<T>) -> read T {
  stored.read(private_rows.read_as(stored.owner)) else panic("a row's owner can read it")
}

pub fn State.remove_passes_of(edit self, satellite_id: Str) {
  claim identical(self, State { ..old self, passes: @passes })
  claim every id: Text {
    was = (old @passes).row(id)
    if was?.owner == satellite_id {
      @passes.row(id) is none
    } else {
      identical(@passes.row(id), was)
    }
  }

  ids = @passes.all_with_key(it => it.satellite, satellite_id).keys()
  for done, id in ids {
    invariant every other: Text {
      if ids[..done].has(other) {
        @passes.row(other) is none
      } else {
        identical(@passes.row(other), (old @passes).row(other))
      }
    }

    @passes.remove(id)
  }
}

// A satellite's last pass to start before `slot`, and those that start in it. If any two of its
// passes overlap, then two that are next to each other do, so there's no need to look further.
pub fn State.passes_near(self, satellite_id: Str, slot: Slot) -> List<(Text, Private<Pass>)> {
  earlier = @passes.all_by(it => it.start).under(satellite_id).before((satellite_id, slot.start))
  within = @passes
    .all_by(it => it.start)
    .from((satellite_id, slot.start))
    .before((satellite_id, slot.end()))
  earlier.reversed().limit(1).to_list() + within.to_list()
}
