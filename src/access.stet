// Who may see and do what. Queries and mutations get their rows from these functions, and don't
// test the user themselves.
import calls
import server/backend { Staff, Tx, User }
import server/members { Member }
import server/private_rows { Private, Reader }
import ../share/roles { Role }
import ../share/slots { Slot }
import ./past { History }
import ./records { Closure, NumberedPass, Pass, Satellite }
import ./state { State }

// Who is asking. Only this module can make one, so an export can't ask as someone else.
pub check Caller { pub readonly id: Text, rank: Int }

pub fn caller(user: User) -> Caller {
  claim result.id == user.id and result.rank == user.role

  Caller { id: user.id, rank: user.role }
}

pub fn staff_caller(staff: Staff) -> Caller { Caller { id: staff.id, rank: staff.role } }

// In a mutation, this is who the store's rules judge.
pub fn writer(tx: Tx) -> Caller { Caller { id: tx.user_id, rank: tx.role } }

pub fn Caller.is_staff(self) -> Bool { @rank >= Role.operator.rank() }
pub fn Caller.is_manager(self) -> Bool { @rank >= Role.manager.rank() }

pub fn Caller.check_runs_station(self) {
  if not @is_staff() {
    fail calls.forbidden("Only the station's operators can do that.")
  }
}

pub fn Caller.check_is_manager(self) {
  if not @is_manager() { fail calls.forbidden("Only a station manager can do that.") }
}

// ## Satellites

// Representatives see their own satellites and no others, and staff see them all.
pub spec fn Caller.may_see(self, db: State, id: Str) -> Bool {
  db.satellites.row(id) is some(row) and (row.owner == @id or @rank > Role.representative.rank())
}

// A satellite that the caller may see, with the key to its passes.
pub check Opened {
  pub readonly id: Text,
  pub readonly owner: Text,
  pub readonly saved: Satellite,
  pass_reader: Reader,
}

pub spec fn Opened.is_saved_in(self, db: State) -> Bool {
  @pass_reader.owner == @id
    and db.satellites.row(@id)?.owner == @owner
    and identical(db.satellite_row(@id), some(@saved))
}

// This is the only way to look inside a satellite or a pass.
pub fn open(db: State, asking: Caller, id: Str) -> Opened? {
  claim (result is not none) == asking.may_see(db, id)
  claim if result is some(opened) { opened.id == id and opened.is_saved_in(db) }

  stored = try db.satellites.get(id)
  if stored.owner != asking.id and not asking.is_staff() { return none }
  saved = try stored.read(private_rows.read_as(stored.owner))
  Opened { id, owner: stored.owner, saved, pass_reader: private_rows.read_as(id) }
}

// Someone else's satellite gets the same answer as one that doesn't exist.
pub fn satellite(db: State, asking: Caller, id: Str) -> Opened {
  open(db, asking, id) else fail calls.not_found("That satellite isn't on your board.")
}

// All the satellites that the caller may see.
pub fn fleet(db: State, asking: Caller) -> List<Opened> {
  claim every found in result { found.is_saved_in(db) and asking.may_see(db, found.id) }
  claim every id: Text {
    if asking.may_see(db, id) {
      any found in result { found.id == id }
    }
  }

  claim every j in 0..result.size {
    every i in 0..j { result[i].id < result[j].id }
  }

  ids = if asking.is_staff() {
    db.satellites.all().keys()
  } else {
    db.satellites.all_with_key(it => it.owner, asking.id).keys()
  }

  prove every j in 0..ids.size {
    every i in 0..j { ids[i] < ids[j] }
  }

  ids.filter_map(id => open(db, asking, id))
}

pub fn Caller.may_edit(self, found: Opened) -> Bool { found.owner == @id }

pub fn satellite_to_edit(db: State, asking: Caller, id: Str) -> Opened {
  found = satellite(db, asking, id)
  if not asking.may_edit(found) {
    fail calls.forbidden("Only this satellite's representative can change it.")
  }

  found
}

pub fn Caller.may_remove(self, found: Opened) -> Bool { @may_edit(found) or @is_manager() }

pub fn satellite_to_remove(db: State, asking: Caller, id: Str) -> Opened {
  found = satellite(db, asking, id)
  if not asking.may_remove(found) {
    fail calls.forbidden("Only this satellite's representative or a manager can remove it.")
  }

  found
}

pub fn Opened.save(self, edit db: State, take changed: Satellite) {
  db.satellites.put(@id, Private(@owner, changed))
}

// ## Passes

// All of its passes, of which those that start before the minute `since` are summed up.
pub fn Opened.history(self, db: State, since: Int) -> History {
  proved require @is_saved_in(db)
  claim result.is_split_at(since, @saved.entries) and db.has_just_passes(@id, result.all())

  var history = History.empty()
  for row in db.passes.all_by(it => it.start).under(@id) {
    invariant history.is_split_at(since, @saved.entries)
    invariant every it in history.all() {
      db.passes.row(it.id)?.owner == @id and identical(db.pass_row(it.id), some(it.pass))
    }

    invariant every id: Text {
      if db.passes.row(id)?.owner == @id {
        _rest.rows_left().has(id) or any it in history.all() { it.id == id }
      }
    }

    stored = row.value()
    pass = stored.read(@pass_reader) else panic("it's this satellite's")
    history.add(NumberedPass { id: row.key(), pass }, since, @saved.entries)
  }

  history
}

// Those that start in the minute `from` or later, and before `until`, in the order of their times.
pub fn Opened.passes_from(
  self,
  db: State,
  from: Int,
  until: Int = Int.max_value(),
) -> List<NumberedPass> {
  proved require @is_saved_in(db)
  claim every it in result {
    db.passes.row(it.id)?.owner == @id and identical(db.pass_row(it.id), some(it.pass))
  }

  claim every id: Text {
    if db.passes.row(id)?.owner == @id
        and db.pass_row(id) is some(pass)
        and from <= pass.slot.start < until {
      any it in result { it.id == id }
    }
  }

  rows = db.passes.all_by(it => it.start).from((@id, from)).before((@id, until)).to_list()

  // Each pass is in the index under its start, and the walk has all that's there in its range.
  prove every id: Text {
    if db.passes.row(id)?.owner == @id and db.pass_row(id) is some(pass) {
      db.passes.rows_with(it => it.start, (@id, Int(pass.slot.start))).has(id)
    }
  }

  prove every id: Text {
    every start: Int {
      if from <= start < until and db.passes.rows_with(it => it.start, (@id, start)).has(id) {
        any row in rows { row.0 == id }
      }
    }
  }

  @opened(rows)
}

pub fn Opened.passes_overlapping(self, db: State, slot: Slot) -> List<NumberedPass> {
  proved require @is_saved_in(db)
  claim every it in result {
    db.passes.row(it.id)?.owner == @id
      and identical(db.pass_row(it.id), some(it.pass))
      and it.pass.slot.overlaps(slot)
  }

  @opened(db.passes_near(@id, slot)).filter(it => it.pass.slot.overlaps(slot))
}

fn Opened.opened(self, rows: [(Text, Private<Pass>)]) -> List<NumberedPass> {
  rows.filter_map(((id, stored)) => NumberedPass { id, pass: try stored.read(@pass_reader) })
}

pub check OpenedPass { pub readonly satellite: Opened, pub readonly saved: Pass }

pub fn open_pass(db: State, asking: Caller, id: Str) -> OpenedPass? {
  stored = try db.passes.get(id)
  its_satellite = try open(db, asking, stored.owner)
  OpenedPass { saved: try stored.read(its_satellite.pass_reader), satellite: its_satellite }
}

pub fn satellite_to_schedule(db: State, asking: Caller, id: Str) -> Opened {
  asking.check_runs_station()
  satellite(db, asking, id)
}

pub fn pass_to_change(db: State, asking: Caller, id: Str) -> OpenedPass {
  asking.check_runs_station()
  open_pass(db, asking, id) else fail calls.not_found("That pass has been canceled.")
}

// ## Closures
// Everyone who's signed in may see them.

pub fn closure_to_change(db: State, asking: Caller, id: Str) -> Closure {
  asking.check_runs_station()
  db.closures.get(id) else fail calls.not_found("That closure has been removed.")
}

// ## People
// Only staff reach these. The members library then checks whose account they may change, by
// `members.as_staff`.

// Whether that check would let them, so that the page knows which buttons to offer.
pub fn Caller.may_change(self, member: Member) -> Bool {
  member.role < @rank or (member.role == @rank and @is_manager() and member.id != @id)
}

pub fn Caller.check_may_invite(self, role: Role) {
  if not roles.with_rank(@rank).may_invite(role) { fail not_allowed() }
}

pub fn Caller.check_may_give_roles(self) {
  if not @is_manager() { fail not_allowed() }
}

fn not_allowed() -> calls.CallError { calls.forbidden("You aren't allowed to do that.") }

// Whether `sender` could send this invitation now, for the role that the invitee now has.
pub fn could_invite(sender: Member, invitee: Member) -> Bool {
  not sender.disabled and roles.with_rank(sender.role).may_invite(roles.with_rank(invitee.role))
}
