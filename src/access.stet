// Who may see and do what. Queries and mutations get their rows from these functions, and don't
// test the user themselves.
import server/backend { User }
import server/private_rows
import ./records { Satellite }
import ./roles { Role }
import ./state { State }

// Who is asking. Only this module can make one, so an export can't ask as someone else.
pub check Caller { pub readonly id: Text, rank: Int }

pub fn caller(user: User) -> Caller {
  claim result.id == user.id and result.rank == user.role

  Caller { id: user.id, rank: user.role }
}

pub fn Caller.is_staff(self) -> Bool { @rank >= Role.operator.rank() }
pub fn Caller.is_manager(self) -> Bool { @rank >= Role.manager.rank() }

// A satellite that the caller may see.
pub check Opened { pub readonly id: Text, pub readonly owner: Text, pub readonly saved: Satellite }

// This is the only way to look inside a satellite.
pub fn open(db: State, asking: Caller, id: Str) -> Opened? {
  // Representatives see their own satellites and no others, and staff see them all.
  claim (result is not none)
    == (db.satellites.row(id) is some(row)
      and (row.owner == asking.id or asking.rank >= Role.operator.rank()))

  stored = try db.satellites.get(id)
  if stored.owner != asking.id and not asking.is_staff() { return none }
  saved = try stored.read(private_rows.read_as(stored.owner))
  Opened { id, owner: stored.owner, saved }
}

// All the satellites that the caller may see.
pub fn fleet(db: State, asking: Caller) -> List<Opened> {
  ids = if asking.is_staff() {
    db.satellites.all().keys()
  } else {
    db.satellites.all_with_key(it => it.owner, asking.id).keys()
  }

  ids.filter_map(id => open(db, asking, id))
}
