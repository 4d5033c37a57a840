// Adding, renaming, handing over and removing a satellite.
import calls { Edit, Seen }
import server/backend { Tx, User }
import server/private_rows { Private }
import ../share/figures { Naming, Update }
import ../share/minutes { minute_of }
import ./access { Opened }
import ./entries { start_of_entry }
import ./records { Entry, Satellite, max_satellites_each }
import ./state { State }

pub data Listed { key id: Text, naming: Naming, representative_id: Text }

pub fn listed(found: Opened) -> Listed {
  Listed { id: found.id, naming: found.saved.naming, representative_id: found.owner }
}

export query list(user: User, db: State) -> List<Listed> {
  access.fleet(db, access.caller(user)).map(it => listed(it)).sorted_by(it => it.naming.name[..])
}

pub data NewSatellite { naming: Naming, first: Update }

// The caller becomes its representative.
export mutation add(edit db: State, edit tx: Tx, satellite: NewSatellite) -> Text {
  NewSatellite { naming, first: Update { figures, as_of } } = satellite
  if db.satellites.count_by(it => it.owner, tx.user_id) >= max_satellites_each {
    fail calls.invalid("An account can add up to {max_satellites_each} satellites.")
  }

  id = tx.new_id()
  first = Entry { id: tx.new_id(), from: start_of_entry(as_of, minute_of(tx.now)), figures }
  db.satellites.insert(id, Private(tx.user_id, Satellite { naming, entries: [first] }))
  id
}

export mutation rename(edit db: State, edit tx: Tx, id: Text, change: Edit<Naming>) -> Naming {
  found = access.satellite_to_edit(db, access.writer(tx), id)
  naming = change.over(found.saved.naming)
  found.save(edit db, Satellite { ..found.saved, naming })
  naming
}

// Its passes and reports go with it, and the old representative no longer sees any of them.
export mutation hand_over(edit db: State, edit tx: Tx, seen: Seen<Listed>, to: Text) {
  caller = access.writer(tx)
  caller.check_is_manager()
  found = access.satellite(db, caller, seen.value.id)
  seen.check_unchanged(listed(found))
  if not (tx.members.get(to) is some(member) and not member.disabled and not member.invited) {
    fail calls.invalid("Choose someone who can sign in.", field: "to")
  }

  db.satellites.put(found.id, Private(to, found.saved))
}

export mutation remove(edit db: State, edit tx: Tx, seen: Seen<Listed>) {
  found = access.satellite_to_remove(db, access.writer(tx), seen.value.id)
  seen.check_unchanged(listed(found))
  db.satellites.remove(found.id)
  db.remove_passes_of(found.id)
}
