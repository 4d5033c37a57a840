// What a representative does with their satellites.
import server/backend { Tx, User }
import server/private_rows { Private }
import ../share/figures { Naming, Update }
import ../share/minutes { minute_of }
import ./access
import ./entries { start_of_entry }
import ./records { Entry, Satellite }
import ./state { State }

pub data Listed { key id: Text, naming: Naming }

export query list(user: User, db: State) -> List<Listed> {
  fleet = access.fleet(db, access.caller(user))
  fleet.map(it => Listed { id: it.id, naming: it.saved.naming }).sorted_by(it => it.naming.name[..])
}

pub data NewSatellite { naming: Naming, first: Update }

// The caller becomes its representative.
export mutation add(edit db: State, edit tx: Tx, satellite: NewSatellite) -> Text {
  NewSatellite { naming, first: Update { figures, as_of } } = satellite
  id = tx.new_id()
  first = Entry { id: tx.new_id(), from: start_of_entry(as_of, minute_of(tx.now)), figures }
  db.satellites.insert(id, Private(tx.user_id, Satellite { naming, entries: [first] }))
  id
}
