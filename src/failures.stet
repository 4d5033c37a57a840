// Reporting a closure's passes as failed, in one go.
import calls { Seen }
import codec
import fields
import sha256
import server/backend { Now, Tx, User }
import server/private_rows { Private }
import ../share/downtime { Downtime, Reason }
import ../share/minutes { Minute, minute_of }
import ../share/slots { Outcome, Slot }
import ./access { Caller }
import ./records { Pass, Report }
import ./state { State }

pub data OfferedPass { key id: Text, satellite: Text, slot: Slot }

pub OfferedPass is fields.Fields

// What staff confirm. A month of passes is too much to send back, so `fingerprint` stands for which
// they are, and for their times.
pub data Terms { reason: Reason, fingerprint: Text }

pub data Offer { terms: Terms, passes: List<OfferedPass> }

// Gives none once the closure has been removed, so that a dialog that shows it can say so.
export query offer(user: User, db: State, now: Now, id: Text) -> Offer? {
  caller = access.caller(user)
  caller.check_runs_station()
  closure = try db.closures.get(id)
  taken = passes_taken(db, caller, closure.downtime, minute_of(now))
  Offer {
    terms: terms_of(closure.reason, taken),
    passes: taken.map(it => OfferedPass { id: it.id, satellite: it.satellite, slot: it.pass.slot }),
  }
}

// Gives how many passes it reported on.
export mutation report(edit db: State, edit tx: Tx, id: Text, seen: Seen<Terms>) -> Int {
  caller = access.writer(tx)
  closure = access.closure_to_change(db, caller, id)
  taken = passes_taken(db, caller, closure.downtime, minute_of(tx.now))
  seen.check_unchanged(terms_of(closure.reason, taken))

  failed = Report { outcome: Outcome { worked: 0, note: closure.reason }, reporter_id: tx.user_id }
  for it in taken {
    db.passes.put(it.id, Private(it.satellite_id, Pass { ..it.pass, report: failed }))
  }

  taken.size
}

data Taken { id: Text, satellite_id: Text, satellite: Text, pass: Pass }

// Those that are over, have no report and lie wholly inside the downtime.
fn passes_taken(db: State, asking: Caller, downtime: Downtime, now: Minute) -> List<Taken> {
  access.fleet(db, asking).flat_map(satellite => {
    satellite.passes(db)
      .filter(it => it.pass.stage(now) is :unreported and downtime.holds(it.pass.slot))
      .map(it => Taken {
        id: it.id,
        satellite_id: satellite.id,
        satellite: satellite.saved.naming.name,
        pass: it.pass,
      })
  })
}

fn terms_of(reason: Reason, taken: [Taken]) -> Terms {
  lines = taken.map(it => "{it.id} {it.pass.slot.start} {it.pass.slot.minutes}")
  Terms { reason, fingerprint: codec.hex(sha256.sha256(lines.join("\n"))) }
}
