// Reporting a closure's passes as failed, in one go.
import calls { Seen }
import codec
import fields
import sha256
import server/backend { Now, Tx, User }
import server/private_rows { Private }
import ../share/downtime { Downtime, Reason }
import ../share/minutes { Minute, minute_of }
import ../share/slots { Outcome, Slot }
import ./access { Caller, Opened }
import ./records { Pass, Report }
import ./state { State }

pub data OfferedPass { key id: Text, satellite: Text, slot: Slot }

pub OfferedPass is fields.Fields

// What staff confirm. A month of passes is too much to send back, so `fingerprint` stands for which
// they are, and for their times.
pub data Terms { reason: Reason, fingerprint: Text }

pub data Offer { terms: Terms, passes: List<OfferedPass> }

// Gives none once the closure has been removed, so that a dialog that shows it can say so.
export query offer(user: User, db: State, now: Now, id: Text) -> Offer? {
  caller = access.caller(user)
  caller.check_runs_station()
  closure = try db.closures.get(id)
  taken = passes_taken(db, caller, closure.downtime, minute_of(now))
  Offer {
    terms: terms_of(closure.reason, taken),
    passes: taken.map(it => OfferedPass { id: it.id, satellite: it.satellite, slot: it.pass.slot }),
  }
}

// Gives how many passes it reported on.
export mutation report(edit db: State, edit tx: Tx, id: Text, seen: Seen<Terms>) -> Int {
  // Each pass that the closure took gets a report of 0 minutes, with the reason that they saw, and
  // every other stays as it was.
  claim if succeeds {
    (old db).closures.row(id) is some(closure) and every pass_id: Text {
      if is_taken(old db, pass_id, closure.downtime, minute_of(old tx.now)) {
        has_failed(old db, db, pass_id, seen.value.reason, old tx.user_id)
      } else {
        identical(db.passes.row(pass_id), (old db).passes.row(pass_id))
      }
    }
  }

  caller = access.writer(tx)
  closure = access.closure_to_change(db, caller, id)
  taken = passes_taken(db, caller, closure.downtime, minute_of(tx.now))
  seen.check_unchanged(terms_of(closure.reason, taken))

  failed = Report { outcome: Outcome { worked: 0, note: closure.reason }, reporter_id: tx.user_id }
  for done, it in taken {
    invariant identical(db, State { ..old db, passes: db.passes })
    invariant db.passes.size() == (old db).passes.size()
    invariant every pass_id: Text {
      if any earlier in taken[..done] { earlier.id == pass_id } {
        has_failed(old db, db, pass_id, seen.value.reason, tx.user_id)
      } else {
        identical(db.passes.row(pass_id), (old db).passes.row(pass_id))
      }
    }

    db.passes.put(it.id, Private(it.satellite_id, Pass { ..it.pass, report: failed }))
    prove it.is_saved_in(old db) and failed.outcome.note == seen.value.reason
    prove identical(db.pass_row(it.id), some(Pass { ..it.pass, report: failed }))
    prove has_failed(old db, db, it.id, seen.value.reason, tx.user_id)
  }

  taken.size
}

// The pass is over, has no report and lies wholly inside the downtime.
spec fn is_taken(db: State, id: Str, downtime: Downtime, now: Int) -> Bool {
  (some(row), some(pass)) = (db.passes.row(id), db.pass_row(id)) else return false
  db.satellites.row(row.owner) is not none
    and pass.report is none
    and downtime.start <= pass.slot.start
    and pass.slot.start + pass.slot.minutes <= min(downtime.end, now)
}

// The pass is as it was `before`, but for a report of 0 minutes.
spec fn has_failed(before: State, after: State, id: Str, note: Str, reporter_id: Str) -> Bool {
  (some(was), some(pass)) = (before.pass_row(id), after.pass_row(id)) else return false
  report = pass.report else return false
  after.passes.row(id)?.owner == before.passes.row(id)?.owner
    and (pass.slot, pass.shortening) == (was.slot, was.shortening)
    and report.outcome.worked == 0
    and report.outcome.note == note
    and report.reporter_id == reporter_id
}

data Taken { id: Text, satellite_id: Text, satellite: Text, pass: Pass }

spec fn Taken.is_saved_in(self, db: State) -> Bool {
  db.passes.row(@id)?.owner == @satellite_id and identical(db.pass_row(@id), some(@pass))
}

fn passes_taken(db: State, asking: Caller, downtime: Downtime, now: Minute) -> List<Taken> {
  proved require asking.is_staff()
  claim every it in result { it.is_saved_in(db) and is_taken(db, it.id, downtime, now) }
  claim every id: Text {
    if is_taken(db, id, downtime, now) {
      any it in result { it.id == id }
    }
  }

  fleet = access.fleet(db, asking)
  var taken = List<Taken>()
  for done, satellite in fleet {
    invariant every id: Text {
      if is_taken(db, id, downtime, now)
          and any earlier in fleet[..done] { db.passes.row(id)?.owner == earlier.id } {
        any it in taken { it.id == id }
      }
    }

    taken.append(taken_from(db, satellite, downtime, now))
  }

  taken
}

fn taken_from(db: State, satellite: Opened, downtime: Downtime, now: Minute) -> List<Taken> {
  proved require satellite.is_saved_in(db)
  claim every it in result { it.is_saved_in(db) and is_taken(db, it.id, downtime, now) }
  claim every id: Text {
    if db.passes.row(id)?.owner == satellite.id and is_taken(db, id, downtime, now) {
      any it in result { it.id == id }
    }
  }

  satellite.passes_from(db, downtime.start, until: downtime.end)
    .filter(it => it.pass.stage(now) is :unreported and downtime.holds(it.pass.slot))
    .map(it => Taken {
      id: it.id,
      satellite_id: satellite.id,
      satellite: satellite.saved.naming.name,
      pass: it.pass,
    })
}

fn terms_of(reason: Reason, taken: [Taken]) -> Terms {
  claim result.reason == reason

  lines = taken.map(it => "{it.id} {it.pass.slot.start} {it.pass.slot.minutes}")
  Terms { reason, fingerprint: codec.hex(sha256.sha256(lines.join("\n"))) }
}
