// The calls that change something, and the arguments that have to agree with what's saved.
import calls { Edit, ExportCall, Seen }
import server/scenarios { TestClient }
import ../../share/downtime { Plan }
import ../../share/figures { Figures, Update }
import ../../share/shown_pass { Cancelable }
import ../../share/slots { Note, Outcome, Timing, Worked }
import ../closures
import ../detail
import ../failures { Offer }
import ../passes
import ../satellites { Listed }
import ./readings { pass_row }
import ./stations { round_figures }
import ./times { timing }

pub fn seen_by(person: TestClient, id: Str) -> Seen<Listed> {
  Seen.of(person.send(Server.detail.of(id, :days, none)).listed)
}

// A change from the round figures, `after` so many minutes of the scene.
pub fn update_to(figures: Figures, after: Int? = none) -> Edit<Update> {
  Edit.of(round_figures().unchanged(), Update { figures, as_of: after.map(it => timing(it).start) })
}

// The call that reports on a pass as `person` sees it now.
pub fn reporting(person: TestClient, id: Str, worked: Worked, note: Note = "") -> ExportCall<()> {
  seen = Seen.of(pass_row(person, id).reportable())
  Server.passes.report(id, seen, Outcome { worked, note })
}

// None of Swan's passes can be missed, since it fills within a day.
pub fn seen_critical(at: Timing) -> Seen<Cancelable> {
  Seen.of(Cancelable { slot: at.slot(), is_critical: true })
}

// The call that shortens a pass as `person` sees it now.
pub fn shortening(person: TestClient, id: Str, minutes: Int) -> ExportCall<()> {
  Server.passes.shorten(id, Seen.of(pass_row(person, id).reportable()), minutes)
}

pub fn closing(plan: Plan) -> ExportCall<Text> { Server.closures.add(true, plan) }

pub fn changing(id: Str, was: Plan, plan: Plan) -> ExportCall<Plan> {
  Server.closures.update(id, true, Edit.of(was, plan))
}

pub fn removing(id: Str, was: Plan) -> ExportCall<()> { Server.closures.remove(id, Seen.of(was)) }

pub fn offered_to(operator: TestClient, id: Str) -> Offer {
  operator.send(Server.failures.offer(id)) else panic("the closure is listed")
}

// The call that reports a closure's passes as `operator` sees them now.
pub fn failing(operator: TestClient, id: Str) -> ExportCall<Int> {
  Server.failures.report(id, Seen.of(offered_to(operator, id).terms))
}
