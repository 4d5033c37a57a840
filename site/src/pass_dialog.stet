// The dialog in which an operator reports on a pass, moves it or cancels it. It belongs to the
// frame, so it stays open if someone else's change takes the pass out of the list behind it.
import calls
import editing { Draft }
import widgets/dialog
import widgets/toasts
import ../../share/minutes { clock_text, time_text }
import ../../src/passes { Cancelable, Reportable }
import ../../src/schedule { PassRow }
import ./form_parts { Field, FormButtons, FormDialog }
import ./pass_marks { PassStatus, pass_name }

var open_id: Text? = none

pub fn open(id: Text) { @open_id = id }

// A late reply mustn't close another pass that has been opened since.
fn close(id: Str) {
  if @open_id == id { @open_id = none }
}

pub view PassDialogHost() {
  if @open_id is some(id) { <PassDialog key={id} id={id}/> }
}

view PassDialog(id: Text) {
  live answer = Server.schedule.one(id)

  found = @answer else return

  <FormDialog title={found.map(it => pass_name(it)) else "Canceled"} on.close={close(id)}>
    if found is some(pass) {
      <p><PassStatus pass={pass}/></p>
      match pass.stage {
        :upcoming => <MoveForm pass={pass}/>
        :under_way => <Notice
          id={id}
          text="It's under way until {clock_text(pass.slot.end())} UTC."
        />
        :unreported | :reported => <ReportForm pass={pass}/>
      }
    } else {
      <Notice id={id} text="That pass has been canceled."/>
    }
  </FormDialog>
}

view Notice(id: Text, text: Str) {
  <p role="status">{text}</p>
  <button on.click={close(id)}>"Close"</button>
}

view ReportForm(pass: PassRow) {
  live decision = calls.deciding_on(Reportable { slot: pass.slot, outcome: pass.outcome })

  <form
    on.submit={
      id = pass.id
      await Server.passes.report(id, @decision.seen, form)
      toasts.show("The report is saved.", kind: :success)
      close(id)
    }
  >
    if pass.outcome is not none { <p class="muted">"Reported by {pass.reporter}."</p> }
    <Field
      label="Minutes that worked"
      hint="From 0 to {pass.slot.minutes}."
      name="worked"
      inputmode="numeric"
      value={pass.outcome.map(it => "{it.worked}") else ""}
      required
      autofocus
    />
    <Field
      label="Note"
      hint="Optional. The satellite's representative can read it."
      name="note"
      value={pass.outcome?.note else ""}
    />
    <FormButtons accept="Save the report" on.close={close(pass.id)}/>
  </form>
}

view MoveForm(pass: PassRow) {
  live decision =
    calls.deciding_on(Cancelable { slot: pass.slot, is_critical: pass.stake is not none })
  var draft = Draft.of(pass.slot.timing())

  <form
    edits={edit @draft}
    key={pass.id}
    on.submit={
      id = pass.id
      await Server.passes.move(id, form)
      close(id)
    }
  >
    <div class="pair">
      <Field label="Starts (UTC)" type="datetime-local" value={edit @draft.start} required/>
      <Field label="Length (minutes)" inputmode="numeric" value={edit @draft.minutes} required/>
    </div>
    <FormButtons accept="Save" on.close={close(pass.id)}>
      <button
        type="button"
        class="ghost danger"
        on.click={
          id = pass.id
          if await confirm_cancel(pass) {
            await Server.passes.cancel(id, @decision.seen)
            close(id)
          }
        }
      >
        "Cancel the pass"
      </button>
    </FormButtons>
  </form>
}

fn confirm_cancel(pass: PassRow) -> Bool {
  await dialog.confirm(
    "Cancel {pass.satellite}'s pass of {time_text(pass.slot.start)}?",
    detail: "{pass_marks.explanation(pass)}.",
    accept: "Cancel it",
    decline: "Keep it",
    is_destructive: true,
  )
}
