// The dialog in which an operator reports on a pass, or moves, cancels or shortens it. It belongs
// to the frame, so it stays open if someone else's change takes the pass out of the list behind it.
import calls
import editing { Draft }
import widgets/dialog
import widgets/toasts
import ../../share/minutes { clock_text, time_text }
import ../../share/shown_pass { PassRow }
import ../../src/passes
import ../../src/schedule
import ./form_parts { Field, FormButtons, FormDialog }
import ./pass_marks { PassStatus, ShortenedRemark, pass_name }

var open_id: Text? = none

pub fn open(id: Text) { @open_id = id }

// A late reply mustn't close another pass that has been opened since.
fn close(id: Str) {
  if @open_id == id { @open_id = none }
}

pub view PassDialogHost() {
  if @open_id is some(id) { <PassDialog key={id} id={id}/> }
}

view PassDialog(id: Text) {
  live answer = Server.schedule.one(id)

  found = @answer else return

  <FormDialog title={found.map(it => pass_name(it)) else "Canceled"} on.close={close(id)}>
    if found is some(pass) {
      <p><PassStatus pass={pass}/><ShortenedRemark pass={pass}/></p>
      match pass.stage {
        :upcoming => <MoveForm pass={pass}/>
        :under_way => <p role="status">"It's under way until {clock_text(pass.slot.end())} UTC."</p>
        :unreported | :reported => <ReportForm pass={pass}/>
      }
      // This is outside the match, so that it lasts through a change that ends the pass.
      if pass.stage is not :upcoming { <ShortenForm pass={pass}/> }
    } else {
      <p role="status">"That pass has been canceled."</p>
      <button on.click={close(id)}>"Close"</button>
    }
  </FormDialog>
}

view ReportForm(pass: PassRow) {
  live decision = calls.deciding_on(pass.reportable())

  <form
    on.submit={
      id = pass.id
      await Server.passes.report(id, @decision.seen, form)
      toasts.show("The report is saved.", kind: :success)
      close(id)
    }
  >
    if pass.outcome is not none { <p class="muted">"Reported by {pass.reporter}."</p> }
    <Field
      label="Minutes that worked"
      hint="From 0 to {pass.slot.minutes}."
      name="worked"
      inputmode="numeric"
      value={pass.outcome.map(it => "{it.worked}") else ""}
      required
      autofocus
    />
    <Field
      label="Note"
      hint="Optional. The satellite's representative can read it."
      name="note"
      value={pass.outcome?.note else ""}
    />
    <FormButtons accept="Save the report" on.close={close(pass.id)}/>
  </form>
}

view ShortenForm(pass: PassRow) {
  live decision = calls.deciding_on(pass.reportable())
  live allowed = pass.slot.shorter_lengths(pass.outcome)

  // There's nothing to confirm of a length that the server will refuse. It's still sent, since the
  // reason may be a change that they haven't noticed.
  fn shorten(minutes: Int) {
    id = pass.id
    if @allowed.has(minutes) and not await confirm_shortening(pass, minutes) { return }
    await Server.passes.shorten(id, @decision.seen, minutes)
    toasts.show("The pass is shortened.", kind: :success)
    close(id)
  }

  <form class="shorten" on.submit={await shorten(form)}>
    <h3>"Is {pass.slot.minutes.with_noun("minute", "minutes")} too long?"</h3>
    <Field
      label="True length (minutes)"
      hint={@allowed.advice()}
      name="minutes"
      inputmode="numeric"
      required
    />
    <footer>
      // Once it's over, the report's form has this button.
      if pass.stage is :under_way {
        <button type="button" on.click={close(pass.id)}>"Close"</button>
      }
      <button>"Shorten the pass"</button>
    </footer>
  </form>
}

fn confirm_shortening(pass: PassRow, minutes: Int) -> Bool {
  (old_end, new_end) = (time_text(pass.slot.end()), time_text(pass.slot.start + minutes))
  await dialog.confirm(
    "Shorten {pass.satellite}'s pass of {time_text(pass.slot.start)}?",
    detail: "Its end moves from {old_end} to {new_end} UTC. This can't be undone.",
    accept: "Shorten it",
    decline: "Leave it",
    is_destructive: true,
  )
}

view MoveForm(pass: PassRow) {
  live decision = calls.deciding_on(pass.cancelable())
  var draft = Draft.of(pass.slot.timing())

  <form
    edits={edit @draft}
    key={pass.id}
    on.submit={
      id = pass.id
      await Server.passes.move(id, form)
      close(id)
    }
  >
    <div class="pair">
      <Field label="Starts (UTC)" type="datetime-local" value={edit @draft.start} required/>
      <Field label="Length (minutes)" inputmode="numeric" value={edit @draft.minutes} required/>
    </div>
    <FormButtons accept="Save" on.close={close(pass.id)}>
      <button
        type="button"
        class="ghost danger"
        on.click={
          id = pass.id
          if await confirm_cancel(pass) {
            await Server.passes.cancel(id, @decision.seen)
            close(id)
          }
        }
      >
        "Cancel the pass"
      </button>
    </FormButtons>
  </form>
}

fn confirm_cancel(pass: PassRow) -> Bool {
  await dialog.confirm(
    "Cancel {pass.satellite}'s pass of {time_text(pass.slot.start)}?",
    detail: "{pass_marks.explanation(pass)}.",
    accept: "Cancel it",
    decline: "Keep it",
    is_destructive: true,
  )
}
