// The forms in which staff try out a closure, and list, change or remove it.
import calls { CallError }
import editing { Draft }
import widgets/dialog
import widgets/toasts
import ../../share/downtime { Plan }
import ../../src/closures { ClosureRow }
import ./closure_costs { CostTrial, Glimpse }
import ./form_parts { Field, FormButtons, FormDialog }

pub view ListClosure(on.close) {
  var draft = Draft<Plan>.blank()
  var seen: Glimpse? = none

  <FormDialog title="List a closure" on.close={on.close()}>
    <form
      edits={edit @draft}
      key={1}
      on.submit={
        _ = await Server.closures.add(@seen?.knows_of_cost else false, form) catch e {
          @seen = after_refusal(@seen, e)
          fail e
        }
        toasts.show("The closure is listed.", kind: :success)
        await on.close()
      }
    >
      <PlanFields id={none} plan={edit @draft} seen={edit @seen}/>
      <FormButtons accept="List it" is_ready={is_tried(@draft, @seen)} on.close={on.close()}/>
    </form>
  </FormDialog>
}

// `row` is none once someone has removed it.
pub view ChangeClosure(row: ClosureRow?, on.close) {
  <FormDialog title="Change the closure" on.close={on.close()}>
    if row is some(listed) {
      <ChangeForm row={listed} on.close={on.close()}/>
    } else {
      <p role="status">"That closure has been removed."</p>
      <button on.click={on.close()}>"Close"</button>
    }
  </FormDialog>
}

view ChangeForm(row: ClosureRow, on.close) {
  live saved = Plan { times: row.downtime.times(), reason: row.reason }
  live decision = calls.deciding_on(@saved)
  var draft = Draft.of(@saved)
  var seen: Glimpse? = none

  <form
    edits={edit @draft}
    key={row.id}
    on.submit={
      await Server.closures.update(row.id, @seen?.knows_of_cost else false, form) catch e {
        @seen = after_refusal(@seen, e)
        fail e
      }
      await on.close()
    }
  >
    <p class="muted">"Last saved by {row.saver}."</p>
    <PlanFields id={row.id} plan={edit @draft} seen={edit @seen}/>
    <FormButtons accept="Save" is_ready={is_tried(@draft, @seen)} on.close={on.close()}>
      <button
        type="button"
        class="ghost danger"
        on.click={
          if await confirm_removal(row) {
            await Server.closures.remove(row.id, @decision.seen)
            await on.close()
          }
        }
      >
        "Remove the closure"
      </button>
    </FormButtons>
  </form>
}

fn confirm_removal(row: ClosureRow) -> Bool {
  await dialog.confirm(
    "Remove the closure of {row.downtime.words()}?",
    detail: "The forecast counts on its passes again. Any reports stay as they are.",
    accept: "Remove it",
    decline: "Keep it",
    is_destructive: true,
  )
}

view PlanFields(id: Text?, edit plan: Draft<Plan>, edit seen: Glimpse?) {
  <div class="pair">
    <Field
      label="Starts (UTC)"
      type="datetime-local"
      value={edit @plan.times.start}
      required
      autofocus
    />
    <Field label="Ends (UTC)" type="datetime-local" value={edit @plan.times.end} required/>
  </div>
  <Field
    label="Reason"
    hint="Every representative can read it."
    value={edit @plan.reason}
    required
  />
  <div class="trial" role="status">
    if @plan.times.value() is some(times) {
      <CostTrial id={id} times={times} seen={edit @seen}/>
    } else {
      <p class="muted">"Enter its times to see what it would cost. Trying them saves nothing."</p>
    }
  </div>
}

// Times aren't saved before their cost is on show. Without any, a press says what's missing.
fn is_tried(draft: Draft<Plan>, seen: Glimpse?) -> Bool {
  times = draft.times.value() else return true
  seen?.times == times
}

fn after_refusal(seen: Glimpse?, refusal: CallError) -> Glimpse? {
  seen.map(it => Glimpse { ..it, knows_of_cost: it.knows_of_cost or refusal.code == "now_costs" })
}
