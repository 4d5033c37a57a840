// Renaming a satellite, handing it over and removing it.
import calls
import editing { Draft }
import router
import widgets/dialog
import ../../src/people
import ../../src/satellites { Listed }
import ./form_parts { FormButtons, FormDialog }
import ./satellite_forms { NamingFields }

pub view ManagePanel(satellite: Listed, may_edit: Bool, is_manager: Bool) {
  live decision = calls.deciding_on(satellite)
  var is_renaming = false
  var is_handing_over = false

  <section class="stack">
    <h2>"Manage"</h2>
    <div class="row">
      if may_edit { <button on.click={@is_renaming = true}>"Rename"</button> }
      if is_manager {
        <button on.click={@is_handing_over = true}>"Hand over"</button>
      }
      <button
        class="ghost danger"
        on.click={
          if await confirm_removal(satellite) {
            await Server.satellites.remove(@decision.seen)
            router.replace("/")
          }
        }
      >
        "Remove the satellite"
      </button>
    </div>
  </section>
  if @is_renaming {
    <Rename satellite={satellite} on.close={@is_renaming = false}/>
  }
  if @is_handing_over {
    <HandOver satellite={satellite} on.close={@is_handing_over = false}/>
  }
}

fn confirm_removal(satellite: Listed) -> Bool {
  await dialog.confirm(
    "Remove {satellite.naming.name}?",
    detail: "Its figures, passes and reports go with it. This can't be undone.",
    accept: "Remove it",
    is_destructive: true,
  )
}

view Rename(satellite: Listed, on.close) {
  var draft = Draft.of(satellite.naming)

  <FormDialog title="Rename the satellite" on.close={on.close()}>
    <form
      edits={edit @draft}
      key={satellite.id}
      on.submit={
        await Server.satellites.rename(satellite.id, form)
        await on.close()
      }
    >
      <NamingFields naming={edit @draft}/>
      <FormButtons accept="Save" on.close={on.close()}/>
    </form>
  </FormDialog>
}

view HandOver(satellite: Listed, on.close) {
  live decision = calls.deciding_on(satellite)
  live everyone = Server.people.list()
  live choices = (@everyone else []).filter(it => {
    not it.is_disabled and not it.is_invited and it.id != satellite.representative_id
  })

  <FormDialog title="Hand over {satellite.naming.name}" on.close={on.close()}>
    <p class="muted">"They take over its figures, and see all its passes and reports."</p>
    <form
      on.submit={
        await Server.satellites.hand_over(@decision.seen, form)
        await on.close()
      }
    >
      <div>
        <label>
          "New representative"
          <select name="to" required>
            <option value="">"Choose someone"</option>
            for person in @choices {
              <option value={person.id}>"{person.name} ({person.email})"</option>
            }
          </select>
        </label>
      </div>
      <FormButtons accept="Hand it over" on.close={on.close()}/>
    </form>
  </FormDialog>
}
