// The forms in which an operator lists passes.
import icons { Icon }
import widgets/toasts
import ../../share/paste { Paste, known_under, told_by }
import ../../share/slots { Slot }
import ../../src/passes
import ../../src/pasting { PasteCounts, Upcoming }
import ../../src/people
import ../../src/satellites
import ../../src/schedule
import ./form_parts { Field, FormButtons, FormDialog }
import ./representatives { address_of }

// `chosen` is the id of the satellite that the forms begin with.
pub view ListingButtons(chosen: Str = "") {
  var is_listing = false
  var is_pasting = false

  <button on.click={@is_pasting = true}>
    <Icon name={icons.clipboard_paste}/>"Paste a schedule"
  </button>
  <button class="primary" on.click={@is_listing = true}>
    <Icon name={icons.plus}/>"List a pass"
  </button>
  if @is_listing {
    <ListPass chosen={chosen} on.close={@is_listing = false}/>
  }
  if @is_pasting {
    <PasteSchedule chosen={chosen} on.close={@is_pasting = false}/>
  }
}

view ListPass(chosen: Str, on.close) {
  <FormDialog title="List a pass" on.close={on.close()}>
    // allow(unchecked-edit): It adds a pass, and only suggests which satellite's.
    <form
      on.submit={
        _ = await Server.passes.add(form)
        toasts.show("The pass is listed.", kind: :success)
        await on.close()
      }
    >
      <SatelliteChoice chosen={chosen}/>
      <div class="pair">
        <Field label="Starts (UTC)" name="start" type="datetime-local" required/>
        <Field label="Length (minutes)" name="minutes" inputmode="numeric" required/>
      </div>
      <label><input type="checkbox" name="is_past"/> "It's already over, and wasn't listed"</label>
      <FormButtons accept="List it" on.close={on.close()}/>
    </form>
  </FormDialog>
}

view PasteSchedule(chosen: Str, on.close) {
  // The passes as they were when the form opened, and those that a refusal has since told of. These
  // don't follow other changes, since the operator can't be taken to have noticed those.
  var opened: List<Upcoming>? = none
  var told = Map<Text, Slot>()
  var has_failed = false

  task load {
    loop {
      @opened = await Server.schedule.list_upcoming() catch _ {
        @has_failed = true
        await sleep(2s)
        continue
      }

      return
    }
  }

  fn save(satellite_id: Text, lines: Paste) {
    fleet = @opened else return
    listed = fleet.first_where(it => it.satellite_id == satellite_id)?.passes else []
    counts = await Server.passes.add_many(
      satellite_id,
      lines,
      known_under(lines, listed, @told),
    ) catch e {
      for pass in told_by(e) { @told[pass.id] = pass.slot }
      fail e
    }

    toasts.show(summary(counts), kind: :success)
    await on.close()
  }

  <FormDialog title="Paste a schedule" on.close={on.close()}>
    // allow(unchecked-edit): It only suggests a satellite. `opened` and `told` guard the rest.
    <form on.submit={await save(form)}>
      <SatelliteChoice chosen={chosen}/>
      <div>
        <label>
          "One pass on each line"
          <textarea
            name="lines"
            class="schedule"
            placeholder="2027-03-01 14:20 11"
            required
          ></textarea>
        </label>
        <small class="muted">
          "The date, the start in UTC and the minutes. Commas or tabs may separate them."
        </small>
      </div>
      <p>"A line updates the pass that it overlaps, or else is listed as a new pass."</p>
      if @opened is none and @has_failed {
        <p class="alert warning" role="alert">
          "This form couldn't load the passes, so it can't be sent yet. It's trying again."
        </p>
      }
      <FormButtons accept="List them" is_ready={@opened is not none} on.close={on.close()}/>
    </form>
  </FormDialog>
}

fn summary(counts: PasteCounts) -> Text {
  (updated, skipped) = (counts.updated.with_commas(), counts.already_listed.with_commas())
  "Listed {counts.added.with_noun("pass", "passes")}, updated {updated} and skipped {skipped}."
}

view SatelliteChoice(chosen: Str) {
  live fleet = Server.satellites.list()
  live everyone = Server.people.list()

  <div>
    <label>
      "Satellite"
      <select name="satellite_id" value={chosen} required autofocus>
        <option value="">"Choose one"</option>
        for satellite in @fleet else [] {
          // The two lists can come in either order.
          address = address_of(@everyone else [], satellite.representative_id) else continue
          <option value={satellite.id}>
            "{satellite.naming.name} ({satellite.naming.mission}) · {address}"
          </option>
        }
      </select>
    </label>
  </div>
}
