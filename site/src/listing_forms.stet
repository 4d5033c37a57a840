// The forms in which an operator lists passes.
import widgets/toasts
import ../../src/passes
import ../../src/satellites
import ./form_parts { Field, FormButtons, FormDialog }

// `chosen` is the id of the satellite to begin with.
pub view ListPass(chosen: Str = "", on.close) {
  <FormDialog title="List a pass" on.close={on.close()}>
    // allow(unchecked-edit): It adds a pass, and only suggests which satellite's.
    <form
      on.submit={
        _ = await Server.passes.add(form)
        toasts.show("The pass is listed.", kind: :success)
        await on.close()
      }
    >
      <SatelliteChoice chosen={chosen}/>
      <div class="pair">
        <Field label="Starts (UTC)" name="start" type="datetime-local" required/>
        <Field label="Length (minutes)" name="minutes" inputmode="numeric" required/>
      </div>
      <label><input type="checkbox" name="is_past"/> "It's already over, and wasn't listed"</label>
      <FormButtons accept="List it" on.close={on.close()}/>
    </form>
  </FormDialog>
}

view SatelliteChoice(chosen: Str) {
  live fleet = Server.satellites.list()

  <div>
    <label>
      "Satellite"
      <select name="satellite_id" value={chosen} required autofocus>
        <option value="">"Choose one"</option>
        for satellite in @fleet else [] {
          <option value={satellite.id}>
            "{satellite.naming.name} ({satellite.naming.mission})"
          </option>
        }
      </select>
    </label>
  </div>
}
