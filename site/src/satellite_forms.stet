// The forms in which a representative describes a satellite.
import editing { Draft }
import router
import ../../share/figures { Figures, Naming }
import ../../share/minutes { Utc, time_text }
import ../../src/entries
import ../../src/records { Entry }
import ../../src/satellites { NewSatellite }
import ./form_parts { Field, FormButtons, FormDialog }

pub view AddSatellite(on.close) {
  var draft = Draft<NewSatellite>.blank()

  <FormDialog title="Add a satellite" on.close={on.close()}>
    <form
      edits={edit @draft}
      key={1}
      on.submit={
        id = await Server.satellites.add(form)
        router.push("/satellites/{id}")
      }
    >
      <NamingFields naming={edit @draft.naming}/>
      <FigureFields
        figures={edit @draft.first.figures}
        if_blank="Leave it blank if storage is empty."
      />
      <AsOfField as_of={edit @draft.first.as_of}/>
      <FormButtons accept="Add to the board" on.close={on.close()}/>
    </form>
  </FormDialog>
}

pub view UpdateFigures(id: Text, latest: Entry, on.close) {
  var draft = Draft.of(latest.figures.unchanged())

  <FormDialog title="Update the figures" on.close={on.close()}>
    <p class="muted">
      "For a change on the satellite, or a new reading. The past stays as it was."
    </p>
    <form
      edits={edit @draft}
      key={id}
      on.submit={
        await Server.entries.add(id, form)
        await on.close()
      }
    >
      <FigureFields figures={edit @draft.figures} if_blank="Leave it blank to keep the estimate."/>
      <AsOfField as_of={edit @draft.as_of}/>
      <FormButtons accept="Update" on.close={on.close()}/>
    </form>
  </FormDialog>
}

pub view CorrectFigures(id: Text, entry: Entry, on.close) {
  var draft = Draft.of(entry.figures)

  <FormDialog title="Correct the figures of {time_text(entry.from)}" on.close={on.close()}>
    <p class="muted">"For a mistake. The estimate is worked out again from that time."</p>
    <form
      edits={edit @draft}
      key={entry.id}
      on.submit={
        await Server.entries.correct(id, entry.id, form)
        await on.close()
      }
    >
      <FigureFields figures={edit @draft} if_blank="Leave it blank if there was no reading."/>
      <FormButtons accept="Save" on.close={on.close()}/>
    </form>
  </FormDialog>
}

view AsOfField(edit as_of: Draft<Utc?>) {
  <Field
    label="As of (UTC)"
    hint="Leave it blank to use the present time."
    type="datetime-local"
    value={edit @as_of}
  />
}

pub view NamingFields(edit naming: Draft<Naming>) {
  <div class="pair">
    <Field label="Satellite" value={edit @naming.name} required autofocus/>
    <Field label="Mission" value={edit @naming.mission} required/>
  </div>
}

view FigureFields(edit figures: Draft<Figures>, if_blank: Str) {
  <div class="pair">
    <Field label="Storage (GB)" inputmode="decimal" value={edit @figures.capacity} required/>
    <Field label="Fills at (GB a day)" inputmode="decimal" value={edit @figures.fill} required/>
    <Field
      label="Downlink (Mbit/s)"
      hint="100 Mbit/s sends 0.75 GB a minute."
      inputmode="decimal"
      value={edit @figures.downlink}
      required
    />
    <Field
      label="On board (GB)"
      hint={if_blank}
      inputmode="decimal"
      value={edit @figures.on_board}
    />
  </div>
}
