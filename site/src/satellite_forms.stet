// The forms in which a representative describes a satellite.
import editing { Draft }
import ../../share/figures { Figures, Naming }
import ../../src/satellites { NewSatellite }
import ./form_parts { Field, FormButtons, FormDialog }

pub view AddSatellite(on.close) {
  var draft = Draft<NewSatellite>.blank()

  <FormDialog title="Add a satellite" on.close={on.close()}>
    <form
      edits={edit @draft}
      key={1}
      on.submit={
        _ = await Server.satellites.add(form)
        await on.close()
      }
    >
      <NamingFields naming={edit @draft.naming}/>
      <FigureFields figures={edit @draft.figures} if_blank="Leave it blank if storage is empty."/>
      <FormButtons accept="Add to the board" on.close={on.close()}/>
    </form>
  </FormDialog>
}

view NamingFields(edit naming: Draft<Naming>) {
  <div class="pair">
    <Field label="Satellite" value={edit @naming.name} required autofocus/>
    <Field label="Mission" value={edit @naming.mission} required/>
  </div>
}

view FigureFields(edit figures: Draft<Figures>, if_blank: Str) {
  <div class="pair">
    <Field label="Storage (GB)" inputmode="decimal" value={edit @figures.capacity} required/>
    <Field label="Fills at (GB a day)" inputmode="decimal" value={edit @figures.fill} required/>
    <Field
      label="Downlink (Mbit/s)"
      hint="100 Mbit/s sends 0.75 GB a minute."
      inputmode="decimal"
      value={edit @figures.downlink}
      required
    />
    <Field
      label="On board (GB)"
      hint={if_blank}
      inputmode="decimal"
      value={edit @figures.on_board}
    />
  </div>
}
