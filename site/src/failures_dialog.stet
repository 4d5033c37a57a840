// The dialog in which staff confirm that a closure's passes failed.
import calls
import extra/data_table { Column, column }
import widgets/toasts
import ../../share/minutes { time_text }
import ../../src/failures { Offer }
import ./form_parts { FormButtons, FormDialog }

pub view ReportFailures(id: Text, on.close) {
  live answer = Server.failures.offer(id)

  found = @answer else return

  <FormDialog title="Report passes as failed" on.close={on.close()}>
    if found is some(offer) {
      <Confirmation id={id} offer={offer} on.close={on.close()}/>
    } else {
      <p role="status">"That closure has been removed."</p>
      <button on.click={on.close()}>"Close"</button>
    }
  </FormDialog>
}

const columns: List<Column> = [
  column("slot.start", "Starts (UTC)", sortable: false),
  column("satellite", "Satellite", sortable: false),
  column("slot.minutes", "Length", sortable: false),
]

view Confirmation(id: Text, offer: Offer, on.close) {
  live decision = calls.deciding_on(offer.terms)
  live table =
    data_table.table(offer.passes.sorted_by(it => it.slot.start), pass => pass.id, columns)

  <form
    on.submit={
      count = await Server.failures.report(id, @decision.seen)
      toasts.show("Reported {count.with_noun("pass", "passes")} as failed.", kind: :success)
      await on.close()
    }
  >
    <p>
      "This takes the passes that are over, have no report and lie wholly inside the closure. "
      "Each gets a report of 0 minutes in your name, with the note “{offer.terms.reason}”."
    </p>
    <data_table.Table
      table={@table}
      label="Passes to report"
      empty="There are none."
      cards={false}
      class="passes"
    >
      view cell(pass, field) {
        match field {
          "slot.start" => "{time_text(pass.slot.start)}"
          "satellite" => "{pass.satellite}"
          else => "{pass.slot.minutes} min"
        }
      }
    </data_table.Table>
    if @table.page_count > 1 {
      <data_table.Footer table={@table} label="Pages of passes"/>
    }
    <FormButtons
      accept="Report them as failed"
      is_ready={not offer.passes.is_empty()}
      on.close={on.close()}
    />
  </form>
}
