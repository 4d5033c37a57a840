// What a satellite's representative has said about it, with the newest first.
import calls
import extra/data_table { Column, column }
import widgets/dialog
import ../../share/minutes { time_text }
import ../../share/wording { quantity_text }
import ../../src/entries
import ../../src/records { Entry }
import ./satellite_forms { CorrectFigures }

pub view FiguresPanel(id: Text, history: List<Entry>, may_edit: Bool) {
  live table = data_table.table(history.reversed(), entry => entry.id, columns(may_edit))
  var correcting_id: Text? = none

  <section class="stack">
    <h2>"Figures"</h2>
    <data_table.Table table={@table} label="Figures" class="figures">
      view cell(entry, field) {
        match field {
          "from" => "{time_text(entry.from)}"
          "figures.capacity" => "{quantity_text(entry.figures.capacity)} GB"
          "figures.fill" => "{quantity_text(entry.figures.fill)} GB a day"
          "figures.downlink" => "{quantity_text(entry.figures.downlink)} Mbit/s"
          "figures.on_board" => {
            if entry.figures.on_board is some(reading) {
              "{quantity_text(reading)} GB"
            } else {
              <span class="muted">"No reading"</span>
            }
          }
          else => {
            <EntryButtons
              id={id}
              entry={entry}
              is_only={history.size == 1}
              on.correct={@correcting_id = entry.id}
            />
          }
        }
      }
    </data_table.Table>
    if @table.page_count > 1 {
      <data_table.Footer table={@table} label="Pages of figures"/>
    }
  </section>
  if history.first_where(it => it.id == @correcting_id) is some(entry) {
    <CorrectFigures id={id} entry={entry} on.close={@correcting_id = none}/>
  }
}

view EntryButtons(id: Text, entry: Entry, is_only: Bool, on.correct) {
  live decision = calls.deciding_on(entry)
  live name = "the figures of {time_text(entry.from)}"

  <span class="row-buttons">
    <button class="ghost small" aria-label="Correct {@name}" on.click={on.correct()}>
      "Correct"
    </button>
    if not is_only {
      <button
        class="ghost small"
        aria-label="Remove {@name}"
        on.click={
          is_sure = await dialog.confirm(
            "Remove {@name}?",
            detail: "The estimate is worked out again without them.",
            accept: "Remove them",
            is_destructive: true,
          )
          if is_sure { await Server.entries.remove(id, @decision.seen) }
        }
      >
        "Remove"
      </button>
    }
  </span>
}

fn columns(may_edit: Bool) -> List<Column> {
  var shown: List<Column> = [
    column("from", "From (UTC)", sortable: false),
    column("figures.capacity", "Storage", sortable: false),
    column("figures.fill", "Fills at", sortable: false),
    column("figures.downlink", "Downlink", sortable: false),
    column("figures.on_board", "On board", sortable: false),
  ]

  if may_edit { shown.push(data_table.actions_column("Actions", width: 190)) }
  shown
}
