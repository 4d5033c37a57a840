// A table of passes.
import extra/data_table { Column, column }
import ../../share/minutes { time_text }
import ../../src/schedule { PassRow }
import ./pass_marks { PassStatus }

// With `is_fleet`, the rows are of several satellites, and say which.
pub view PassTable(passes: List<PassRow>, is_fleet: Bool, is_newest_first: Bool, empty: Str) {
  live table = data_table.table(
    passes,
    pass => pass.id,
    columns(is_fleet),
    default_sort: if is_newest_first { "-slot.start" } else { "slot.start" },
  )

  if is_fleet {
    <div class="row"><data_table.Filter table={@table} field="satellite"/></div>
  }
  <data_table.Table table={@table} label="Passes" empty={empty} class="passes">
    view cell(pass, field) {
      match field {
        "slot.start" => {
          {time_text(pass.slot.start)}
          if pass.stage is :under_way { " " <span class="badge primary">"Under way"</span> }
        }
        "satellite" => "{pass.satellite}"
        "slot.minutes" => "{pass.slot.minutes} min"
        else => <PassStatus pass={pass}/>
      }
    }
  </data_table.Table>
  if not passes.is_empty() { <data_table.Footer table={@table}/> }
}

fn columns(is_fleet: Bool) -> List<Column> {
  [
    column("slot.start", "Starts (UTC)", cell_class: "starts"),
    column("satellite", "Satellite", filter: true, hidden: not is_fleet),
    column("slot.minutes", "Length"),
    column("stake", "Status", cell_class: "verdict"),
  ]
}
