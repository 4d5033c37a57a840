// A table of passes.
import extra/data_table { Column, column }
import ../../share/minutes { time_text }
import ../../src/schedule { PassRow }
import ./pass_dialog { OpenPass }
import ./pass_marks { PassStatus }

// With `is_fleet`, the rows are of several satellites, and say which.
pub view PassTable(
  passes: List<PassRow>,
  is_fleet: Bool,
  is_staff: Bool,
  is_newest_first: Bool,
  empty: Str,
) {
  live table = data_table.table(
    passes,
    pass => pass.id,
    columns(is_fleet, is_staff, has_reports: passes.any(it => it.outcome is not none)),
    default_sort: if is_newest_first { "-slot.start" } else { "slot.start" },
  )

  if is_fleet {
    <div class="row"><data_table.Filter table={@table} field="satellite"/></div>
  }
  <data_table.Table table={@table} label="Passes" empty={empty} class="passes">
    view cell(pass, field) {
      match field {
        "slot.start" => {
          {time_text(pass.slot.start)}
          if pass.stage is :under_way { " " <span class="badge primary">"Under way"</span> }
        }
        "satellite" => "{pass.satellite}"
        "slot.minutes" => "{pass.slot.minutes} min"
        "status" => <PassStatus pass={pass}/>
        "reporter" => <ReportNote pass={pass}/>
        else => <OpenPass pass={pass}/>
      }
    }
  </data_table.Table>
  if not passes.is_empty() { <data_table.Footer table={@table}/> }
}

view ReportNote(pass: PassRow) {
  if pass.outcome is some(outcome) and not outcome.note.is_blank() { "{outcome.note} " }
  <span class="muted">{pass.reporter}</span>
}

fn columns(is_fleet: Bool, is_staff: Bool, has_reports: Bool) -> List<Column> {
  var shown: List<Column> = [column("slot.start", "Starts (UTC)", cell_class: "starts")]
  if is_fleet { shown.push(column("satellite", "Satellite", filter: true)) }
  shown.push(column("slot.minutes", "Length"))
  shown.push(column("status", "Status", has_data: false))
  if has_reports { shown.push(column("reporter", "Report", cell_class: "wrap")) }
  if is_staff { shown.push(data_table.actions_column("Actions", width: 96)) }
  shown
}
