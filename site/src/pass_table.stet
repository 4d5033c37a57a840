// A table of passes.
import calls
import extra/data_table { Column, Query, column }
import widgets/toasts
import ../../share/minutes { time_text }
import ../../share/shown_pass { PassRow }
import ../../share/slots { Outcome }
import ../../src/passes
import ../../src/schedule
import ./pass_dialog
import ./pass_marks { PassStatus, ShortenedRemark, pass_name }

// With `is_fleet`, the rows are of several satellites, and say which.
pub view PassTable(
  passes: List<PassRow>,
  is_fleet: Bool,
  is_staff: Bool,
  is_newest_first: Bool,
  empty: Str,
) {
  var query = Query { page_size: if is_fleet { 25 } else { 10 } }
  live table = data_table.table(
    passes,
    pass => pass.id,
    columns(is_fleet, is_staff, has_reports: passes.any(it => it.outcome is not none)),
    @query,
    default_sort: if is_newest_first { "-slot.start" } else { "slot.start" },
    on.query: @query = value,
  )

  if is_fleet {
    <div class="row"><data_table.Filter table={@table} field="satellite"/></div>
  }
  <data_table.Table table={@table} label="Passes" empty={empty} class="passes">
    view cell(pass, field) {
      match field {
        "slot.start" => {
          <span>{time_text(pass.slot.start)}</span>
          if pass.stage is :under_way { " " <span class="badge primary">"Under way"</span> }
        }
        "satellite" => <a href="/satellites/{pass.satellite_id}">{pass.satellite}</a>
        "slot.minutes" => "{pass.slot.minutes} min"
        "status" => { <PassStatus pass={pass}/><ShortenedRemark pass={pass}/> }
        "note" => "{pass.outcome?.note else ""}"
        "reporter" => "{pass.reporter}"
        else => <PassButtons pass={pass}/>
      }
    }
  </data_table.Table>
  if not passes.is_empty() { <data_table.Footer table={@table}/> }
}

view PassButtons(pass: PassRow) {
  verb = match pass.stage {
    :upcoming => "Change"
    :under_way => "Shorten"
    :unreported => "Report"
    :reported => "Correct"
  }

  <span class="row-buttons">
    if pass.stage is :unreported { <AllWorked pass={pass}/> }
    <button
      class="small"
      class.ghost={pass.stage is not :unreported}
      aria-label="{verb} {pass_name(pass)}"
      on.click={pass_dialog.open(pass.id)}
    >
      {verb}
    </button>
  </span>
}

// Most passes work in full, so that takes one press.
view AllWorked(pass: PassRow) {
  live decision = calls.deciding_on(pass.reportable())

  <button
    class="small"
    aria-label="All worked: {pass_name(pass)}"
    on.click={
      name = pass_name(pass)
      await Server.passes.report(pass.id, @decision.seen, Outcome { worked: pass.slot.minutes })
      toasts.show("{name} is reported as worked in full.", kind: :success)
    }
  >
    "All worked"
  </button>
}

fn columns(is_fleet: Bool, is_staff: Bool, has_reports: Bool) -> List<Column> {
  var shown: List<Column> = [column("slot.start", "Starts (UTC)", cell_class: "starts")]
  if is_fleet { shown.push(column("satellite", "Satellite", filter: true)) }
  shown.push(column("slot.minutes", "Length"))
  shown.push(column("status", "Status", has_data: false))
  if has_reports {
    shown.push(column("note", "Note", cell_class: "wrap", has_data: false))
    shown.push(column("reporter", "Reported by", cell_class: "reporter"))
  }

  if is_staff { shown.push(data_table.actions_column("Actions", width: 190)) }
  shown
}
