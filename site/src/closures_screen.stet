// The station's closures, and what each costs the satellites that this person may see.
import icons { Icon }
import extra/data_table { Column, column }
import ../../share/minutes { time_text }
import ../../src/account
import ../../src/closures { ClosureRow }
import ./closure_costs { CostList }
import ./closure_forms { ChangeClosure, ListClosure }
import ./failures_dialog { ReportFailures }
import ./layout { Shell }

view ClosuresScreen() at "/closures" in Shell {
  live me = await Server.account.me()
  live rows = await Server.closures.list()
  live table =
    data_table.table(@rows, row => row.id, columns(@me.is_staff), default_sort: "-downtime.start")
  var is_listing = false
  var changing_id: Text? = none
  var reporting_id: Text? = none

  <title>"Closures"</title>
  <main class="flow">
    <header>
      <hgroup>
        <h1>"Closures"</h1>
        <p>
          "A pass is counted on only up to its first closed minute, unless a report says that it worked."
        </p>
      </hgroup>
      if @me.is_staff {
        <button class="primary" on.click={@is_listing = true}>
          <Icon name={icons.plus}/>"List a closure"
        </button>
      }
    </header>
    <div class="stack">
      <data_table.Table
        table={@table}
        label="Closures"
        empty="No closures are listed."
        class="closures"
      >
        view cell(row, field) {
          match field {
            "downtime.start" => "{time_text(row.downtime.start)}"
            "downtime.end" => "{time_text(row.downtime.end)}"
            "reason" => "{row.reason}"
            "saver" => "{row.saver}"
            "cost" => {
              if row.cost is some(cost) {
                <CostList cost={cost} has_begun={row.has_begun}/>
              } else {
                <span class="muted">"Ended"</span>
              }
            }
            else => <ClosureButtons
              row={row}
              on.change={@changing_id = row.id}
              on.report={@reporting_id = row.id}
            />
          }
        }
      </data_table.Table>
      if @table.page_count > 1 { <data_table.Footer table={@table}/> }
    </div>
  </main>
  if @is_listing { <ListClosure on.close={@is_listing = false}/> }
  if @reporting_id is some(id) {
    <ReportFailures key={id} id={id} on.close={@reporting_id = none}/>
  }
  if @changing_id is some(id) {
    <ChangeClosure
      key={id}
      row={@rows.first_where(it => it.id == id)}
      on.close={@changing_id = none}
    />
  }
}

view ClosureButtons(row: ClosureRow, on.change, on.report) {
  live name = "the closure of {time_text(row.downtime.start)}"

  <span class="row-buttons">
    if row.has_begun {
      <button class="small" aria-label="Report passes of {@name}" on.click={on.report()}>
        "Report passes"
      </button>
    }
    <button class="ghost small" aria-label="Change {@name}" on.click={on.change()}>"Change"</button>
  </span>
}

fn columns(is_staff: Bool) -> List<Column> {
  var shown: List<Column> = [
    column("downtime.start", "Starts (UTC)", cell_class: "time"),
    column("downtime.end", "Ends (UTC)", cell_class: "time"),
    column("reason", "Reason", cell_class: "wrap"),
    column("saver", "Saved by", cell_class: "saver"),
    column(
      "cost",
      if is_staff { "Cost" } else { "Cost to your satellites" },
      cell_class: "cost-cell",
      has_data: false,
    ),
  ]

  if is_staff { shown.push(data_table.actions_column("Actions", width: 190)) }
  shown
}
