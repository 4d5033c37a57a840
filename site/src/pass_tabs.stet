// Passes, sorted into tabs by what they need.
import widgets/tabs
import ../../share/shown_pass { PassRow }
import ../../src/schedule
import ./pass_table { PassTable }

pub table PassTab | label: Str   | empty: Str {
  upcoming        | "Upcoming"   | "No passes are coming up."
  critical        | "Can't miss" | "Any one pass could be missed without losing more data."
  unreported      | "No report"  | "Every past pass has been reported on."
  reported        | "Reported"   | "No pass of the last 30 days has been reported on."
}

fn PassTab.shows(self, pass: PassRow) -> Bool {
  match self {
    :upcoming => pass.stage.is_coming()
    :critical => pass.stake is not none
    :unreported => pass.stage is :unreported
    :reported => pass.stage is :reported
  }
}

pub view PassTabs(passes: List<PassRow>, is_fleet: Bool, is_staff: Bool, edit show: PassTab) {
  <tabs.Tabs
    id="passes"
    aria-label="Passes"
    items={PassTab.all}
    selected={@show}
    on.select={@show = value}
  >
    view label(tab) {
      "{tab.label} " <span class="count">"{passes.count(it => tab.shows(it))}"</span>
    }
  </tabs.Tabs>
  <tabs.Panel id="passes" class="stack">
    <PassTable
      key={@show}
      passes={passes.filter(it => @show.shows(it))}
      is_fleet={is_fleet}
      is_staff={is_staff}
      is_newest_first={@show is :unreported | :reported}
      empty={@show.empty}
    />
  </tabs.Panel>
}
