// One satellite's forecast and passes.
import ../../share/period { Zoom }
import ../../src/account
import ../../src/detail
import ./figures_panel { FiguresPanel }
import ./forecast_panel { ForecastPanel, OutlookFigures }
import ./layout { Shell }
import ./listing_forms { ListingButtons }
import ./manage_panel { ManagePanel }
import ./pass_tabs { PassTab, PassTabs }
import ./representatives { RepresentativeAddress }
import ./satellite_forms { UpdateFigures }

view SatelliteScreen(
  id: Text,
  edit zoom: Zoom = :days,
  edit missed: Text? = none,
  edit show: PassTab = :upcoming,
) at "/satellites/{id}" in Shell {
  live me = await Server.account.me()
  live shown = await Server.detail.of(id, @zoom, @missed)
  live naming = @shown.standing.naming
  var is_updating = false

  <title>{@naming.name}</title>
  <main class="flow">
    <header>
      <hgroup>
        <h1>{@naming.name}</h1>
        <p>
          "{@naming.mission} · Represented by {@shown.standing.representative}"
          if @me.is_staff {
            <RepresentativeAddress id={@shown.listed.representative_id}/>
          }
        </p>
      </hgroup>
      if @shown.may_edit {
        <button class.primary={not @me.is_staff} on.click={@is_updating = true}>
          "Update the figures"
        </button>
      }
      if @me.is_staff { <ListingButtons chosen={id}/> }
    </header>
    <OutlookFigures shown={@shown}/>
    <ForecastPanel shown={@shown} is_staff={@me.is_staff} zoom={edit @zoom} missed={edit @missed}/>
    <section class="stack">
      <h2>"Passes"</h2>
      <PassTabs passes={@shown.passes} is_fleet={false} is_staff={@me.is_staff} show={edit @show}/>
    </section>
    <FiguresPanel id={id} history={@shown.entries} may_edit={@shown.may_edit}/>
    if @shown.may_remove {
      <ManagePanel
        satellite={@shown.listed}
        may_edit={@shown.may_edit}
        is_manager={@me.is_manager}
      />
    }
  </main>

  if @is_updating and @shown.entries.last() is some(latest) {
    <UpdateFigures id={id} latest={latest} on.close={@is_updating = false}/>
  }
}
