// One satellite's forecast and passes.
import icons { Icon }
import ../../share/period { Zoom }
import ../../src/account
import ../../src/detail
import ./forecast_panel { ForecastPanel, OutlookFigures }
import ./layout { Shell }
import ./listing_forms { ListPass }
import ./pass_tabs { PassTab, PassTabs }

view SatelliteScreen(
  id: Text,
  edit zoom: Zoom = :days,
  edit missed: Text? = none,
  edit show: PassTab = :upcoming,
) at "/satellites/{id}" in Shell {
  live me = await Server.account.me()
  live shown = await Server.detail.of(id, @zoom, @missed)
  live naming = @shown.standing.naming
  var is_listing = false

  <title>{@naming.name}</title>
  <main class="flow">
    <header>
      <hgroup>
        <h1>{@naming.name}</h1>
        <p>"{@naming.mission} · Represented by {@shown.standing.representative}"</p>
      </hgroup>
      if @me.is_staff {
        <button class="primary" on.click={@is_listing = true}>
          <Icon name={icons.plus}/>
          "List a pass"
        </button>
      }
    </header>
    <OutlookFigures shown={@shown}/>
    <ForecastPanel shown={@shown} is_staff={@me.is_staff} zoom={edit @zoom} missed={edit @missed}/>
    <section class="stack">
      <h2>"Passes"</h2>
      <PassTabs passes={@shown.passes} is_fleet={false} is_staff={@me.is_staff} show={edit @show}/>
    </section>
  </main>
  if @is_listing { <ListPass chosen={id} on.close={@is_listing = false}/> }
}
