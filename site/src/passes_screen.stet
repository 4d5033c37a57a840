// Every pass that this person may see.
import icons { Icon }
import ../../src/account
import ../../src/schedule
import ./layout { Shell }
import ./listing_forms { ListPass }
import ./pass_tabs { PassTab, PassTabs }

view PassesScreen(edit show: PassTab = :upcoming) at "/passes" in Shell {
  live me = await Server.account.me()
  live passes = await Server.schedule.list()
  var is_listing = false

  <title>"Passes"</title>
  <main class="flow">
    <header>
      <hgroup>
        <h1>"Passes"</h1>
        <p>"A past pass counts as nothing sent until an operator reports on it."</p>
      </hgroup>
      if @me.is_staff {
        <button class="primary" on.click={@is_listing = true}>
          <Icon name={icons.plus}/>
          "List a pass"
        </button>
      }
    </header>
    <div class="stack">
      <PassTabs passes={@passes} is_fleet={true} is_staff={@me.is_staff} show={edit @show}/>
    </div>
  </main>
  if @is_listing { <ListPass on.close={@is_listing = false}/> }
}
