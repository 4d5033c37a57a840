// Every pass that this person may see.
import ../../src/account
import ../../src/schedule
import ./layout { Shell }
import ./listing_forms { ListingButtons }
import ./pass_tabs { PassTab, PassTabs }

view PassesScreen(edit show: PassTab = :upcoming) at "/passes" in Shell {
  live me = await Server.account.me()
  live passes = await Server.schedule.list()

  <title>"Passes"</title>
  <main class="flow">
    <header>
      <hgroup>
        <h1>"Passes"</h1>
        <p>"A past pass counts as nothing sent until an operator reports on it."</p>
      </hgroup>
      if @me.is_staff { <ListingButtons/> }
    </header>
    <div class="stack">
      <PassTabs passes={@passes} is_fleet={true} is_staff={@me.is_staff} show={edit @show}/>
    </div>
  </main>
}
