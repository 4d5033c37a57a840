// The first screen, with every satellite that this person may see.
import icons { Icon }
import ../../share/minutes { time_text }
import ../../src/account { Me }
import ../../src/board { Board }
import ../../src/sample
import ./headlines { Headlines }
import ./layout { Shell }
import ./ranking { Ranking }
import ./satellite_forms { AddSatellite }

view BoardScreen() at "/" in Shell {
  live me = await Server.account.me()
  live shown = await Server.board.ranking()
  var is_adding = false

  <main class="flow">
    <header>
      <hgroup>
        <h1>
          if @me.is_staff { "All satellites" } else { "Your satellites" }
        </h1>
        <p>
          "{time_text(@shown.period.now)} UTC. The forecast takes every listed pass to work while the station is open."
        </p>
      </hgroup>
      <button class.primary={not @me.is_staff} on.click={@is_adding = true}>
        <Icon name={icons.plus}/>
        "Add a satellite"
      </button>
    </header>
    <Announcement board={@shown}/>
    if @shown.standings.is_empty() {
      <EmptyBoard me={@me}/>
    } else {
      <Headlines board={@shown}/>
      <Ranking board={@shown} is_staff={@me.is_staff}/>
    }
  </main>
  if @is_adding { <AddSatellite on.close={@is_adding = false}/> }
}

// The board's closures run to the end of its charts, which is three days from now.
view Announcement(board: Board) {
  now = board.period.now
  next = board.closures.first_where(it => not it.downtime.has_ended(now)) else return

  <div class="alert warning announcement" role="status">
    <Icon name={icons.calendar_off}/>
    <p>
      <a href="/closures">
        if next.downtime.start <= now {
          "The station is closed until {time_text(next.downtime.end)} UTC"
        } else {
          "The station will be closed from {next.downtime.words()} UTC"
        }
      </a>
      ": {next.reason}"
    </p>
  </div>
}

view EmptyBoard(me: Me) {
  <div class="empty">
    <Icon name={icons.satellite}/>
    <h2>"No satellites yet"</h2>
    if me.is_staff {
      <p>"They'll be ranked here as each mission's representative adds theirs."</p>
    } else {
      <p>
        "Add yours, with its storage size and how fast it fills. The station then lists its passes."
      </p>
    }
    if me.is_manager {
      <button class="primary" on.click={await Server.sample.load()}>"Load a sample fleet"</button>
    }
  </div>
}
