// The first screen, with every satellite that this person may see.
import icons { Icon }
import ../../src/satellites
import ./layout { Shell }
import ./satellite_forms { AddSatellite }

view BoardScreen() at "/" in Shell {
  live fleet = await Server.satellites.list()
  var is_adding = false

  <main class="flow">
    <header>
      <h1>"Satellites"</h1>
      <button class="primary" on.click={@is_adding = true}>
        <Icon name={icons.plus}/>
        "Add a satellite"
      </button>
    </header>
    <ul class="list">
      for satellite in @fleet { <li>{satellite.naming.name}</li> }
    </ul>
  </main>
  if @is_adding { <AddSatellite on.close={@is_adding = false}/> }
}
