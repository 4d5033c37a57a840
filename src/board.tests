import server/scenarios { TestClient }
import ../share/minutes { hour }
import ./main { play }
import ./passes { station }
import ./satellites { add_satellite, round_figures }

with scenarios

pub fn ranked_names(person: TestClient) -> List<Text> {
  person.send(Server.board.ranking()).standings.map(it => Text(it.naming.name))
}

test "the board is ranked by the time of overflow, and not by how full storage is" {
  play(() => {
    at = station()
    _ = add_satellite(at.ann, "Idle", round_figures(100, fill: 0))
    _ = add_satellite(at.ann, "Slow", round_figures(90, fill: 12))

    // Like Tern, this fills in ten hours, but it then loses data faster.
    fast = add_satellite(at.ann, "Fast", round_figures(0, fill: 240))
    expect ranked_names(at.ann) == ["Fast", "Tern", "Slow", "Idle"]

    _ = at.list(hour, satellite: fast)
    expect ranked_names(at.ann) == ["Tern", "Fast", "Slow", "Idle"]
  })
}
