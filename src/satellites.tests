import test_tabs { BrowserTab, css }
import server/scenarios { TestClient, anonymous, kill, start }
import ../share/figures { Figures, FillRate, Name, OnBoard }
import ./account { joined }
import ./main { play }
import ./people { invited }

with scenarios

// These are easy to follow by hand. Storage holds 100 GB, 144 GB a day is 0.1 GB a minute or 6 an
// hour, and 400 Mbit/s sends 3 GB a minute.
pub fn round_figures(on_board: OnBoard? = none, fill: FillRate = 144) -> Figures {
  Figures { capacity: 100, fill, downlink: 400, on_board }
}

pub fn add_satellite(owner: TestClient, name: Name, figures: Figures = round_figures()) -> Text {
  naming = Naming { name, mission: "Ice Watch" }
  owner.send(Server.satellites.add(NewSatellite { naming, first: Update { figures } }))
}

fn names_seen_by(person: TestClient) -> List<Text> {
  person.send(Server.satellites.list()).map(it => Text(it.naming.name))
}

test "representatives see only their own satellites, and operators see them all" {
  play(() => {
    (ann, bo, (olga, _)) = (joined("ann"), joined("bo"), invited("olga", :operator))
    _ = add_satellite(ann, "Tern")
    _ = add_satellite(bo, "Skua")
    expect names_seen_by(ann) == ["Tern"] and names_seen_by(bo) == ["Skua"]
    expect names_seen_by(olga) == ["Skua", "Tern"]
    expect anonymous().send(Server.satellites.list()) fails e and e.kind is :signed_out
  })
}

test "a satellite is added once, even if it's sent again after the server is killed" {
  play(() => {
    ann = joined("ann")
    same_call = ann.with_header("idempotency-key", "k1")
    _ = add_satellite(same_call, "Tern")
    kill()
    start([])
    _ = add_satellite(same_call, "Tern")
    expect names_seen_by(ann) == ["Tern"]
  })
}

fn fill_in_tern(tab: BrowserTab) {
  tab.click("Add a satellite")
  tab.type("Satellite", "Tern")
  tab.type("Mission", "Ice Watch")
  tab.type("Storage (GB)", "100")
  tab.type("Fills at (GB a day)", "144")
  tab.type("Downlink (Mbit/s)", "400")
}

test "a representative adds a satellite, and is told of each mistake" with test_tabs {
  play(() => {
    tab = joined("ann").open_tab("/")
    fill_in_tern(tab)
    tab.type("Storage (GB)", "0")
    tab.click("Add to the board")
    expect tab.is_visible("Enter from 0.01 to 1,000,000 GB.")

    tab.type("Storage (GB)", "100")
    tab.type("On board (GB)", "100.01")
    tab.click("Add to the board")
    expect tab.has_text(css("form"), "There can't be more on board than the storage holds.")

    tab.type("On board (GB)", "40")
    tab.type("As of (UTC)", "2027-03-01T09:30")
    tab.click("Add to the board")
    expect tab.has_text(css("form"), "That time hasn't come yet. It's Mon 1 Mar 09:00 UTC.")

    tab.type("As of (UTC)", "2027-03-01T07:00")
    tab.click("Add to the board")
    expect tab.title() == "Tern" and tab.is_visible("52 GB of 100 GB")
  })
}
