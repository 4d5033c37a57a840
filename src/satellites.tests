import test_tabs { BrowserTab, css }
import server/scenarios { TestClient, anonymous, becomes_true, kill, start }
import ../share/figures { Name }
import ./board
import ./helpers/accounts { id_of, invited, signed_in }
import ./helpers/requests { reporting, seen_by }
import ./helpers/stations { add_satellite, station }
import ./main { play }
import ./people
import ./schedule

with scenarios

fn names_seen_by(person: TestClient) -> List<Text> {
  person.send(Server.satellites.list()).map(it => Text(it.naming.name))
}

test "representatives see only their own satellites, and operators see them all" {
  play(() => {
    (ann, bo, olga) = (invited("ann"), invited("bo"), invited("olga", :operator))
    _ = add_satellite(ann, "Swan")
    _ = add_satellite(bo, "Skua")
    expect names_seen_by(ann) == ["Swan"] and names_seen_by(bo) == ["Skua"]
    expect names_seen_by(olga) == ["Skua", "Swan"]
    expect anonymous().send(Server.satellites.list()) fails e and e.kind is :signed_out
  })
}

test "a satellite is added once, even if it's sent again after the server is killed" {
  play(() => {
    ann = invited("ann")
    same_call = ann.with_header("idempotency-key", "k1")
    _ = add_satellite(same_call, "Swan")
    kill()
    start([])
    _ = add_satellite(same_call, "Swan")
    expect names_seen_by(ann) == ["Swan"]
  })
}

test "one account can add a large constellation, but can't flood the staff's board" {
  set_time_limit(2m)
  play(() => {
    (ann, bo) = (invited("ann"), invited("bo"))
    ids = List.filled_by(200, i => add_satellite(ann, Name("Dove {i}")))
    expect add_satellite(ann, "One more") fails e
      and e.message == "An account can add up to 200 satellites."
    _ = add_satellite(bo, "Skua")

    ann.send(Server.satellites.remove(seen_by(ann, ids[0])))
    _ = add_satellite(ann, "One more")
    expect signed_in("admin").send(Server.board.ranking()).standings.size == 201
  })
}

fn fill_in_swan(tab: BrowserTab) {
  tab.click("Add a satellite")
  tab.type("Satellite", "Swan")
  tab.type("Mission", "Ice Watch")
  tab.type("Storage (GB)", "100")
  tab.type("Fills at (GB a day)", "144")
  tab.type("Downlink (Mbit/s)", "400")
}

test "a representative adds a satellite, and is told of each mistake" with test_tabs {
  play(() => {
    tab = invited("ann").open_tab("/")
    fill_in_swan(tab)
    tab.type("Storage (GB)", "0")
    tab.click("Add to the board")
    expect tab.is_visible("Enter from 0.01 to 1,000,000 GB.")

    tab.type("Storage (GB)", "100")
    tab.type("On board (GB)", "100.01")
    tab.click("Add to the board")
    expect tab.has_text(css("form"), "There can't be more on board than the storage holds.")

    tab.type("On board (GB)", "40")
    tab.type("As of (UTC)", "2027-03-01T09:30")
    tab.click("Add to the board")
    expect tab.has_text(css("form"), "That time hasn't come yet. It's Mon 1 Mar 09:00 UTC.")

    tab.type("As of (UTC)", "2027-03-01T07:00")
    tab.click("Add to the board")
    expect tab.title() == "Swan" and tab.is_visible("52 GB of 100 GB")
  })
}

test "a representative renames a satellite, and then removes it with its passes" with test_tabs {
  play(() => {
    at = station()
    at.olga.send(reporting(at.olga, at.list_late(-60), 5))
    kept = at.list(60, satellite: add_satellite(at.ann, "Skua"))
    tab = at.ann.open_tab("/satellites/{at.satellite}")
    expect not tab.is_visible("Hand over")
    tab.click("Rename")
    tab.type("Satellite", "Swan-2")
    tab.click("Save")
    expect names_seen_by(at.olga) == ["Skua", "Swan-2"]

    tab.click("Remove the satellite")
    tab.click("Remove it")
    expect tab.address() == "/" and tab.texts(css(".standing h3")) == ["Skua"]
    expect at.olga.send(Server.schedule.list()).map(row => row.id) == [kept]
  })
}

test "a satellite that's handed over leaves one representative's screen for another's"
    with test_tabs {
  play(() => {
    (at, bo) = (station(), invited("bo"))
    id = at.list(60)
    (anns, tab) = (
      at.ann.open_tab("/satellites/{at.satellite}"),
      signed_in("admin").open_tab("/satellites/{at.satellite}"),
    )
    expect not tab.is_visible("Rename")
    tab.click("Hand over")
    tab.type("New representative", "bo (bo@example.com)")
    tab.click("Hand it over")
    expect tab.is_visible("Ice Watch · Represented by bo · bo@example.com")
    expect becomes_true(5s, () => anns.is_visible("That satellite isn't on your board."))
    expect at.ann.send(Server.schedule.one(id)) is none
    expect bo.send(Server.schedule.list()).map(row => row.id) == [id]
  })
}

// Names can't be unique, as a refusal would tell a representative of another's satellite. An
// address is the one thing that a stranger can't copy.
test "staff see whose address is behind a satellite, whatever names it has been given"
    with test_tabs {
  play(() => {
    (at, manager) = (station(), signed_in("admin"))
    name = each("Swan", "Sw\u{430}n", "Swan (Ice Watch) · ann@example.com")
    copied = add_satellite(invited("eve"), Name(name))
    for (id, address) in [(copy at.satellite, "ann@example.com"), (copied, "eve@example.com")] {
      tab = manager.open_tab("/satellites/{id}")
      expect tab.texts(css("hgroup p"))[0].ends_with(" · {address}")
      tab.click("List a pass")
      expect tab.texts(css("option[value='{id}']"))[0].ends_with(" · {address}")
    }
  })
}

test "a satellite is only handed to someone who can sign in, by a manager who saw whose it was" {
  play(() => {
    (at, manager, _) = (station(), signed_in("admin"), invited("bo"))
    (seen, bo_id) = (seen_by(manager, at.satellite), id_of(manager, "bo"))
    for other in [copy at.ann, copy at.olga] {
      expect other.send(Server.satellites.hand_over(seen, bo_id)) fails e and e.kind is :forbidden
    }

    manager.send(Server.people.invite("cy", "cy@example.com", :representative))
    _ = manager.send(Server.people.set_disabled(bo_id, true))
    for id in [bo_id, id_of(manager, "cy"), "nobody"] {
      expect manager.send(Server.satellites.hand_over(seen, id)) fails e
        and e.message == "Choose someone who can sign in."
    }

    manager.send(Server.satellites.hand_over(seen, id_of(manager, "olga")))
    expect manager.send(Server.satellites.remove(seen)) fails e and e.code == "changed_elsewhere"
    expect manager.send(Server.satellites.hand_over(seen, id_of(manager, "ann"))) fails e
      and e.code == "changed_elsewhere"
  })
}

test "an operator can't rename or remove someone's satellite, but a manager can remove it"
    with test_tabs {
  play(() => {
    at = station()
    seen = seen_by(at.olga, at.satellite)
    renaming = Edit.of(seen.value.naming, Naming { name: "Mine", mission: "Mine" })
    expect at.olga.send(Server.satellites.rename(at.satellite, renaming)) fails e
      and e.kind is :forbidden
    expect at.olga.send(Server.satellites.remove(seen)) fails e and e.kind is :forbidden
    expect not at.olga.open_tab("/satellites/{at.satellite}").is_visible("Remove the satellite")

    signed_in("admin").send(Server.satellites.remove(seen))
    expect at.list(60) fails e and e.message == "That satellite isn't on your board."
  })
}

test "a satellite isn't renamed from a screen that's out of date" {
  play(() => {
    at = station()
    seen = copy seen_by(at.ann, at.satellite).value.naming
    _ = at.ann.send(Server.satellites.rename(at.satellite, Edit.of(seen, Naming {
      ..seen,
      name: "Auk",
    })))

    stale =
      Server.satellites.rename(at.satellite, Edit.of(seen, Naming { ..seen, mission: "Thaw" }))
    expect at.ann.send(stale) fails e and e.code == "changed_elsewhere"
    expect seen_by(at.ann, at.satellite).value.naming
      == Naming { name: "Auk", mission: "Ice Watch" }
  })
}
