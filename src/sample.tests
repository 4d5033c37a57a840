import test_tabs
import server/scenarios
import ./board
import ./helpers/accounts { invited, signed_in }
import ./helpers/readings { ranked_names }
import ./helpers/requests { closing }
import ./helpers/times { plan_for }
import ./main { play }

test "only a manager loads the sample fleet, and only on an empty board" with scenarios {
  play(() => {
    (manager, ann, olga) = (signed_in("admin"), invited("ann"), invited("olga", :operator))
    for other in [copy ann, copy olga] {
      expect other.send(Server.sample.load()) fails e and e.kind is :forbidden
    }

    manager.send(Server.sample.load())
    expect manager.send(Server.sample.load()) fails e and e.message.contains("an empty board")
    expect ranked_names(olga) == ["Floe-2", "Aurora Scout", "Tundra-1", "Narwhal", "Firn-3"]
    expect ranked_names(ann).is_empty()
  })
}

test "no screen breaks when a manager presses things at random" with scenarios, test_tabs {
  set_time_limit(3m)
  play(() => {
    manager = signed_in("admin")
    manager.send(Server.sample.load())
    _ = manager.send(closing(plan_for(-600, 600)))
    first = copy manager.send(Server.board.ranking()).standings[0].id
    for address in ["/passes?show=unreported", "/satellites/{first}", "/closures"] {
      tab = manager.open_tab(address)
      tab.run_random_steps(40)
      tab.close()
    }
  })
}
