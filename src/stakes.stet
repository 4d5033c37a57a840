// What's at stake in each pass, which is how much more data is lost if it alone is missed.
//
// Replaying the future without each pass in turn would take the square of their number. So this
// walks backward once to sum up what follows each flow, and then forward once.
import ../share/amounts { Grains }
import ./storage { Flow, Storage }

// The data that overflows during `flows`, from a given backlog. This is the plain definition.
pub spec fn loss(capacity: Int, backlog: Int, flows: [Flow]) -> Int {
  first = flows.first() else return 0
  wanted = backlog + first.collected - first.offered
  max(0, wanted - capacity) + loss(capacity, max(0, min(wanted, capacity)), flows[1..])
}

// The same, if the station takes nothing during the flow at `missed`.
pub spec fn loss_missing(capacity: Int, backlog: Int, flows: [Flow], missed: Int) -> Int {
  first = flows.first() else return 0
  wanted = backlog + first.collected - (if missed == 0 { 0 } else { first.offered })
  left = max(0, min(wanted, capacity))
  max(0, wanted - capacity)
    + if missed == 0 {
      loss(capacity, left, flows[1..])
    } else {
      loss_missing(capacity, left, flows[1..], missed - 1)
    }
}

// The highest backlog from which `flows` lose no more than they would from empty.
spec fn safe_level(capacity: Int, flows: [Flow]) -> Int {
  first = flows.first() else return capacity
  max(0, min(safe_level(capacity, flows[1..]) - first.collected + first.offered, capacity))
}

// Every grain above the safe level is lost sooner or later.
proof fn excess_is_lost(capacity: Int, backlog: Int, flows: [Flow]) {
  require 0 <= backlog <= capacity
  claim 0 <= safe_level(capacity, flows) <= capacity
  claim loss(capacity, backlog, flows)
    == loss(capacity, 0, flows) + max(0, backlog - safe_level(capacity, flows))

  if flows.size > 0 {
    change = flows[0].collected - flows[0].offered
    excess_is_lost(capacity, max(0, min(backlog + change, capacity)), flows[1..])
    excess_is_lost(capacity, max(0, min(change, capacity)), flows[1..])
  }
}

// Gives the safe level for what follows each flow.
fn safe_levels(capacity: Grains, flows: [Flow]) -> List<Int> {
  claim result.size == flows.size
  claim every i in 0..flows.size { result[i] == safe_level(capacity, flows[i + 1..]) }

  var levels = List.filled(flows.size, 0), level: Int = capacity
  for i in reverse 0..flows.size {
    invariant levels.size == flows.size and level == safe_level(capacity, flows[i..])
    invariant every j in i..flows.size { levels[j] == safe_level(capacity, flows[j + 1..]) }

    levels[i] = level
    level = (level - flows[i].collected + flows[i].offered).clamp(0, capacity)
  }

  levels
}

// Gives the stake in each of the flows that `start` goes through.
pub fn stakes(start: Storage, flows: [Flow]) -> List<Grains> {
  claim result.size == flows.size
  claim every i in 0..flows.size {
    result[i]
      == loss_missing(start.capacity, start.backlog, flows, i)
        - loss(start.capacity, start.backlog, flows)
  }

  levels = safe_levels(start.capacity, flows)
  var found = List<Grains>(), held = start
  for i, flow in flows {
    invariant found.size == i and held.capacity == start.capacity
    invariant every j in 0..i {
      found[j]
        == loss_missing(start.capacity, start.backlog, flows, j)
          - loss(start.capacity, start.backlog, flows)
    }

    invariant every j in i..flows.size {
      loss_missing(start.capacity, start.backlog, flows, j)
          - loss(start.capacity, start.backlog, flows)
        == loss_missing(start.capacity, held.backlog, flows[i..], j - i)
          - loss(start.capacity, held.backlog, flows[i..])
    }

    (made, missed) = (held.after(flow), held.after(Flow { ..flow, offered: 0 }))
    proof excess_is_lost(start.capacity, made.backlog, flows[i + 1..])
    proof excess_is_lost(start.capacity, missed.backlog, flows[i + 1..])
    found.push(doomed(missed, levels[i]) - doomed(made, levels[i]))
    held = made
  }

  found
}

// What's lost already, and what will be because the backlog is above the safe level.
fn doomed(held: Storage, level: Int) -> Int { held.lost + max(0, held.backlog - level) }

test "a pass is at stake only if a later one comes too late to make up for it" {
  (gap, pass) = (Flow { collected: 30, offered: 0 }, Flow { collected: 0, offered: 100 })
  long_gap = Flow { collected: 90, offered: 0 }
  start = Storage.empty().refitted(100, 0)
  expect stakes(start, [gap, pass, gap, pass, long_gap, pass]) == [0, 0, 0, 20, 0, 0]
  expect stakes(start, []).is_empty()
}
