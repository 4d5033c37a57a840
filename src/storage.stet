// A satellite's onboard storage, and what a stretch of time does to it.
import ../share/amounts { Grains }
import ../share/figures { Figures }

// A stretch of time at steady rates, in which the satellite observes `collected`, and the station
// could take `offered`.
pub data Flow { collected: Grains, offered: Grains }

// `lost` is all that has overflowed so far.
pub type Storage {
  pub readonly capacity: Grains,
  pub readonly backlog: Grains = 0,
  pub readonly lost: Grains = 0,
}
  // The backlog never falls below zero or rises above capacity.
  claim 0 <= @backlog <= @capacity

pub fn Storage.empty() -> Storage { Storage { capacity: 0 } }

pub fn Storage.after(self, flow: Flow) -> Storage {
  spec wanted = @backlog + flow.collected - flow.offered
  claim result.capacity == @capacity
  claim result.backlog == max(0, min(wanted, @capacity))
  claim result.lost == @lost + max(0, wanted - @capacity)

  // Data never vanishes. What isn't on board or counted as lost was sent, which is no more than the
  // station could take. And nothing is counted as lost while there's room for it.
  spec sent = @backlog + flow.collected - result.backlog - (result.lost - @lost)
  claim 0 <= sent <= flow.offered
  claim result.lost == @lost or result.backlog == @capacity

  @holding(max(0, @backlog + flow.collected - flow.offered), @capacity)
}

// Gives storage a new size. A `reading` from the satellite takes the place of the estimate.
pub fn Storage.refitted(self, capacity: Grains, reading: Grains?) -> Storage {
  spec held = reading else @backlog
  claim result.capacity == capacity and result.backlog == min(held, capacity)
  claim result.backlog + result.lost == held + @lost

  @holding(reading else @backlog, capacity)
}

pub fn Storage.given(self, figures: Figures) -> Storage {
  reading = figures.on_board.map(amount => amounts.from_gigabytes(amount))
  @refitted(amounts.from_gigabytes(figures.capacity), reading)
}

fn Storage.holding(self, amount: Grains, capacity: Grains) -> Storage {
  backlog = min(amount, capacity)
  Storage { capacity, backlog, lost: @lost + (amount - backlog) }
}

test "storage fills, overflows and empties" {
  half_full = Storage.empty().refitted(100, 50)
  overflowed = half_full.after(Flow { collected: 80, offered: 0 })
  expect (overflowed.backlog, overflowed.lost) == (100, 30)
  emptied = overflowed.after(Flow { collected: 10, offered: 500 })
  expect (emptied.backlog, emptied.lost) == (0, 30)
}

test "filling exactly to the brim loses nothing" {
  expect Storage.empty().refitted(100, 50).after(Flow { collected: 50, offered: 0 }).lost == 0
}

test "what no longer fits in a smaller storage is lost" {
  shrunk = Storage.empty().refitted(100, 90).refitted(60, none)
  expect (shrunk.backlog, shrunk.lost) == (60, 30)
}
