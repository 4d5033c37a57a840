// What a closure costs, which is how much more is lost with it than without.
import fields
import ../share/amounts { Grains }
import ../share/minutes { minute_of }
import ./access { Caller, Opened }
import ./basis { Basis }
import ./model { Replay, covers }
import ./records { Downtimes }
import ./state { Closures, State, are_downtimes, downtimes }
import ./timeline { Timeline }
import ./tracking { Tracked, is_saved_replay, track }

// What it costs one satellite, and when that next overflows with it.
pub data Toll { key satellite_id: Text, satellite: Text, amount: Grains, overflows_at: Int? }

// `tolls` has each satellite that it costs anything, with the dearest first, and ties by name.
pub data Cost { total: Grains, tolls: List<Toll> }

pub Cost is fields.Fields

// The claims below compare with the closures but for `id`, so they have to name this call. A claim
// knows nothing of a call that may not return, as this one could run out of memory. Wrapped in an
// optional, it's none in just that case.
fn downtimes_beside(closures: Closures, id: Str) -> Downtimes? { downtimes(closures, except: id) }

// The satellite loses just that much more than it would without the saved closure `id`.
spec fn Toll.is_true_in(self, db: State, id: Str, now: Moment) -> Bool {
  any replay: Replay {
    is_saved_replay(replay, db, @satellite_id, minute_of(now))
      and downtimes_beside(db.closures, id) is some(others)
      and @is_true_of(replay, others)
  }
}

spec fn Toll.is_true_of(self, replay: Replay, others: Downtimes) -> Bool {
  opaque

  replay.entries.size > 0
    and @amount == replay.cost_beside(others)
    and replay.is_next_overflow(@overflows_at)
}

// It has the toll on each satellite that the caller may see, unless that's nothing, and no other.
pub spec fn Cost.is_true_in(self, db: State, asking: Caller, id: Str, now: Moment) -> Bool {
  opaque

  (every it in @tolls {
    asking.may_see(db, it.satellite_id) and it.is_true_in(db, id, now)
  })
    and (every satellite_id: Text {
      if asking.may_see(db, satellite_id) {
        any it: Toll {
          it.satellite_id == satellite_id
            and it.is_true_in(db, id, now)
            and (it.amount == 0 or @tolls.has(it))
        }
      }
    })
    and @is_tidy()
}

// Each satellite comes once, with the dearest first and ties by name, and they add up to the total.
pub spec fn Cost.is_tidy(self) -> Bool {
  @total == @tolls.sum(it => it.amount)
    and (every it in @tolls { it.amount > 0 })
    and every j in 0..@tolls.size {
      every i in 0..j {
        (above, below) = (@tolls[i], @tolls[j])
        above.satellite_id != below.satellite_id
          and (above.amount > below.amount
            or (above.amount == below.amount and above.satellite <= below.satellite))
      }
    }
}

pub fn saved_cost(db: State, asking: Caller, id: Str, now: Moment) -> Cost {
  claim result.is_true_in(db, asking, id, now)

  saved_costs(db, asking, [Text(id)], now)[0]
}

// Gives the cost of each of these closures, and tracks each satellite just once.
pub fn saved_costs(db: State, asking: Caller, ids: [Text], now: Moment) -> List<Cost> {
  claim result.size == ids.size
  claim every i, cost in result { cost.is_true_in(db, asking, ids[i], now) }

  fleet = access.fleet(db, asking)
  by_satellite = tolls_by_satellite(db, fleet, ids, now)
  prove by_satellite.size == fleet.size
  prove every at, tolls in by_satellite {
    tolls.size == ids.size and every i, it in tolls {
      it.satellite_id == fleet[at].id and it.is_true_in(db, ids[i], now)
    }
  }

  found = costs_from(by_satellite, ids.size)
  prove every i, cost in found { cost.is_true_in(db, asking, ids[i], now) } by {
    is_true_of_saved(cost, column(by_satellite, i), fleet, db, asking, ids[i], now)
  }

  found
}

// Each satellite has a toll for each of `count` closures.
fn costs_from(by_satellite: [List<Toll>], count: Size) -> List<Cost> {
  proved require every tolls in by_satellite { tolls.size == count }
  proved require every at in 0..count { are_distinct(column(by_satellite, at)) }
  claim result.size == count and every at, cost in result { cost.sums_up(column(by_satellite, at)) }

  List.filled_by(count, at => summed(by_satellite.map(tolls => tolls[at])))
}

spec fn column(by_satellite: [List<Toll>], at: Int) -> [Toll] {
  require every tolls in by_satellite { 0 <= at < tolls.size }

  by_satellite.map(tolls => tolls[at])
}

spec fn are_distinct(all: [Toll]) -> Bool {
  every j in 0..all.size {
    every i in 0..j { all[i].satellite_id != all[j].satellite_id }
  }
}

proof fn is_true_of_saved(
  cost: Cost,
  tolls: [Toll],
  fleet: [Opened],
  db: State,
  asking: Caller,
  id: Str,
  now: Moment,
) {
  require identical(fleet, access.fleet(db, asking)) and tolls.size == fleet.size
  require every i, it in tolls {
    it.satellite_id == fleet[i].id and it.is_true_in(db, id, now)
  }

  require cost.sums_up(tolls)
  claim cost.is_true_in(db, asking, id, now)
}

spec fn Cost.sums_up(self, all: [Toll]) -> Bool {
  @is_tidy()
    and (every it in @tolls { all.has(it) })
    and every it in all { it.amount == 0 or @tolls.has(it) }
}

fn summed(all: [Toll]) -> Cost {
  proved require are_distinct(all)
  claim result.sums_up(all)

  tolls = all.filter(it => it.amount > 0).sorted_by(it => (-it.amount, it.satellite[..]))
  Cost { total: tolls.sum(it => it.amount), tolls }
}

pub fn tolls_by_satellite(
  db: State,
  fleet: [Opened],
  ids: [Text],
  now: Moment,
) -> List<List<Toll>> {
  proved require every it in fleet { it.is_saved_in(db) }

  fleet.map(it => tolls_on(track(db, it, now), db.closures, ids))
}

// This gets the closures and not the store, so it has no way to another satellite.
fn tolls_on(tracked: Tracked, closures: Closures, ids: [Text]) -> List<Toll> {
  proved require tracked.is_whole() and tracked.replay().link.missed is none
  proved require are_downtimes(tracked.closed, closures, none)
  claim result.size == ids.size
  claim every i, it in result {
    it.satellite_id == tracked.satellite.id
      and downtimes_beside(closures, ids[i]) is some(others)
      and it.is_true_of(tracked.replay(), others)
  }

  ids.map(id => toll_on(tracked, downtimes(closures, except: id)))
}

fn toll_on(tracked: Tracked, others: Downtimes) -> Toll {
  spec replay = tracked.replay()
  proved require tracked.is_whole()
  proved require replay.link.missed is none and covers(replay.link.closed, others)
  claim result.satellite_id == tracked.satellite.id and result.is_true_of(replay, others)

  (satellite, forecast) = (tracked.satellite, tracked.forecast)
  horizon = forecast.horizon
  without = Timeline(Basis { ..tracked.basis(), closed: others }, horizon + 1)
  Toll {
    satellite_id: satellite.id,
    satellite: satellite.saved.naming.name,
    amount: forecast.timeline.storage_at(horizon).lost - without.storage_at(horizon).lost,
    overflows_at: forecast.outlook().overflows_at,
  }
}
