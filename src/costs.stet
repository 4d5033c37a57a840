// What a closure costs, which is how much more is lost with it than without.
import fields
import ../share/amounts { Grains }
import ../share/minutes { minute_of }
import ./access { Caller }
import ./model { Replay, covers }
import ./records { Downtimes }
import ./state { Closures, State, are_downtimes, downtimes }
import ./timeline { Timeline }
import ./tracking { Tracked, is_saved_replay, track }

// What it costs one satellite, and when that next overflows with it.
pub data Toll { key satellite_id: Text, satellite: Text, amount: Grains, overflows_at: Int? }

// `tolls` has each satellite that it costs anything, with the dearest first, and ties by name.
pub data Cost { total: Grains, tolls: List<Toll> }

pub Cost is fields.Fields

// The satellite loses just that much more than it would without the saved closure `id`.
spec fn Toll.is_true_in(self, db: State, id: Str, now: Moment) -> Bool {
  any replay: Replay {
    is_saved_replay(replay, db, @satellite_id, minute_of(now))
      and @is_true_of(replay, downtimes(db.closures, except: id))
  }
}

spec fn Toll.is_true_of(self, replay: Replay, others: Downtimes) -> Bool {
  opaque

  replay.entries.size > 0
    and @amount == replay.cost_beside(others)
    and replay.is_next_overflow(@overflows_at)
}

// It has the toll on each satellite that the caller may see, unless that's nothing, and no other.
pub spec fn Cost.is_true_in(self, db: State, asking: Caller, id: Str, now: Moment) -> Bool {
  opaque

  (every it in @tolls {
    asking.may_see(db, it.satellite_id) and it.is_true_in(db, id, now)
  })
    and (every satellite_id: Text {
      if asking.may_see(db, satellite_id) {
        any it: Toll {
          it.satellite_id == satellite_id
            and it.is_true_in(db, id, now)
            and (it.amount == 0 or @tolls.has(it))
        }
      }
    })
    and @is_tidy()
}

// Each satellite comes once, with the dearest first and ties by name, and they add up to the total.
pub spec fn Cost.is_tidy(self) -> Bool {
  @total == @tolls.sum(it => it.amount)
    and (every it in @tolls { it.amount > 0 })
    and every j in 0..@tolls.size {
      every i in 0..j {
        (above, below) = (@tolls[i], @tolls[j])
        above.satellite_id != below.satellite_id
          and (above.amount > below.amount
            or (above.amount == below.amount and above.satellite <= below.satellite))
      }
    }
}

pub fn saved_cost(db: State, asking: Caller, id: Str, now: Moment) -> Cost {
  claim result.is_true_in(db, asking, id, now)

  saved_costs(db, asking, [Text(id)], now)[0]
}

// Gives the cost of each of these closures, and tracks each satellite just once.
pub fn saved_costs(db: State, asking: Caller, ids: [Text], now: Moment) -> List<Cost> {
  claim result.size == ids.size
  claim every i, cost in result { cost.is_true_in(db, asking, ids[i], now) }

  by_satellite = access.fleet(db, asking).map(it => tolls_on(track(db, it, now), db.closures, ids))
  List.filled_by(ids.size, i => summed(by_satellite.map(tolls => tolls[i])))
}

fn summed(all: [Toll]) -> Cost {
  tolls = all.filter(it => it.amount > 0).sorted_by(it => (-it.amount, it.satellite[..]))
  Cost { total: tolls.sum(it => it.amount), tolls }
}

// This gets the closures and not the store, so it has no way to another satellite.
fn tolls_on(tracked: Tracked, closures: Closures, ids: [Text]) -> List<Toll> {
  proved require tracked.is_whole()
    and identical(tracked.replay().entries, tracked.satellite.saved.entries[..])
  proved require tracked.replay().link.missed is none
    and are_downtimes(tracked.closed, closures, none)

  ids.map(id => toll_on(tracked, downtimes(closures, except: id)))
}

fn toll_on(tracked: Tracked, others: Downtimes) -> Toll {
  spec replay = tracked.replay()
  proved require tracked.is_whole()
    and identical(replay.entries, tracked.satellite.saved.entries[..])
  proved require replay.link.missed is none and covers(replay.link.closed, others)
  claim result.satellite_id == tracked.satellite.id and result.is_true_of(replay, others)

  (satellite, forecast) = (tracked.satellite, tracked.forecast)
  (now, horizon) = (forecast.now, forecast.horizon)
  without = Timeline(satellite.saved, tracked.passes, others, now, horizon + 1)
  Toll {
    satellite_id: satellite.id,
    satellite: satellite.saved.naming.name,
    amount: forecast.timeline.storage_at(horizon).lost - without.storage_at(horizon).lost,
    overflows_at: forecast.outlook().overflows_at,
  }
}
