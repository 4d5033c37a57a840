// What a closure costs, which is how much more is lost with it than without.
import fields
import ../share/amounts { Grains }
import ../share/minutes { minute_of }
import ./access { Caller }
import ./model { Replay, covers }
import ./records { Downtimes }
import ./state { Closures, State, are_downtimes, downtimes }
import ./timeline { Timeline }
import ./tracking { Tracked, is_fleet, is_saved_replay, track_fleet }

// What it costs one satellite, and when that next overflows with it.
pub data Toll { key satellite_id: Text, satellite: Text, amount: Grains, overflows_at: Int? }

// `tolls` has each satellite that it costs anything, with the dearest first, and ties by name.
pub data Cost { total: Grains, tolls: List<Toll> }

pub Cost is fields.Fields

// The satellite loses just that much more than it would without the saved closure `id`.
spec fn Toll.is_true_in(self, db: State, id: Str, now: Moment) -> Bool {
  any replay: Replay {
    is_saved_replay(replay, db, @satellite_id, minute_of(now))
      and @is_true_of(replay, downtimes(db.closures, except: id))
  }
}

spec fn Toll.is_true_of(self, replay: Replay, others: Downtimes) -> Bool {
  opaque

  replay.entries.size > 0
    and @amount == replay.cost_beside(others)
    and replay.is_next_overflow(@overflows_at)
}

// It has the toll on each satellite that the caller may see, unless that's nothing, and no other.
pub spec fn Cost.is_true_in(self, db: State, asking: Caller, id: Str, now: Moment) -> Bool {
  opaque

  (every it in @tolls {
    asking.may_see(db, it.satellite_id) and it.is_true_in(db, id, now)
  })
    and (every satellite_id: Text {
      if asking.may_see(db, satellite_id) {
        any it: Toll {
          it.satellite_id == satellite_id
            and it.is_true_in(db, id, now)
            and (it.amount == 0 or @tolls.has(it))
        }
      }
    })
    and @is_tidy()
}

// Each satellite comes once, with the dearest first and ties by name, and they add up to the total.
pub spec fn Cost.is_tidy(self) -> Bool {
  @total == @tolls.sum(it => it.amount)
    and (every it in @tolls { it.amount > 0 })
    and every j in 0..@tolls.size {
      every i in 0..j {
        (above, below) = (@tolls[i], @tolls[j])
        above.satellite_id != below.satellite_id
          and (above.amount > below.amount
            or (above.amount == below.amount and above.satellite <= below.satellite))
      }
    }
}

pub spec fn Cost.is_true_of(self, fleet: [Tracked], closures: Closures, id: Str) -> Bool {
  opaque

  others = downtimes(closures, except: id)
  (every it in @tolls {
    any tracked in fleet { it.is_on(tracked, others) }
  })
    and (every tracked in fleet {
      any it: Toll {
        it.is_on(tracked, others) and (it.amount == 0 or @tolls.has(it))
      }
    })
    and @is_tidy()
}

spec fn Toll.is_on(self, tracked: Tracked, others: Downtimes) -> Bool {
  @satellite_id == tracked.satellite.id and @is_true_of(tracked.replay(), others)
}

// Each satellite comes once, and was tracked with these closures.
pub spec fn is_fleet_under(fleet: [Tracked], closures: Closures) -> Bool {
  (every it in fleet {
    it.is_whole()
      and identical(it.replay().entries, it.satellite.saved.entries[..])
      and it.replay().link.missed is none
      and are_downtimes(it.closed, closures, none)
  })
    and every j in 0..fleet.size {
      every i in 0..j { fleet[i].satellite.id != fleet[j].satellite.id }
    }
}

pub proof fn is_true_of_saved(
  cost: Cost,
  fleet: [Tracked],
  db: State,
  asking: Caller,
  id: Str,
  now: Moment,
) {
  require is_fleet(fleet, db, asking, now)
  require cost.is_true_of(fleet, db.closures, id)
  claim cost.is_true_in(db, asking, id, now)
}

pub fn saved_cost(db: State, asking: Caller, id: Str, now: Moment) -> Cost {
  claim result.is_true_in(db, asking, id, now)

  fleet = track_fleet(db, asking, now)
  cost = cost_of(fleet, db.closures, id)
  proof is_true_of_saved(cost, fleet, db, asking, id, now)
  cost
}

// This gets the closures and not the store, so it has no way to another satellite.
pub fn cost_of(fleet: [Tracked], closures: Closures, id: Str) -> Cost {
  proved require is_fleet_under(fleet, closures)
  claim result.is_true_of(fleet, closures, id)

  others = downtimes(closures, except: id)
  tolls = fleet
    .map(tracked => toll_on(tracked, others))
    .filter(it => it.amount > 0)
    .sorted_by(it => (-it.amount, it.satellite[..]))
  Cost { total: tolls.sum(it => it.amount), tolls }
}

fn toll_on(tracked: Tracked, others: Downtimes) -> Toll {
  spec replay = tracked.replay()
  proved require tracked.is_whole()
    and identical(replay.entries, tracked.satellite.saved.entries[..])
  proved require replay.link.missed is none and covers(replay.link.closed, others)
  claim result.satellite_id == tracked.satellite.id and result.is_true_of(replay, others)

  (satellite, forecast) = (tracked.satellite, tracked.forecast)
  (now, horizon) = (forecast.now, forecast.horizon)
  without = Timeline(satellite.saved, tracked.passes, others, now, horizon + 1)
  Toll {
    satellite_id: satellite.id,
    satellite: satellite.saved.naming.name,
    amount: forecast.timeline.storage_at(horizon).lost - without.storage_at(horizon).lost,
    overflows_at: forecast.outlook().overflows_at,
  }
}
