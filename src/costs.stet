// What a closure costs, which is how much more is lost with it than without.
import fields
import ../share/amounts { Grains }
import ./records { Downtimes }
import ./state { Closures, downtimes }
import ./timeline { Timeline }
import ./tracking { Tracked }

// What it costs one satellite, and when that next overflows with it.
pub data Toll { key satellite_id: Text, satellite: Text, amount: Grains, overflows_at: Int? }

// `tolls` has each satellite that it costs anything, with the dearest first, and ties by name.
pub data Cost { total: Grains, tolls: List<Toll> }

pub Cost is fields.Fields

// `fleet` was tracked with all of `closures`. This doesn't get the store, so it has no way to
// another satellite.
pub fn cost_of(fleet: [Tracked], closures: Closures, id: Str) -> Cost {
  others = downtimes(closures, except: id)
  tolls = fleet.map(tracked => toll_on(tracked, others)).filter(it => it.amount > 0)
  Cost {
    total: tolls.sum(it => it.amount),
    tolls: tolls.sorted_by(it => (-it.amount, it.satellite[..])),
  }
}

fn toll_on(tracked: Tracked, others: Downtimes) -> Toll {
  (satellite, forecast) = (tracked.satellite, tracked.forecast)
  (now, horizon) = (forecast.now, forecast.horizon)
  without = Timeline(satellite.saved, tracked.passes, others, now, horizon + 1)
  Toll {
    satellite_id: satellite.id,
    satellite: satellite.saved.naming.name,
    amount: forecast.timeline.storage_at(horizon).lost - without.storage_at(horizon).lost,
    overflows_at: forecast.outlook().overflows_at,
  }
}
