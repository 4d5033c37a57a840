// All that's shown about one satellite.
import server/backend { Now, User }
import ../share/minutes { minute_of }
import ../share/period { Period, Zoom }
import ./access
import ./board { Standing, standing }
import ./curve { Point, curve }
import ./forecast { Forecast }
import ./records { Entry }
import ./satellites { Listed }
import ./schedule
import ./state { State }
import ./tracking { PassRow, Tracked, track }

// The backlog if one pass is missed, from its start until it makes no more difference.
pub data WhatIf { pass: PassRow, points: List<Point>, overflows_at: Int? }

// `overflows_unaided_at` is when storage overflows if no pass from now on works.
pub data Detail {
  listed: Listed,
  period: Period,
  standing: Standing,
  passes: List<PassRow>,
  overflows_unaided_at: Int?,
  what_if: WhatIf?,
  entries: List<Entry>,
  may_edit: Bool,
  may_remove: Bool,
}

// `missed` is the pass to try the forecast without. If it's none, or that pass is no longer to
// come, it's the next one that can't be missed.
export query of(user: User, db: State, now: Now, id: Text, zoom: Zoom, missed: Text?) -> Detail {
  caller = access.caller(user)
  tracked = track(db, access.satellite(db, caller, id), now)
  period = zoom.around(minute_of(now))
  passes = schedule.recent_rows(db, tracked)
  over = tracked.passes.filter(it => it.pass.slot.end() <= period.now)
  Detail {
    listed: satellites.listed(tracked.satellite),
    period,
    standing: standing(db, tracked, period),
    overflows_unaided_at: Forecast(tracked.satellite.saved, over, period.now)
      .outlook().overflows_at,
    what_if: pass_to_try(passes, period, missed).map(pass => what_if(tracked, pass, period)),
    passes,
    entries: tracked.satellite.saved.entries,
    may_edit: caller.may_edit(tracked.satellite),
    may_remove: caller.may_remove(tracked.satellite),
  }
}

fn pass_to_try(passes: [PassRow], period: Period, missed: Text?) -> PassRow? {
  coming = passes.filter(it => it.stage.is_coming() and period.has(it.slot.start))
  if coming.first_where(it => it.id == missed) is some(chosen) { return chosen }
  coming.first_where(it => it.stake is not none)
}

fn what_if(tracked: Tracked, pass: PassRow, period: Period) -> WhatIf {
  proved require pass.slot.start <= period.to

  others = tracked.passes.filter(it => it.id != pass.id)
  without = Forecast(tracked.satellite.saved, others, period.now)
  var points = curve(without.timeline, pass.slot.start, period.to)
  rejoins = points.find_where(it => {
    it.at >= pass.slot.end() and it.backlog == tracked.forecast.timeline.storage_at(it.at).backlog
  })

  if rejoins is some(last) { points.truncate(last + 1) }
  WhatIf { pass, points, overflows_at: without.outlook().overflows_at }
}
