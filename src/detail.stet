// All that's shown about one satellite.
import server/backend { Now, User }
import ../share/minutes { minute_of }
import ../share/period { Period, Zoom }
import ../share/shown_pass { PassRow }
import ./access
import ./basis { Basis }
import ./board { Notice, Standing, notices, standing }
import ./curve { Point, curve, is_line }
import ./forecast { Forecast }
import ./model { Replay, replay_of }
import ./records { Entry }
import ./satellites { Listed }
import ./schedule
import ./state { State }
import ./tracking { Tracked, has_row, is_saved_replay, is_true_row, track }

// The backlog if one pass is missed, from its start until it makes no more difference.
pub data WhatIf { pass: PassRow, points: List<Point>, overflows_at: Int? }

// It's drawn from the replay of all the other passes.
spec fn WhatIf.is_true_of(self, replay: Replay) -> Bool {
  others = replay.link.passes.filter(it => it.id != @pass.id)
  without = replay_of(replay.entries, others, replay.link.closed, replay.link.now)
  is_true_row(@pass, replay)
    and is_line(@points, without)
    and without.is_next_overflow(@overflows_at)
}

// `overflows_unaided_at` is when storage overflows if no pass from now on works.
pub data Detail {
  listed: Listed,
  period: Period,
  standing: Standing,
  closures: List<Notice>,
  passes: List<PassRow>,
  overflows_unaided_at: Int?,
  what_if: WhatIf?,
  entries: List<Entry>,
  may_edit: Bool,
  may_remove: Bool,
}

spec fn Detail.is_true_of(self, replay: Replay) -> Bool {
  over = replay.link.passes.filter(it => it.pass.slot.end() <= @period.now)
  @standing.is_true_of(replay, @period)
    and (every row in @passes { is_true_row(row, replay) })
    and (every it in replay.link.passes {
      if it.pass.report is none { has_row(@passes, it) }
    })
    and replay_of(replay.entries, over, replay.link.closed, replay.link.now)
      .is_next_overflow(@overflows_unaided_at)
    and if @what_if is some(tried) { tried.is_true_of(replay) }
}

// `missed` is the pass to try the forecast without. If it's none, or that pass has no minute to
// come, it's the next one that can't be missed.
export query of(user: User, db: State, now: Now, id: Text, zoom: Zoom, missed: Text?) -> Detail {
  claim succeeds == access.caller(user).may_see(db, id)
  claim if succeeds {
    result.period.now == minute_of(now) and any replay: Replay {
      is_saved_replay(replay, db, id, minute_of(now)) and result.is_true_of(replay)
    }
  }

  caller = access.caller(user)
  tracked = track(db, access.satellite(db, caller, id), now)
  period = zoom.around(minute_of(now))
  passes = schedule.recent_rows(db.names, tracked)
  over = tracked.history.keeping(it => it.pass.slot.end() <= period.now)
  Detail {
    listed: satellites.listed(tracked.satellite),
    period,
    standing: standing(db.names, tracked, period),
    closures: notices(db.closures, period),
    overflows_unaided_at: Forecast(Basis { ..tracked.basis(), history: over })
      .outlook().overflows_at,
    what_if: pass_to_try(passes, period, missed).map(pass => what_if(tracked, pass, period)),
    passes,
    entries: tracked.satellite.saved.entries,
    may_edit: caller.may_edit(tracked.satellite),
    may_remove: caller.may_remove(tracked.satellite),
  }
}

fn pass_to_try(passes: [PassRow], period: Period, missed: Text?) -> PassRow? {
  coming = passes.filter(it => it.can_be_tried_in(period))
  if coming.first_where(it => it.id == missed) is some(chosen) { return chosen }
  coming.first_where(it => it.stake is not none)
}

fn what_if(tracked: Tracked, pass: PassRow, period: Period) -> WhatIf {
  spec replay = tracked.replay()
  proved require period.now <= tracked.forecast.now
  proved require tracked.is_whole()
    and tracked.history.past.gauge.minute <= min(period.now, pass.slot.start)
  proved require is_true_row(pass, replay)
    and pass.slot.start <= period.to < period.now + 365 * 24 * 60
  claim result.is_true_of(replay)

  prove every it in tracked.history.past.passes { it.id != pass.id }
  others = tracked.history.keeping(it => it.id != pass.id)
  without = Forecast(Basis { ..tracked.basis(), history: others })
  var points = curve(without.timeline, pass.slot.start, period.to)
  rejoins = points.find_where(it => {
    it.at >= pass.slot.end() and it.backlog == tracked.forecast.timeline.storage_at(it.at).backlog
  })

  if rejoins is some(last) { points.truncate(last + 1) }
  WhatIf { pass, points, overflows_at: without.outlook().overflows_at }
}
