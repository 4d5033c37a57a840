// The satellites that the caller may see, ranked by whose storage will overflow first.
import server/backend { Now, User }
import ../share/downtime { Downtime, Reason }
import ../share/figures { Naming }
import ../share/minutes { minute_of }
import ../share/period { Period, Zoom }
import ../share/shown_pass { PassRow }
import ./access { Opened }
import ./account
import ./curve { Point, curve, is_chart }
import ./forecast { Outlook }
import ./model { Replay }
import ./state { Closures, Names, State }
import ./tracking { Tracked, has_row, is_saved_replay, is_true_row, is_unreported, track }

// `listed_until` is the end of its last pass, unless that's over 30 days old. `passes` has those in
// the period, any others that have no report, and the next that can't be missed.
pub data Standing {
  key id: Text,
  naming: Naming,
  representative: Text,
  outlook: Outlook,
  listed_until: Int?,
  past: List<Point>,
  future: List<Point>,
  passes: List<PassRow>,
}

// A closure, as the board announces it and a chart shades it.
pub data Notice { key id: Text, downtime: Downtime, reason: Reason }

pub data Board { period: Period, standings: List<Standing>, closures: List<Notice> }

// Its figures and lines are those of the replay. So are the marks on its passes, among which are
// all that are in the period or have no report.
pub spec fn Standing.is_true_of(self, replay: Replay, period: Period) -> Bool {
  @outlook.is_true_of(replay)
    and is_chart(@past, replay, period.from, period.now)
    and is_chart(@future, replay, period.now, period.to)
    and (every row in @passes { is_true_row(row, replay) })
    and every it in replay.link.passes {
      if period.from <= it.pass.slot.start <= period.to or is_unreported(it, replay.link.now) {
        has_row(@passes, it)
      }
    }
}

export query ranking(user: User, db: State, now: Now) -> Board {
  claim succeeds and result.period.now == minute_of(now) and is_ranked(result.standings)

  // It has just the satellites that the caller may see, each with the forecast of what's saved.
  claim succeeds and every id: Text {
    access.caller(user).may_see(db, id) == any it in result.standings { it.id == id }
  }

  claim succeeds and every it in result.standings {
    any replay: Replay {
      is_saved_replay(replay, db, it.id, minute_of(now)) and it.is_true_of(replay, result.period)
    }
  }

  period = Zoom.days.around(minute_of(now))
  standings = ranked(standings_of(db, access.fleet(db, access.caller(user)), now))
  Board { period, standings, closures: notices(db.closures, period) }
}

pub fn standings_of(db: State, fleet: [Opened], now: Moment) -> List<Standing> {
  spec period = Zoom.days.around(minute_of(now))
  proved require every it in fleet { it.is_saved_in(db) }
  claim result.size == fleet.size
  claim every i, it in result {
    identical(it, standing(db.names, track(db, fleet[i], now), period))
  }

  claim every i, it in result {
    it.id == fleet[i].id and any replay: Replay {
      is_saved_replay(replay, db, it.id, minute_of(now)) and it.is_true_of(replay, period)
    }
  }

  fleet.map(it => standing(db.names, track(db, it, now), Zoom.days.around(minute_of(now))))
}

// The closures that cover any minute of the period, in the order of their times.
pub fn notices(closures: Closures, period: Period) -> List<Notice> {
  closures.all()
    .to_list()
    .filter(((_, it)) => period.from < it.downtime.end and it.downtime.start <= period.to)
    .map(((id, it)) => Notice { id, downtime: it.downtime, reason: it.reason })
    .sorted_by(it => it.downtime.start)
}

pub fn standing(names: Names, tracked: Tracked, period: Period) -> Standing {
  proved require tracked.is_whole()
  proved require tracked.history.past.gauge.minute <= max(0, period.from)
    and period.from <= period.now <= period.to < tracked.forecast.timeline.until
  claim result.id == tracked.satellite.id and result.is_true_of(tracked.replay(), period)

  (satellite, forecast) = (tracked.satellite, tracked.forecast)
  next_critical = tracked.history.recent.first_where(it => forecast.stakes.has(it.id))?.id
  Standing {
    id: satellite.id,
    naming: satellite.saved.naming,
    representative: account.name_of(names, satellite.owner),
    outlook: forecast.outlook(),
    listed_until: tracked.history.recent.last()?.pass.slot.end(),
    past: curve(forecast.timeline, period.from, period.now),
    future: curve(forecast.timeline, period.now, period.to),
    passes: tracked.rows(names, (it, stage) => {
      period.has(it.pass.slot.start) or stage is :unreported or it.id == next_critical
    }),
  }
}

// Whether `above` may stand over `below` on the board. Of two that overflow in the same minute, the
// one that stands to lose more comes first.
spec fn may_precede(above: Outlook, below: Outlook) -> Bool {
  match (above.overflows_at, below.overflows_at) {
    (some(first), some(second)) =>
      first < second or (first == second and above.at_risk >= below.at_risk)
    (none, some(_)) => false
    (_, none) => true
  }
}

spec fn is_ranked(standings: [Standing]) -> Bool {
  every j in 0..standings.size {
    every i in 0..j { may_precede(standings[i].outlook, standings[j].outlook) }
  }
}

fn ranked(standings: [Standing]) -> List<Standing> {
  claim is_permutation(result, standings) and is_ranked(result)

  standings.sorted_by(it => {
    Outlook { overflows_at, at_risk, .. } = it.outlook
    (if overflows_at is none { 1 } else { 0 }, overflows_at else 0, -at_risk)
  })
}
