// All that a satellite's forecast is worked out from.
import ../share/minutes { Minute }
import ./model { Replay, are_apart, replay_of }
import ./past { History }
import ./records { Downtimes, Satellite }

// It only borrows its parts, so a what-if can change one without copying the rest.
pub data Basis {
  satellite: read Satellite,
  history: read History,
  closed: read Downtimes,
  now: Minute,
}

pub spec fn Basis.replay(self) -> Replay {
  replay_of(@satellite.entries, @history.all(), @closed, @now)
}

// The past is this satellite's and was over by now, and the recent passes follow it in turn.
pub spec fn Basis.is_sound(self) -> Bool {
  are_apart(@history.recent) and @history.past.leads_to(@satellite.entries, @history.recent, @now)
}
