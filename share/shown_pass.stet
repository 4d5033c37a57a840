// A pass as the server shows it, and what the page works out from that.
import fields
import time
import ./amounts { Grains }
import ./period { Period }
import ./slots { Outcome, PassLength, Slot, Stage }

// How long a pass was when it began, and the name of whoever last shortened it.
pub data Shortened { first_minutes: PassLength, shortener: Text }

pub Shortened is fields.Fields

// `stake` is how much more is lost by `horizon` if it's missed, if any is.
// `counted` is how many of its minutes the forecast counts on, and `is_closed` says that a closure
// leaves it none to come.
pub data PassRow {
  key id: Text,
  satellite_id: Text,
  satellite: Text,
  slot: Slot,
  stage: Stage,
  counted: Int,
  is_closed: Bool,
  stake: Grains?,
  horizon: time.Date,
  outcome: Outcome?,
  reporter: Text,
  shortened: Shortened?,
}

pub PassRow is fields.Fields

// The what-if offers the passes that start on its chart and have a minute to come.
pub fn PassRow.can_be_tried_in(self, period: Period) -> Bool {
  @stage.is_coming() and not @is_closed and period.has(@slot.start)
}

// What an operator saw of a pass when they reported on it or shortened it.
pub data Reportable { slot: Slot, outcome: Outcome? }

pub fn PassRow.reportable(self) -> Reportable { Reportable { slot: @slot, outcome: @outcome } }

// What an operator saw of a pass when they canceled it. Its mark changes with the satellite's other
// passes and figures, and with the closures. The amount at stake is left out, since that can change
// by the minute.
pub data Cancelable { slot: Slot, is_critical: Bool, is_closed: Bool = false }

pub fn PassRow.cancelable(self) -> Cancelable {
  Cancelable { slot: @slot, is_critical: @stake is not none, is_closed: @is_closed }
}
