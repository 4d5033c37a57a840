// A satellite's outlook, in words.
import ../../share/minutes { day }
import ../../share/wording { amount_text, duration_text }
import ../../src/board { Standing }
import ../../src/forecast { Outlook }

pub fn verdict(outlook: Outlook, now: Int) -> Text {
  minute = outlook.overflows_at else return "No overflow within a year"
  if minute <= now { "Overflowing now" } else { "Overflows in {duration_text(minute - now)}" }
}

// Every satellite overflows once its passes run out, which only calls for listing more of them.
pub fn overflow_cause(standing: Standing, now: Int) -> Str? {
  minute = try standing.outlook.overflows_at
  if standing.listed_until is some(end) and end > now {
    return if minute >= end { "Its listed passes run out first" } else { none }
  }

  "No pass is coming up"
}

pub fn urgency(outlook: Outlook, now: Int) -> Literal {
  if outlook.at_risk == 0 { return "calm" }
  if (outlook.overflows_at else now) < now + day { "danger" } else { "warning" }
}

// This rounds down, so 100% means full.
pub fn fullness(outlook: Outlook) -> Int { outlook.backlog * 100 / outlook.capacity }

pub fn backlog_text(outlook: Outlook) -> Text {
  "{amount_text(outlook.backlog)} of {amount_text(outlook.capacity)}"
}
