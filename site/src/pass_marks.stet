// How a pass is marked, wherever it's shown.
import ../../share/minutes { day_text, time_text }
import ../../share/shown_pass { PassRow }
import ../../share/wording { amount_text }
import ../../src/schedule

// Each has a shape of its own, so that none is told by its color alone.
pub table Mark | label: Str       | tone: Literal {
  critical     | "Can't miss"     | "danger"
  spare        | "Spare"          | "quiet"
  closed       | "Station closed" | "quiet"
  unreported   | "No report"      | "warning"
  worked       | "Worked"         | "success"
  partial      | "Part worked"    | "quiet"
  failed       | "Failed"         | "quiet"
}

pub fn mark_of(pass: PassRow) -> Mark {
  if pass.outcome is some(outcome) {
    if outcome.worked == 0 { return :failed }
    return if outcome.worked == pass.slot.minutes { :worked } else { :partial }
  }

  if pass.stage is :unreported { return :unreported }
  if pass.is_closed { return :closed }
  if pass.stake is none { :spare } else { :critical }
}

// What follows the mark's label.
pub fn explanation(pass: PassRow) -> Text {
  if pass.outcome is some(outcome) { return "{outcome.worked} of {pass.slot.minutes} min" }
  if pass.counted == 0 { return "Counted as nothing sent" }
  verb = if pass.counted == 1 { "counts" } else { "count" }
  cut = "{pass.counted.with_commas()} of its {pass.slot.minutes.with_commas()} minutes {verb}"
  if pass.is_closed { return cut }
  if_missed = if pass.stake is some(stake) {
    "{amount_text(stake)} lost if missed"
  } else {
    "A miss adds no loss before {day_text(pass.horizon)}"
  }

  if pass.counted < pass.slot.minutes { "{if_missed} · {cut}" } else { if_missed }
}

pub fn pass_name(pass: PassRow) -> Text { "{pass.satellite}, {time_text(pass.slot.start)}" }

pub view MarkShape(mark: Mark) {
  <span class="mark mark-{mark.name}" aria-hidden="true"></span>
}

pub view PassStatus(pass: PassRow) {
  live mark = mark_of(pass)

  <span class="pass-status">
    <span class="badge {@mark.tone}"><MarkShape mark={@mark}/>{@mark.label}</span>
    " "
    <span class="muted">{explanation(pass)}</span>
  </span>
}

pub view ShortenedRemark(pass: PassRow) {
  shortened = pass.shortened else return

  <small class="shortened muted">
    "Was {shortened.first_minutes.with_commas()} min when it began. Shortened by {shortened.shortener}."
  </small>
}
