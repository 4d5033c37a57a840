// One satellite's forecast, in figures and as a large chart on which to try missing a pass.
import ../../share/minutes { day_text, time_text }
import ../../share/period { Zoom }
import ../../share/wording { amount_text, duration_text }
import ../../src/detail { Detail, WhatIf }
import ./chart { Axis, Chart, Legend }
import ./outlook { backlog_text, fullness, overflow_cause, urgency }
import ./pass_marks { mark_of }
import ./plot { Plot }

pub view OutlookFigures(shown: Detail) {
  live ahead = shown.standing.outlook
  live now = shown.period.now

  <dl class="stats">
    <div>
      <dt>"On board now"</dt>
      <dd>"{fullness(@ahead)}%"</dd>
      <dd>{backlog_text(@ahead)}</dd>
    </div>
    <div>
      <dt>"Overflows"</dt>
      <dd class={urgency(@ahead, @now)}>{delay_text(@ahead.overflows_at, @now)}</dd>
      if @ahead.overflows_at is some(minute) {
        <dd>"{time_text(minute)} UTC"</dd>
      }
      if overflow_cause(shown.standing, @now) is some(cause) { <dd>{cause}</dd> }
    </div>
    <div>
      <dt>"Overflows if no more passes work"</dt>
      <dd>{delay_text(shown.overflows_unaided_at, @now)}</dd>
      if shown.overflows_unaided_at is some(minute) { <dd>"{time_text(minute)} UTC"</dd> }
    </div>
    <div>
      <dt>"Forecast loss, next 3 days"</dt>
      <dd class.danger={@ahead.at_risk > 0}>{amount_text(@ahead.at_risk)}</dd>
      <dd>"{amount_text(@ahead.lost)} lost so far"</dd>
    </div>
  </dl>
}

fn delay_text(overflows_at: Int?, now: Int) -> Text {
  minute = overflows_at else return "Not within a year"
  if minute <= now { "Now" } else { "In {duration_text(minute - now)}" }
}

pub view ForecastPanel(shown: Detail, is_staff: Bool, edit zoom: Zoom, edit missed: Text?) {
  live top = Plot(shown.period, shown.standing.past + shown.standing.future).top

  <section class="card stack forecast">
    <div class="row">
      <h2>"Backlog"</h2>
      <div class="segmented end" role="group" aria-label="Period">
        for choice in Zoom.all {
          <button aria-pressed={@zoom == choice} on.click={@zoom = choice}>{choice.label}</button>
        }
      </div>
    </div>
    <div class="scaled">
      <Axis period={shown.period}/>
      <div class="scale" aria-hidden="true">
        <span>{amount_text(@top)}</span>
        <span>{amount_text(@top / 2)}</span>
        <span>"0"</span>
      </div>
      <Chart
        standing={shown.standing}
        period={shown.period}
        closures={shown.closures}
        is_staff={is_staff}
        if_missed={shown.what_if?.points else []}
      />
    </div>
    <Legend>
      if shown.what_if is not none {
        <li><span class="swatch swatch-missed"></span>"If missed"</li>
      }
    </Legend>
    <WhatIfChoice shown={shown} on.choose={@missed = value}/>
  </section>
}

view WhatIfChoice(shown: Detail, on.choose: Text) {
  live coming = shown.passes.filter(it => it.can_be_tried_in(shown.period))

  if @coming.is_empty() { return }
  <div class="row what-if">
    <label for="missed">"What if this pass is missed?"</label>
    <select id="missed" value={shown.what_if?.pass.id else ""} on.change={on.choose(value)}>
      if shown.what_if is none { <option value="">"Choose a pass"</option> }
      for pass in @coming {
        <option value={pass.id}>"{time_text(pass.slot.start)} · {mark_of(pass).label}"</option>
      }
    </select>
    <p role="status">
      if shown.what_if is some(tried) { {consequence(tried, shown.period.now)} }
    </p>
  </div>
}

fn consequence(tried: WhatIf, now: Int) -> Text {
  stake = tried.pass.stake else return "Nothing more is lost before {day_text(tried.pass.horizon)}."

  // Missing a pass that's under way may only add to what has been lost already.
  minute = tried.overflows_at else return "{amount_text(stake)} more is lost."
  when = if minute <= now {
    "is overflowing now"
  } else {
    "overflows in {duration_text(minute - now)}"
  }

  "Storage {when}, and {amount_text(stake)} more is lost."
}
