// A satellite's backlog through time, with its passes marked underneath. The drawing stretches to
// fit its box, so the words and the marks are HTML that's placed over it.
import ../../share/minutes { date_of, day_text, hour, time_text }
import ../../share/period { Period }
import ../../share/shown_pass { PassRow }
import ../../share/wording { amount_text }
import ../../src/board { Notice, Standing }
import ../../src/curve { Point }
import ../../src/schedule
import ./pass_dialog
import ./pass_marks { Mark, MarkShape, explanation, mark_of }
import ./plot { Plot, backlog_at, height, overflows }

// `if_missed` is a second line, for the backlog without one of the passes.
pub view Chart(
  standing: Standing,
  period: Period,
  closures: List<Notice>,
  is_staff: Bool,
  if_missed: List<Point> = [],
) {
  live points = standing.past + standing.future
  live scale = Plot(period, @points)
  live marked = standing.passes.filter(it => period.has(it.slot.start))
  var pointed_at: Int? = none

  fn move_readout(minutes: Int) {
    @pointed_at = ((@pointed_at else period.now) + minutes).clamp(period.from, period.to)
  }

  <div class="chart">
    <svg
      viewBox="0 0 {period.width()} {height}"
      preserveAspectRatio="none"
      role="img"
      aria-label="{standing.naming.name}'s backlog"
      on.pointermove={@pointed_at = period.minute_across(event.x / event.width)}
      on.pointerleave={@pointed_at = none}
      tabindex="0"
      on.focus={@pointed_at = @pointed_at else period.now}
      on.blur={@pointed_at = none}
      on.keydown={
        if event.alt or event.ctrl or event.meta { return }
        step = if event.shift { 10 } else { hour }
        match event.key {
          "ArrowLeft" => move_readout(-step)
          "ArrowRight" => move_readout(step)
          else => return
        }
        event.prevent_default()
      }
    >
      for closure in closures { <Shade closure={closure} period={period}/> }
      for minute in period.midnights() { <Upright x={minute - period.from} class="midnight"/> }
      <polygon class="past-area" points={@scale.area(standing.past)}/>
      <polygon class="future-area" points={@scale.area(standing.future)}/>
      <polyline class="ceiling" points={@scale.ceiling(@points)}/>
      if not if_missed.is_empty() { <polyline class="missed" points={@scale.line(if_missed)}/> }
      <polyline class="past" points={@scale.line(standing.past)}/>
      <polyline class="future" points={@scale.line(standing.future)}/>
      <Overflows points={@points} period={period}/>
      <Upright x={period.now - period.from} class="now"/>
    </svg>
    if @pointed_at is some(minute) {
      <Readout points={@points} period={period} minute={minute}/>
    }
    <div class="lane">
      for i, pass in @marked {
        <PassMark
          pass={pass}
          period={period}
          previous={@marked.get(i - 1)?.slot.start}
          next={@marked.get(i + 1)?.slot.start}
          is_staff={is_staff}
        />
      }
    </div>
  </div>
}

view Readout(points: List<Point>, period: Period, minute: Int) {
  backlog = backlog_at(points, minute) else return
  across = period.percent(minute)

  <div class="readout" class.flipped={across > 60.0} style.left="{across}%">
    <span>"{time_text(minute)} · {amount_text(backlog)}"</span>
  </div>
}

view Upright(x: Int, ...line) {<line x1={x} x2={x} y1="0" y2={height} .../>}

view Shade(closure: Notice, period: Period) {
  (from, to) = (max(closure.downtime.start, period.from), min(closure.downtime.end, period.to))

  <rect class="closure" x={from - period.from} y="0" width={to - from} height={height}/>
}

view Overflows(points: List<Point>, period: Period) {
  for band in overflows(points) {
    <rect
      class="overflow"
      x={band.from - period.from}
      y="0"
      width={band.to - band.from}
      height={height}
    />
  }
}

// For staff, a click opens the pass. The tables of passes do the same for the keyboard. Marks may
// overlap, so each only takes the pointer as far as halfway to the starts `previous` and `next`.
view PassMark(pass: PassRow, period: Period, previous: Int?, next: Int?, is_staff: Bool) {
  live words = "{time_text(pass.slot.start)} · {mark_of(pass).label} · {explanation(pass)}"
  live across = period.percent(pass.slot.start)

  fn halfway_to(start: Int?) -> F64 {
    start.map(it => (period.percent(it) - @across).abs() / 2.0) else 100.0
  }

  <span
    class="pass-mark"
    style.left="{@across}%"
    style.--reach-left="{halfway_to(previous)}cqw"
    style.--reach-right="{halfway_to(next)}cqw"
    data-tip={@words}
  >
    if is_staff {
      <button class="plain" tabindex="-1" aria-label={@words} on.click={pass_dialog.open(pass.id)}>
        <MarkShape mark={mark_of(pass)}/>
      </button>
    } else {
      <span role="img" aria-label={@words}><MarkShape mark={mark_of(pass)}/></span>
    }
  </span>
}

pub view Axis(period: Period) {
  <div class="axis" aria-hidden="true">
    // A label that starts close to the right edge wouldn't fit.
    for minute in period.midnights() if period.percent(minute) < 90.0 {
      <span style.left="{period.percent(minute)}%">{day_text(date_of(minute))}</span>
    }
    <b style.left="{period.percent(period.now)}%">"Now"</b>
  </div>
}

pub view Legend(children: view()) {
  <ul class="legend" aria-label="Key to the chart">
    <li><span class="swatch swatch-past"></span>"Estimate"</li>
    <li><span class="swatch swatch-future"></span>"Forecast"</li>
    <li><span class="swatch swatch-overflow"></span>"Losing data"</li>
    <li><span class="swatch swatch-closure"></span>"Closure"</li>
    children()
    for mark in Mark.all { <li><MarkShape mark={mark}/>{mark.label}</li> }
  </ul>
}
