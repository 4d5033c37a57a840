// The board's list of satellites, whose charts share one time axis.
import icons { Icon }
import ../../share/period { Period }
import ../../share/wording { amount_text }
import ../../src/board { Board, Notice, Standing }
import ./chart { Axis, Chart, Legend }
import ./outlook { backlog_text, fullness, overflow_cause, urgency, verdict }

pub view Ranking(board: Board, is_staff: Bool) {
  <section class="card ranking" aria-label="Satellites">
    <div class="standing heading">
      <h2>"First to overflow"</h2>
      <Axis period={board.period}/>
    </div>
    <ol>
      for i, standing in board.standings {
        <StandingRow
          rank={i + 1}
          standing={standing}
          period={board.period}
          closures={board.closures}
          is_staff={is_staff}
        />
      }
    </ol>
    <Legend/>
  </section>
}

view StandingRow(
  rank: Int,
  standing: Standing,
  period: Period,
  closures: List<Notice>,
  is_staff: Bool,
) {
  live ahead = standing.outlook

  <li class="standing">
    <div class="summary">
      <span class="rank" aria-hidden="true">"{rank}"</span>
      <h3>
        // The arrow shows even if the name's characters don't.
        <a href="/satellites/{standing.id}">
          {standing.naming.name}<Icon name={icons.chevron_right}/>
        </a>
      </h3>
      <p class="muted">{standing.naming.mission}</p>
      <p class="verdict {urgency(@ahead, period.now)}">{verdict(@ahead, period.now)}</p>
      if overflow_cause(standing, period.now) is some(cause) { <p class="cause muted">{cause}</p> }
      <p class="backlog muted">"{fullness(@ahead)}% full · {backlog_text(@ahead)}"</p>
      if @ahead.lost > 0 {
        <p class="lost muted">"{amount_text(@ahead.lost)} lost so far"</p>
      }
    </div>
    <Chart standing={standing} period={period} closures={closures} is_staff={is_staff}/>
  </li>
}
