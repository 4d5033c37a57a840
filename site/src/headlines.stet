// The four figures at the top of the board.
import ../../share/minutes { time_text }
import ../../share/shown_pass { PassRow }
import ../../share/wording { amount_text, duration_text }
import ../../src/board { Board }
import ../../src/schedule

pub view Headlines(board: Board) {
  live passes = board.standings.flat_map(it => it.passes).sorted_by(pass => pass.slot.start)
  live outlooks = board.standings.map(it => it.outlook)
  live losing = @outlooks.count(it => it.at_risk > 0)
  live have_lost = @outlooks.count(it => it.lost > 0)

  <dl class="stats">
    <NextCritical passes={@passes.filter(it => it.stake is not none)} now={board.period.now}/>
    <Unreported passes={@passes.filter(it => it.stage is :unreported)} now={board.period.now}/>
    <div>
      <dt>"Forecast loss, next 3 days"</dt>
      <dd class.danger={@losing > 0}>{amount_text(@outlooks.sum(it => it.at_risk))}</dd>
      <dd>{from_satellites(@losing)}</dd>
    </div>
    <div>
      <dt>"Lost so far"</dt>
      <dd>{amount_text(@outlooks.sum(it => it.lost))}</dd>
      <dd>{from_satellites(@have_lost)}</dd>
    </div>
  </dl>
}

fn from_satellites(count: Int) -> Text {
  if count == 0 { "From no satellite" } else { "From {count.with_noun("satellite", "satellites")}" }
}

view NextCritical(passes: List<PassRow>, now: Int) {
  <div>
    <dt>"Next pass that can't be missed"</dt>
    if passes.first() is some(next) {
      <dd>
        if next.stage is :under_way {
          "Under way"
        } else {
          "In {duration_text(next.slot.start - now)}"
        }
      </dd>
      <dd>
        <a href="/passes?show=critical">"{next.satellite}, {time_text(next.slot.start)}"</a>
      </dd>
    } else {
      <dd>"None"</dd>
      <dd>"No listed pass has data at stake"</dd>
    }
  </div>
}

view Unreported(passes: List<PassRow>, now: Int) {
  <div>
    <dt>"Passes with no report"</dt>
    <dd class.warning={not passes.is_empty()}>"{passes.size}"</dd>
    <dd>
      if passes.first() is some(oldest) {
        <a href="/passes?show=unreported">
          "Oldest ended {duration_text(now - oldest.slot.end())} ago"
        </a>
      } else {
        "All are reported"
      }
    </dd>
  </div>
}
