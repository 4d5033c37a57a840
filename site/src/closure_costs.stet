// What a closure costs, as it's listed and as it's tried.
import ../../share/downtime { Times }
import ../../share/minutes { time_text }
import ../../share/wording { amount_text }
import ../../src/closures
import ../../src/costs { Cost }

pub view CostList(cost: Cost, has_begun: Bool) {
  <div class="cost">
    if cost.total == 0 {
      <p>"Costs nothing"</p>
    } else {
      <p class="danger">"Costs {amount_text(cost.total)}"</p>
      <ol>
        for toll in cost.tolls {
          <li>
            "{toll.satellite}: {amount_text(toll.amount)}"
            <span class="muted">
              if toll.overflows_at is some(minute) {
                ", overflowing {time_text(minute)}"
              } else {
                ", with no more overflow within a year"
              }
            </span>
          </li>
        }
      </ol>
    }
    if has_begun {
      <small class="muted">"Not counting passes that are over."</small>
    }
  </div>
}

// Whether someone knows that these times cost something.
pub data Glimpse { times: Times, knows_of_cost: Bool }

// `id` is the closure that's being changed, if any.
pub view CostTrial(id: Text?, times: Times, edit seen: Glimpse?) {
  live trial = Server.closures.try_out(id, times)

  // A cost that turns up after these times were shown with none may not have been noticed. So it
  // only counts as known once a save has been refused for it.
  task note_what_is_shown {
    restart on @trial, times

    has_cost = (@trial else return) is :costs(cost, _) and cost.total > 0
    if not has_cost or @seen?.times != times { @seen = Glimpse { times, knows_of_cost: has_cost } }
  }

  match @trial {
    none => <p class="muted">"Working out what it costs…"</p>
    some(:refused(reason)) => <p class="warning">{reason}</p>
    some(:costs(cost, has_begun)) => <CostList cost={cost} has_begun={has_begun}/>
  }
}
