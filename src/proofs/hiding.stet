// Why neither shortening a pass nor listing a closure can hide a loss.
import ../model { Replay }
import ../state { State }
import ../tracking { is_saved_replay }

// No satellite's backlog or loss is lower afterward, whenever the board is looked at.
pub spec fn hides_nothing(before: State, after: State) -> Bool {
  every id: Text {
    every clock: Int {
      every was: Replay {
        every became: Replay {
          if is_saved_replay(was, before, id, clock) and is_saved_replay(became, after, id, clock) {
            became.is_no_better_than(was)
          }
        }
      }
    }
  }
}

// Passes may have been shortened, and closures added.
pub proof fn less_link_hides_nothing(before: State, after: State) {
  require identical(before.satellites, after.satellites)
  require every id: Text {
    before.closures.row(id) is none or identical(before.closures.row(id), after.closures.row(id))
  }

  require every id: Text {
    before.passes.row(id)?.owner == after.passes.row(id)?.owner
      and if (before.pass_row(id), after.pass_row(id)) is (some(was), some(became)) {
        became.slot.start == was.slot.start
          and became.slot.minutes <= was.slot.minutes
          and became.report == was.report
      }
  }

  claim hides_nothing(before, after)

  prove every id: Text {
    every clock: Int {
      every was: Replay {
        every became: Replay {
          if is_saved_replay(was, before, id, clock) and is_saved_replay(became, after, id, clock) {
            became.is_no_better_than(was)
          }
        }
      }
    }
  } by {
    model.link_is_within(became.link, was.link)
    model.less_link_is_no_better(became, was)
  }
}
