// A satellite's oldest passes, summed up as the storage that they led to. They all still count, and
// take no memory however many there are.
part proofs/past

import ../share/amounts
import ./model { Link, Replay, are_apart, held_in }
import ./records { Entry, NumberedPass }
import ./storage { Flow, Storage }

// A satellite's passes, in the order of their times. `past` sums up the old ones, and `overdue` has
// those of them with no report.
pub data History { past: Past, overdue: List<NumberedPass>, recent: List<NumberedPass> }

pub fn History.empty() -> History { History { past: Past.empty(), overdue: [], recent: [] } }

// The pass is old if it starts before the minute `since`.
pub fn History.add(edit self, take it: NumberedPass, since: Int, entries: [Entry]) {
  // The store keeps a satellite's passes apart, and its index keeps them in order.
  require (@recent.last()?.pass.slot.end() else @past.gauge.minute) <= it.pass.slot.start
  proved require @is_split_at(since, entries)
  claim @is_split_at(since, entries) and identical(@all(), (old self).all() + [old it])

  if it.pass.slot.start >= since { return @recent.push(it) }
  @past.add(entries, it)
  if it.pass.report is none { @overdue.push(it) }
}

// For a what-if, in which the recent passes that `is_kept` refuses were never listed. No forecast
// reads `overdue`, which may be long, so that's left empty.
pub fn History.keeping(self, is_kept: fn(NumberedPass) -> Bool) -> History {
  claim identical(result.past, @past) and identical(result.recent, @recent.filter(is_kept))
  claim if every it in @past.passes { is_kept(it) } {
    identical(result.all(), @all().filter(is_kept))
  }

  proof filter_join(@past.passes, @recent, is_kept)
  prove if every it in @past.passes { is_kept(it) } {
    identical(@past.passes.filter(is_kept), @past.passes[..])
  } by {
    filter_all(@past.passes, is_kept)
  }

  History { past: @past, overdue: [], recent: @recent.filter(is_kept) }
}

// Storage as `minute` begins, once the `entered` entries from before that minute have been made.
pub data Gauge { minute: Int = 0, entered: Int = 0, held: Storage = Storage.empty() }

// `gauge` is read at the end of the last pass.
pub type Past {
  pub readonly gauge: Gauge = Gauge {},
  pub readonly passes: ProofOnly<List<NumberedPass>> = proof_only([]),
}
  claim are_apart(@passes) and @gauge.minute == (@passes.last()?.pass.slot.end() else 0)

pub fn Past.empty() -> Past {
  claim result.passes.size == 0 and identical(result.gauge, Gauge {})

  Past {}
}

// The pass is over, and comes after all that have been added.
fn Past.add(edit self, entries: [Entry], it: NumberedPass) {
  proved require @is_of(entries) and @gauge.minute <= it.pass.slot.start
  claim @is_of(entries) and identical(@passes, old @passes + [it])

  spec replay = Replay { entries, link: link_of(@passes + [it]) }
  proof gauge_carries_over(@gauge, entries, link_of(@passes), replay.link)
  start = it.pass.slot.start
  @gauge.run(entries, start, false, proof_only(replay))
  @gauge.run(entries, start + (it.pass.report?.outcome.worked else 0), true, proof_only(replay))
  @gauge.run(entries, it.pass.slot.end(), false, proof_only(replay))
  @passes = proof_only(@passes + [it])
}

// Goes on to `until`, with the link up all the way or down all the way.
fn Gauge.run(edit self, entries: [Entry], until: Int, is_up: Bool, replay: ProofOnly<Replay>) {
  proved require identical(entries, replay.entries) and @is_of(replay) and @minute <= until
  proved require every minute in @minute..until { replay.link.is_up(minute) == is_up }
  claim @is_of(replay) and @minute == until

  while entries.get(@entered) is some(next) and next.from < until {
    invariant @has_held(replay) and old @minute <= @minute <= until
    invariant every i in 0..@entered { entries[i].from < until }

    @flow(entries, next.from, is_up, replay)
    @held = @held.given(next.figures)
    @entered += 1
  }

  @flow(entries, until, is_up, replay)
}

// The same, if no entry is made before `until`.
fn Gauge.flow(edit self, entries: [Entry], until: Int, is_up: Bool, replay: ProofOnly<Replay>) {
  proved require identical(entries, replay.entries) and @has_held(replay) and @minute <= until
  proved require every i in @entered..entries.size { until <= entries[i].from }
  proved require every minute in @minute..until { replay.link.is_up(minute) == is_up }
  claim @has_held(replay) and @minute == until and @entered == old @entered

  if @entered > 0 {
    Entry { figures, from, .. } = entries[@entered - 1]
    fill = amounts.from_gigabytes_a_day(figures.fill)
    drain = if is_up { amounts.from_megabits_a_second(figures.downlink) } else { 0 }
    proof model.runs_join(replay.on_entry(@entered - 1), figures, replay.link, from, @minute, until)
    proof model.steady_run(held_in(@held), figures, replay.link, @minute, until, drain)
    minutes = until - @minute
    @held = @held.after(Flow { collected: fill * minutes, offered: drain * minutes })
  }

  @minute = until
}
