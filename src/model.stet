// The forecast's rules, as a replay of one minute after another. This is never run. The claims of
// timeline.stet and forecast.stet say that their shortcuts give the same answers, so keep it apart
// from their code, and from the helpers that they call.
import ../share/downtime { Downtime }
import ../share/figures { Figures, Quantity }
import ./records { Entry, NumberedPass }
import ./storage { Storage }

// ## One minute

// A Quantity's units are hundredths, and a GB is 1,000 MB of 1,440 grains.
pub spec fn grains(gigabytes: Quantity) -> Int { gigabytes.units * 1_000 * 1_440 / 100 }

// What's collected in a minute, and what a link can send in one.
pub spec fn fill_of(figures: Figures) -> Int { grains(figures.fill) / (24 * 60) }
pub spec fn downlink_of(figures: Figures) -> Int { figures.downlink.units * 1_440 * 60 / 8 / 100 }

pub spec data Held { capacity: Int, backlog: Int, lost: Int }

pub spec fn held_in(storage: Storage) -> Held {
  Held { capacity: storage.capacity, backlog: storage.backlog, lost: storage.lost }
}

// The backlog stays between zero and capacity, and just the excess is counted as lost.
pub spec fn Held.plus(self, change: Int) -> Held {
  wanted = @backlog + change
  Held {
    capacity: @capacity,
    backlog: max(0, min(wanted, @capacity)),
    lost: @lost + max(0, wanted - @capacity),
  }
}

// A reading replaces the estimate, and what doesn't fit in the new size is lost.
pub spec fn Held.given(self, figures: Figures) -> Held {
  backlog = if figures.on_board is some(reading) { grains(reading) } else { @backlog }
  Held { capacity: grains(figures.capacity), backlog: 0, lost: @lost }.plus(backlog)
}

// ## The link

// A closure covers its start's minute, but not its end's.
pub spec fn is_closed(closed: [Downtime], minute: Int) -> Bool {
  any it in closed { it.start <= minute < it.end }
}

// The first closed minute from `from` on, or `to` if there's none before that.
pub spec fn open_until(closed: [Downtime], from: Int, to: Int) -> Int {
  require from <= to
  decreases to - from
  claim from <= result <= to and (result == to or is_closed(closed, result))
  claim every minute in from..result { not is_closed(closed, minute) }

  if from == to or is_closed(closed, from) { from } else { open_until(closed, from + 1, to) }
}

// A satellite's passes and the station's closures as they stand at `now`, if the pass with the id
// `missed` sends nothing.
pub spec data Link { passes: [NumberedPass], closed: [Downtime], now: Int, missed: Text? }

// A reported pass worked for its first so many minutes, a past one without a report for none, and
// one that hasn't ended is expected to work up to its first closed minute.
pub spec fn Link.works_until(self, it: NumberedPass) -> Int {
  (start, end) = (it.pass.slot.start, it.pass.slot.start + it.pass.slot.minutes)
  if it.pass.report is some(report) { return start + report.outcome.worked }
  if end <= @now { start } else { open_until(@closed, start, end) }
}

// The pass hasn't ended, but a closure leaves it no minute to come.
pub spec fn Link.is_shut_out(self, it: NumberedPass) -> Bool {
  (start, end) = (it.pass.slot.start, it.pass.slot.start + it.pass.slot.minutes)
  it.pass.report is none and @now < end and @works_until(it) <= max(start, @now)
}

pub spec fn Link.is_up(self, minute: Int) -> Bool {
  any it in @passes {
    @missed != it.id and it.pass.slot.start <= minute < @works_until(it)
  }
}

// Losses count for three days from now, or until a day after the last listed pass if that's later.
pub spec fn Link.horizon(self) -> Int {
  last_end = if @passes.last() is some(it) { it.pass.slot.start + it.pass.slot.minutes } else { 0 }
  max(@now + 3 * 24 * 60, last_end + 24 * 60)
}

// Storage as the minute `to` begins, if it's like this as `from` does.
pub spec fn Held.run(self, figures: Figures, link: Link, from: Int, to: Int) -> Held {
  decreases to - from
  claim result.capacity == @capacity and result.lost >= @lost
  claim if 0 <= @backlog <= @capacity { 0 <= result.backlog <= @capacity }

  if to <= from { return self }
  sent = if link.is_up(to - 1) { downlink_of(figures) } else { 0 }
  @run(figures, link, from, to - 1).plus(fill_of(figures) - sent)
}

// The passes are in the order of their times, and no two share a minute.
pub spec fn are_apart(passes: [NumberedPass]) -> Bool {
  every j in 0..passes.size {
    every i in 0..j {
      passes[i].pass.slot.start + passes[i].pass.slot.minutes <= passes[j].pass.slot.start
    }
  }
}

pub spec fn have_own_ids(passes: [NumberedPass]) -> Bool {
  every j in 0..passes.size {
    every i in 0..j { passes[i].id != passes[j].id }
  }
}

// ## A satellite's life

pub spec data Replay { entries: [Entry], link: Link }

// The latest entry is only ahead of the clock if that has been set back, and then counts as now.
pub spec fn replay_of(
  entries: [Entry],
  passes: [NumberedPass],
  closed: [Downtime],
  clock: Int,
) -> Replay {
  now = max(clock, entries.last()?.from else 0)
  Replay { entries, link: Link { passes, closed, now, missed: none } }
}

// Storage once the entry at `index` has been made. Before the first, it's empty.
pub spec fn Replay.on_entry(self, index: Int) -> Held {
  require 0 <= index < @entries.size
  decreases index
  claim 0 <= result.backlog <= result.capacity

  entry = @entries[index]
  if index == 0 {
    return Held { capacity: 0, backlog: 0, lost: 0 }.given(entry.figures)
  }

  earlier = @entries[index - 1]
  @on_entry(index - 1).run(earlier.figures, @link, earlier.from, entry.from).given(entry.figures)
}

// Storage as `minute` begins, while the entry at `index` holds.
pub spec fn Replay.under(self, index: Int, minute: Int) -> Held {
  require 0 <= index < @entries.size

  @on_entry(index).run(@entries[index].figures, @link, @entries[index].from, minute)
}

// The same from the latest entry on, which covers now and all that's to come.
pub spec fn Replay.at(self, minute: Int) -> Held {
  require @entries.size > 0

  @under(@entries.size - 1, minute)
}

pub spec fn Replay.latest(self) -> Entry {
  require @entries.size > 0

  @entries[@entries.size - 1]
}

// How much more is lost by `horizon` if the pass `id`, and no other, sends nothing in any of its
// minutes. That's what it comes to if nobody reports on it.
pub spec fn Replay.cost_of_missing(self, id: Text, horizon: Int) -> Int {
  require @entries.size > 0

  Replay { ..self, link: Link { ..@link, missed: id } }.at(horizon).lost - @at(horizon).lost
}

// How much more is lost by the end of the look-ahead than if only `others` closed the station.
pub spec fn Replay.cost_beside(self, others: [Downtime]) -> Int {
  require @entries.size > 0

  horizon = @link.horizon()
  @at(horizon).lost - Replay { ..self, link: Link { ..@link, closed: others } }.at(horizon).lost
}

// What's at stake in a pass, if it has a working minute to come and missing it would lose more.
pub spec fn Replay.stake_in(self, it: NumberedPass, horizon: Int) -> Int? {
  require @entries.size > 0

  cost = @cost_of_missing(it.id, horizon)
  if @link.now < @link.works_until(it) and cost > 0 { some(cost) } else { none }
}

// Whether `found` is the first minute from now on in which data is lost. It's only none if nothing
// is lost within a year.
pub spec fn Replay.is_next_overflow(self, found: Int?) -> Bool {
  if @entries.size == 0 { return false }
  (now, lost) = (@link.now, @at(@link.now).lost)
  minute = found else return @at(now + 365 * 24 * 60).lost == lost
  now <= minute and lost == @at(minute).lost < @at(minute + 1).lost
}

// ## What must never happen
// These would fail if the rules above hid a loss, or made one up.

// Nobody is told that data came down in a past pass without a report, or in the minutes of one that
// were reported not to work. All that's collected then is on board or counted as lost.
pub proof fn no_false_comfort(replay: Replay, index: Int, it: NumberedPass, minute: Int) {
  spec (start, minutes) = (it.pass.slot.start, it.pass.slot.minutes)

  require 0 <= index < replay.entries.size and replay.entries[index].from <= minute
  require are_apart(replay.link.passes) and replay.link.passes.has(it)
  require start + (it.pass.report?.outcome.worked else 0)
    <= minute
    < start + minutes
    <= replay.link.now

  spec (before, after) = (replay.under(index, minute), replay.under(index, minute + 1))
  claim after.backlog + after.lost
    == before.backlog + before.lost + fill_of(replay.entries[index].figures)
}

// Nor is anyone told that data comes down in a closed minute, unless a report says that it worked.
pub proof fn no_comfort_while_closed(replay: Replay, index: Int, minute: Int) {
  require 0 <= index < replay.entries.size and replay.entries[index].from <= minute
  require any it in replay.link.closed { it.start <= minute < it.end }
  require every it in replay.link.passes {
    not (it.pass.slot.start
      <= minute
      < it.pass.slot.start + (it.pass.report?.outcome.worked else 0))
  }

  spec (before, after) = (replay.under(index, minute), replay.under(index, minute + 1))
  claim after.backlog + after.lost
    == before.backlog + before.lost + fill_of(replay.entries[index].figures)
}

// A minute only loses data if it ends with storage full, and never more than it collected.
pub proof fn no_false_alarm(replay: Replay, index: Int, minute: Int) {
  require 0 <= index < replay.entries.size and replay.entries[index].from <= minute

  spec (before, after) = (replay.under(index, minute), replay.under(index, minute + 1))
  claim after.lost == before.lost or after.backlog == after.capacity
  claim 0 <= after.lost - before.lost <= fill_of(replay.entries[index].figures)
}

// It never has less on board than `other`, or less lost, whether so far or in any time to come.
pub spec fn Replay.is_no_better_than(self, other: Replay) -> Bool {
  identical(@entries, other.entries)
    and (every index in 0..@entries.size {
      every minute: Int {
        (mine, theirs) = (@under(index, minute), other.under(index, minute))
        mine.backlog >= theirs.backlog and mine.lost >= theirs.lost
      }
    })
    and every minute: Int {
      if @entries.size > 0 and minute >= @link.now {
        @at(minute).lost - @at(@link.now).lost >= other.at(minute).lost - other.at(@link.now).lost
      }
    }
}

// ## Lemmas

pub proof fn runs_join(held: Held, figures: Figures, link: Link, from: Int, by_way: Int, to: Int) {
  require from <= by_way <= to
  decreases to - by_way
  claim held.run(figures, link, from, by_way).run(figures, link, by_way, to)
    == held.run(figures, link, from, to)

  if by_way < to { runs_join(held, figures, link, from, by_way, to - 1) }
}

// While the link stays up or stays down, many minutes can be taken in one step.
pub proof fn steady_run(held: Held, figures: Figures, link: Link, from: Int, to: Int, sent: Int) {
  require from <= to and 0 <= held.backlog <= held.capacity
  require every minute in from..to {
    sent == if link.is_up(minute) { downlink_of(figures) } else { 0 }
  }

  decreases to - from
  claim held.run(figures, link, from, to) == held.plus((fill_of(figures) - sent) * (to - from))

  if from < to { steady_run(held, figures, link, from, to - 1, sent) }
}

// Only the minutes that a run goes through matter to it.
pub proof fn same_run(held: Held, figures: Figures, link: Link, other: Link, from: Int, to: Int) {
  require every minute in from..to { link.is_up(minute) == other.is_up(minute) }
  decreases to - from
  claim held.run(figures, link, from, to) == held.run(figures, other, from, to)

  if from < to { same_run(held, figures, link, other, from, to - 1) }
}

// Nor does the link matter to an entry, from its own minute on.
pub proof fn same_past(replay: Replay, other: Link, index: Int, until: Int) {
  require 0 <= index < replay.entries.size
  require every i in 0..=index { replay.entries[i].from <= until }
  require every minute: Int {
    if minute < until { replay.link.is_up(minute) == other.is_up(minute) }
  }

  decreases index
  claim replay.on_entry(index) == Replay { ..replay, link: other }.on_entry(index)

  if index > 0 {
    (earlier, entry) = (replay.entries[index - 1], replay.entries[index])
    same_past(replay, other, index - 1, until)
    same_run(
      replay.on_entry(index - 1),
      earlier.figures,
      replay.link,
      other,
      earlier.from,
      entry.from,
    )
  }
}

pub spec fn Link.is_within(self, other: Link) -> Bool {
  @now == other.now and every minute: Int {
    if @is_up(minute) { other.is_up(minute) }
  }
}

// `closed` has every minute that `others` has.
pub spec fn covers(closed: [Downtime], others: [Downtime]) -> Bool {
  every minute: Int {
    if is_closed(others, minute) { is_closed(closed, minute) }
  }
}

// Closing the station for longer, or shortening passes, only takes minutes from the link.
pub proof fn link_is_within(less: Link, link: Link) {
  require less.now == link.now and less.missed is none and link.missed is none
  require covers(less.closed, link.closed)
  require every it in less.passes {
    any was in link.passes { is_part_of(it, was) }
  }

  claim less.is_within(link)
}

pub spec fn is_part_of(it: NumberedPass, other: NumberedPass) -> Bool {
  it.pass.slot.start == other.pass.slot.start
    and it.pass.slot.minutes <= other.pass.slot.minutes
    and it.pass.report == other.pass.report
}

// With more on board and less of the link, a run ends with no less on board, and loses no less.
proof fn worse_run(
  fuller: Held,
  held: Held,
  figures: Figures,
  less: Link,
  link: Link,
  from: Int,
  to: Int,
) {
  require fuller.capacity == held.capacity and fuller.backlog >= held.backlog
  require less.is_within(link)
  decreases to - from

  spec (worse, better) = (fuller.run(figures, less, from, to), held.run(figures, link, from, to))
  claim worse.backlog >= better.backlog and worse.lost - fuller.lost >= better.lost - held.lost

  if from < to { worse_run(fuller, held, figures, less, link, from, to - 1) }
}

proof fn worse_under(worse: Replay, better: Replay, index: Int, minute: Int) {
  require identical(worse.entries, better.entries) and worse.link.is_within(better.link)
  require 0 <= index < worse.entries.size
  decreases index
  claim worse.under(index, minute).capacity == better.under(index, minute).capacity
  claim worse.under(index, minute).backlog >= better.under(index, minute).backlog
  claim worse.under(index, minute).lost >= better.under(index, minute).lost

  Entry { figures, from, .. } = worse.entries[index]
  if index > 0 { worse_under(worse, better, index - 1, from) }
  (fuller, held) = (worse.on_entry(index), better.on_entry(index))
  worse_run(fuller, held, figures, worse.link, better.link, from, minute)
}

// Taking minutes from the link never lowers a backlog or a loss.
pub proof fn less_link_is_no_better(worse: Replay, better: Replay) {
  require identical(worse.entries, better.entries) and worse.link.is_within(better.link)
  require worse.entries.size > 0 and worse.latest().from <= worse.link.now
  claim worse.is_no_better_than(better)

  prove every index in 0..worse.entries.size {
    every minute: Int {
      (mine, theirs) = (worse.under(index, minute), better.under(index, minute))
      mine.backlog >= theirs.backlog and mine.lost >= theirs.lost
    }
  } by {
    worse_under(worse, better, index, minute)
  }

  (last, now) = (worse.entries.size - 1, worse.link.now)
  Entry { figures, from, .. } = worse.latest()
  prove every minute: Int {
    if minute >= now {
      worse.at(minute).lost - worse.at(now).lost >= better.at(minute).lost - better.at(now).lost
    }
  } by {
    runs_join(worse.on_entry(last), figures, worse.link, from, now, minute)
    runs_join(better.on_entry(last), figures, better.link, from, now, minute)
    worse_run(worse.at(now), better.at(now), figures, worse.link, better.link, now, minute)
  }
}

// What has been counted as lost stays lost.
pub proof fn losses_stay(replay: Replay, earlier: Int, later: Int) {
  require replay.entries.size > 0 and replay.latest().from <= earlier <= later
  claim replay.at(earlier).lost <= replay.at(later).lost
}
