// What ties a Past to the replay in model.stet.
part of past

// Passes that are over go by their reports alone, whatever the time and the closures.
spec fn link_of(passes: [NumberedPass]) -> Link {
  Link { passes, closed: [], now: passes.last()?.pass.slot.end() else 0, missed: none }
}

// It has the replay's storage, at a time when the last entry that it has made holds or just has.
spec fn Gauge.has_held(self, replay: Replay) -> Bool {
  entries = replay.entries
  0 <= @entered <= entries.size
    and (every j in 0..entries.size {
      every i in 0..j { entries[i].from <= entries[j].from }
    })
    and (every i in 0..@entered { entries[i].from <= @minute })
    and (every i in @entered..entries.size { @minute <= entries[i].from })
    and held_in(@held)
      == if @entered == 0 {
        model.Held { capacity: 0, backlog: 0, lost: 0 }
      } else {
        replay.under(@entered - 1, @minute)
      }
}

pub spec fn Gauge.is_of(self, replay: Replay) -> Bool {
  @has_held(replay) and every i in 0..@entered { replay.entries[i].from < @minute }
}

// The gauge is what these entries and its own passes come to.
pub spec fn Past.is_of(self, entries: [Entry]) -> Bool {
  @gauge.is_of(Replay { entries, link: link_of(@passes) })
}

// The passes `later` follow those of the past, which were over by `now`.
pub spec fn Past.leads_to(self, entries: [Entry], later: [NumberedPass], now: Int) -> Bool {
  @is_of(entries)
    and @gauge.minute <= now
    and every it in later { @gauge.minute <= it.pass.slot.start }
}

pub spec fn History.all(self) -> [NumberedPass] { @past.passes + @recent }

pub spec fn History.is_split_at(self, since: Int, entries: [Entry]) -> Bool {
  @past.is_of(entries)
    and identical(@overdue, @past.passes.filter(it => it.pass.report is none))
    and (every it in @past.passes { it.pass.slot.start < since })
    and (every it in @recent { max(since, @past.gauge.minute) <= it.pass.slot.start })
    and are_apart(@recent)
}

// Only the minutes before a gauge's own matter to it.
proof fn gauge_carries_over(gauge: Gauge, entries: [Entry], link: Link, other: Link) {
  require gauge.is_of(Replay { entries, link })
  require every minute: Int {
    if minute < gauge.minute { link.is_up(minute) == other.is_up(minute) }
  }

  claim gauge.is_of(Replay { entries, link: other })

  if gauge.entered > 0 {
    (replay, index) = (Replay { entries, link }, gauge.entered - 1)
    Entry { figures, from, .. } = entries[index]
    model.same_past(replay, other, index, gauge.minute)
    model.same_run(replay.on_entry(index), figures, link, other, from, gauge.minute)
  }
}

// So it's right for the replay of all the passes, in which only the later ones work from then on.
pub proof fn past_is_replayed(past: Past, later: [NumberedPass], replay: Replay) {
  require past.leads_to(replay.entries, later, replay.link.now) and replay.link.missed is none
  require identical(replay.link.passes, past.passes + later)
  claim past.gauge.is_of(replay)
  claim every minute: Int {
    if minute >= past.gauge.minute {
      replay.link.is_up(minute) == Link { ..replay.link, passes: later }.is_up(minute)
    }
  }

  gauge_carries_over(past.gauge, replay.entries, link_of(past.passes), replay.link)
}

// A history is settled by its passes, its entries and where it's split.
pub proof fn same_histories(one: History, other: History, since: Int, entries: [Entry]) {
  require one.is_split_at(since, entries) and other.is_split_at(since, entries)
  require identical(one.all(), other.all())
  claim identical(one, other)

  prove every i, it in one.all() { (it.pass.slot.start < since) == (i < one.past.passes.size) }
  prove every i, it in other.all() { (it.pass.slot.start < since) == (i < other.past.passes.size) }
  prove one.past.passes.size == other.past.passes.size
  prove identical(one.past.passes, one.all()[..one.past.passes.size])
  prove identical(one.past.passes, other.past.passes)
}
