// A made-up fleet, with which a manager can try the board out. Its times are set around now.
import calls
import server/backend { Tx }
import server/private_rows { Private }
import ../share/figures { Capacity, DownlinkRate, Figures, FillRate, Name, Naming, OnBoard }
import ../share/minutes { Minute, day, minute_of }
import ../share/slots { Outcome, Slot }
import ./access
import ./records { Entry, Pass, Report, Satellite }
import ./state { State }

// `spacing` is the minutes from one booked pass to the next, and `next` those until the next one.
table Sample | title: Str | mission: Str | size: Capacity | fill: FillRate | downlink: DownlinkRate
    | held: OnBoard | spacing: Int | next: Int {
  floe    | "Floe-2"       | "Sea Ice Radar"      | 256 | 300 | 620 | 60  | 196 | 38
  aurora  | "Aurora Scout" | "Space Weather"      | 32  | 22  | 120 | 9   | 388 | 171
  tundra  | "Tundra-1"     | "Permafrost Methane" | 128 | 96  | 400 | 40  | 303 | 84
  narwhal | "Narwhal"      | "Ship Tracking"      | 16  | 9   | 110 | 3   | 475 | 262
  firn    | "Firn-3"       | "Glacier Altimetry"  | 512 | 180 | 800 | 120 | 396 | 127
}

// What went wrong in the pass with this number. The next pass is number 0, so the latest is -1.
type Fate = usual | unbooked | unreported | cut_short(Int, Str)

table fate(sample: Sample, number: Int) -> Fate {
  :floe    | -1 or -2 => :unreported
  :floe    | -4 or -3 => :cut_short(0, "Dish stowed for high wind.")
  :floe    | -6       => :cut_short(4, "Lost lock early.")
  :floe    | 2 or 3   => :unbooked
  :aurora  | -1       => :unreported
  :aurora  | -2       => :cut_short(0, "Dish stowed for high wind.")
  :aurora  | 2..=6    => :unbooked
  :tundra  | -2       => :cut_short(3, "Ice on the radome.")
  :tundra  | 5..=9    => :unbooked
  :narwhal | -3       => :cut_short(6, "Late acquisition.")
  :narwhal | -8..=-4  => :cut_short(0, "Feed out for repair.")
  _        | _        => :usual
}

export mutation load(edit db: State, edit tx: Tx) {
  access.writer(tx).check_is_manager()
  if db.satellites.size() > 0 {
    fail calls.invalid("The sample fleet only goes on an empty board.")
  }

  (now, manager_id) = (minute_of(tx.now), copy tx.user_id)
  for done, sample in Sample.all {
    invariant db.satellites.size() <= done

    // The whole fleet has fewer passes than one change may list.
    invariant db.passes.size() <= (old db).passes.size() + done * 100
    invariant db.has_only_added_passes_since(old db, now, manager_id)

    id = tx.new_id()
    db.satellites.insert(id, Private(manager_id, sample.satellite(now)))
    for listed, (slot, outcome) in sample.passes(now) {
      invariant db.passes.size() <= (old db).passes.size() + done * 100 + listed
      invariant db.has_only_added_passes_since(old db, now, manager_id)

      var pass = Pass { slot }
      if slot.end() <= now and outcome is some(known) {
        pass.report = Report { outcome: known, reporter_id: manager_id }
      }

      db.passes.insert(tx.new_id(), Private(id, pass))
    }
  }
}

fn Sample.satellite(self, now: Minute) -> Satellite {
  figures = Figures { capacity: @size, fill: @fill, downlink: @downlink, on_board: @held }
  Satellite {
    naming: Naming { name: Name(@title), mission: Name(@mission) },
    entries: [Entry { id: "first", from: now - 3 * day, figures }],
  }
}

// Each comes with what's reported of it, if it's over.
fn Sample.passes(self, now: Minute) -> List<(Slot, Outcome?)> {
  claim result.size <= 100

  var found = List<(Slot, Outcome?)>()
  for number in -3 * day / @spacing..8 * day / @spacing {
    start = now + @next + number * @spacing
    slot = Slot { start, minutes: 9 + (number * 3).floor_mod(4) }
    match fate(self, number) {
      :unbooked => {}
      :unreported => found.push((slot, none))
      :cut_short(worked, note) => found.push((slot, Outcome { worked, note }))
      :usual => found.push((slot, Outcome { worked: slot.minutes }))
    }
  }

  found
}
