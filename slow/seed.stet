// Writes passes straight into the data folder DATA, since the server won't list one that's over 30
// days old. Each line of the input is a satellite's id, a start, a length and any minutes that
// worked. A satellite has Tern's figures from its first pass or from now, whichever is earlier.
import io
import server/private_rows { Private }
import server/rules
import server/saved_state
import server/store
import ../share/figures { Figures, Name, Naming }
import ../share/minutes { minute_of }
import ../share/slots { Outcome, Slot }
import ../src/records { Entry, Pass, Report, Satellite }

// These are two of the server's tables, without its rules.
type State {
  satellites: store.Table<Text, Private<Satellite>> = store.Table(),
  passes: store.Table<Text, Private<Pass>> = store.Table(),
}

State is store.Tables

State is saved_state.Stored {
  fn rules(_before: State, _after: State, edit _tx: saved_state.Tx) {}
}

const database = saved_state.Database<State>.new()

fn number(word: Str) -> Int { word.to_int() else panic("it's a number") }

fn add(edit db: State, edit tx: saved_state.Tx, line: Str) {
  words = line.words().list()
  (id, slot) = (words[0], Slot { start: number(words[1]), minutes: number(words[2]) })
  if not db.satellites.has(id) {
    figures = Figures { capacity: 100, fill: 144, downlink: 800, on_board: 40 }
    first = Entry { id: "first", from: min(slot.start, minute_of(tx.now)), figures }
    naming = Naming { name: Name.of(id) else panic("it's a name"), mission: "Load" }
    db.satellites.insert(id, Private("nobody", Satellite { naming, entries: [first] }))
  }

  reporter_id = tx.new_id()
  report = words.get(3).map(it => Report { outcome: Outcome { worked: number(it) }, reporter_id })
  db.passes.insert(tx.new_id(), Private(id, Pass { slot, report }))
}

fn main() {
  input = io.read_stdin().utf8_lossy()
  with saved_state.Store = database.open() {
    for lines in input.lines().chunks(5_000) {
      database.change(rules.no_caller(), (db, tx) => {
        for line in lines { add(edit db, edit tx, line) }
      })
    }
  }
}
