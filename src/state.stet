// What the server saves, and the rules that it follows. Rows are held in memory, and each change is
// synced to a log on disk before the reply is sent.
import server/members
import server/private_rows { Private }
import server/saved_state
import server/store
import ./records { Satellite }
import ./roles { Role }

// A form shows the message that follows each `where`.
pub type UserName = Text
  where not it.is_blank() and it.char_count() <= 100, "Enter a name of up to 100 characters."

pub data SatelliteIndexes { owner: store.Index<Text> }

pub SatelliteIndexes is store.Indexes<Text, Private<Satellite>> {
  fn add_keys(edit self, _id: Text, stored: Private<Satellite>) { @owner.add(stored.owner) }
}

pub type State {
  // By user id. Show these to others, and not email addresses.
  pub names: store.Table<Text, UserName> = store.Table(),

  // By id. A satellite's owner is its representative.
  pub satellites: store.Table<Text, Private<Satellite>, store.InMemory, SatelliteIndexes> =
    store.Table(),
}

pub State is store.Tables

pub const database = saved_state.Database<State>.new()

// Users sign in with an email address that they've shown is theirs. Their session is in a cookie.
pub const store_options: saved_state.Options = saved_state.Options {
  members: members.Options {
    token_transport: :cookie,
    names: :confirmed_emails,
    // So that a manager who leaves can be removed by another.
    top_role: Role.manager.rank(),
  },
}

pub State is saved_state.Stored {
  keeps_members = true
  keeps_jobs = true
  staff_role = Role.operator.rank()  // The lowest rank for an export that takes `Staff`.

  // This runs after every change. If a rule is broken, nothing is saved.
  fn rules(before: State, after: State, edit tx: saved_state.Tx) {
    State { names, satellites } = after

    only_own_name = names.all_changes(before.names, (member_id, _, _) => member_id == tx.user_id)
    tx.guard_rule(
      "only staff can set someone else's name",
      only_own_name or tx.role >= Role.operator.rank(),
    )

    adds_own = satellites.all_changes(before.satellites, (_, was, now) => {
      was is not none or now is none or now?.owner == tx.user_id
    })

    kept_adds_own = tx.keeps_rule("nobody adds a satellite in someone else's name", adds_own)
    proved require kept_adds_own
  }
}
