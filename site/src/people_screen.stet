// The staff's list of accounts. For anyone else the query is refused, and they get the error page.
import icons { Icon }
import extra/data_table { Column, column }
import widgets/toasts
import ../../share/roles { Role }
import ../../src/account { Me }
import ../../src/people { Person }
import ./form_parts { Field, FormButtons, FormDialog }
import ./layout { Shell }

view PeopleScreen() at "/people" in Shell {
  live everyone = await Server.people.list()
  live me = await Server.account.me()
  live table = data_table.table(@everyone, person => person.id, columns(), default_sort: "name")
  var is_inviting = false

  <title>"People"</title>
  <main class="flow">
    <header>
      <hgroup>
        <h1>"People"</h1>
        <p>"Representatives see only their own satellites. Operators and managers see them all."</p>
      </hgroup>
      <button class="primary" on.click={@is_inviting = true}>
        <Icon name={icons.plus}/>
        "Invite someone"
      </button>
    </header>
    <data_table.DataTable table={@table} label="People">
      view cell(person, field) {
        match field {
          "name" => {
            "{person.name} "
            if person.is_invited { <span class="badge">"Invited"</span> }
            if person.is_disabled { <span class="badge">"Disabled"</span> }
          }
          "email" => "{person.email}"
          "role" => "{person.role.name}"
          else => <PersonButtons person={person} is_manager={@me.is_manager}/>
        }
      }
    </data_table.DataTable>
  </main>
  if @is_inviting {
    <Invite me={@me} on.close={@is_inviting = false}/>
  }
}

fn columns() -> List<Column> {
  [
    column("name", "Name"),
    column("email", "Email"),
    column("role", "Role", filter: true),
    column("buttons", "Change", has_data: false),
  ]
}

view PersonButtons(person: Person, is_manager: Bool) {
  if not person.may_change { return }
  <span class="person-buttons">
    for role in Role.all.filter(it => is_manager and it != person.role) key role {
      <button
        class="small"
        aria-label="Make {person.email} {role.name}"
        on.click={tell_of_withdrawn(await Server.people.set_role(person.id, role))}
      >
        "Make {role.name}"
      </button>
    }
    verb = if person.is_disabled { "Enable" } else { "Disable" }
    <button
      class="ghost small"
      aria-label="{verb} {person.email}"
      on.click={tell_of_withdrawn(
        await Server.people.set_disabled(person.id, not person.is_disabled)
      )}
    >
      {verb}
    </button>
    if person.is_invited {
      <button
        class="ghost small"
        aria-label="Withdraw {person.email}"
        on.click={await Server.people.withdraw(person.id)}
      >
        "Withdraw"
      </button>
    }
  </span>
}

fn tell_of_withdrawn(count: Int) {
  if count > 0 {
    toasts.show("{count.with_noun("invitation was", "invitations were")} withdrawn.")
  }
}

view Invite(me: Me, on.close) {
  <FormDialog title="Invite someone" on.close={on.close()}>
    <form
      on.submit={
        await Server.people.invite(form)
        await on.close()
      }
    >
      <Field label="Their name" name="name" required autocomplete="off" autofocus/>
      <Field label="Their email" name="email" type="email" required autocomplete="off"/>
      <label>
        "Their role"
        <select name="role">
          for role in Role.all.filter(it => me.role.may_invite(it)) key role {
            <option value={role}>{role.name}</option>
          }
        </select>
      </label>
      if me.is_manager {
        <p class="muted">"A manager can demote or disable any other manager, including you."</p>
      }
      <FormButtons accept="Invite" on.close={on.close()}/>
    </form>
  </FormDialog>
}
