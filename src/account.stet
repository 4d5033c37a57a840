// Signing in, and a user's own account.
import calls
import server/backend { Password, Session, User }
import ../share/roles { Role }
import ./access
import ./state { database, Names, State }

pub type UserName = state.UserName

pub fn name_of(names: Names, user_id: Str) -> Text { names.get(user_id) else "" }

pub data Me { name: Text, role: Role, is_staff: Bool, is_manager: Bool }

export query me(user: User, db: State) -> Me {
  caller = access.caller(user)
  Me {
    name: name_of(db.names, user.id),
    role: roles.with_rank(user.role),
    is_staff: caller.is_staff(),
    is_manager: caller.is_manager(),
  }
}

// Accounts only come from invitations (people.stet). The page never calls this, which is here to
// say so to anyone who asks to join.
export mutation join(
  edit _session: Session,
  name: UserName,
  email: Text,
  password: Password,
  code: Text?,
) by anyone {
  safe to repeat

  // A request with a field that isn't named here would get another refusal.
  _ = (name, email, password, code)
  fail calls.forbidden("You need an invitation to join.")
}

export mutation sign_in(edit session: Session, email: Text, password: Password) by anyone {
  safe to repeat

  backend.sign_in(edit session, email, password, database)
}

export mutation change_password(
  edit session: Session,
  user: User,
  old_password: Password,
  new_password: Password,
) {
  backend.change_password(edit session, user, old_password, new_password, database, (_, _) => {})
}
