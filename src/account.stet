// Signing in, and a user's own account. Only an invitation, in people.stet, makes a new one.
import calls { Edit }
import server/backend { Password, Session, User }
import ../share/values { name_key }
import ./access
import ./state { database, State }

pub type UserName = state.UserName

pub fn name_of(db: State, user_id: Str) -> Text { db.names.get(user_id) else "" }

export query my_name(user: User, db: State) -> UserName {
  db.names.get(user.id) else panic("an account is created with its name")
}

export mutation rename(user: User, edit db: State, change: Edit<UserName>) -> UserName {
  claim if succeeds and db.names.row(user.id) != (old db).names.row(user.id) {
    db.has_name_alone(user.id)
  }

  saved = my_name(user, db)
  name = change.over(saved)
  if name != saved { check_name(db, user.id, name) }
  db.names.put(user.id, name)
  name
}

// A remark is signed with nothing but its author's name.
fn check_name(db: State, user_id: Str, name: Str) {
  key = name_key(name)
  for (other_id, other) in db.names.all().to_list() {
    if other_id != user_id and name_key(other) == key {
      fail calls.invalid("Someone else is already called {other}.")
    }
  }
}

export query allowed(user: User) -> List<access.Action> { access.allowed(user.role) }

// Every geologist has a vote, so strangers can't join. No screen calls this, and it's only here to
// tell a stranger so.
export mutation join(
  edit _session: Session,
  name: UserName,
  email: Text,
  password: Password,
  code: Text?,
) by anyone {
  safe to repeat

  _ = (name, email, password, code)  // A call gives these by name, so they keep their names.
  fail calls.forbidden("You need an invitation to join.")
}

export mutation sign_in(edit session: Session, email: Text, password: Password) by anyone {
  safe to repeat

  backend.sign_in(edit session, email, password, database)
}

export mutation change_password(
  edit session: Session,
  user: User,
  old_password: Password,
  new_password: Password,
) {
  backend.change_password(edit session, user, old_password, new_password, database, (_, _) => {})
}
