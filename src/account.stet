// Joining, signing in, and a user's own account.
import calls { Edit }
import server/backend { Password, Session, User }
import ../share/joining { anyone_may_join }
import ../share/values { name_key }
import ./access
import ./account_mail
import ./state { database, State }

pub type UserName = state.UserName

pub fn name_of(db: State, user_id: Str) -> Text { db.names.get(user_id) else "" }

export query my_name(user: User, db: State) -> UserName {
  db.names.get(user.id) else panic("an account is created with its name")
}

export mutation rename(user: User, edit db: State, change: Edit<UserName>) -> UserName {
  claim if succeeds and db.names.row(user.id) != (old db).names.row(user.id) {
    db.has_name_alone(user.id)
  }

  saved = my_name(user, db)
  name = change.over(saved)
  if name != saved { check_name(db, user.id, name) }
  db.names.put(user.id, name)
  name
}

// A remark is signed with nothing but its author's name.
fn check_name(db: State, user_id: Str, name: Str) {
  key = name_key(name)
  for (other_id, other) in db.names.all().to_list() {
    if other_id != user_id and name_key(other) == key {
      fail calls.invalid("Someone else is already called {other}.")
    }
  }
}

export query allowed(user: User) -> List<access.Action> { access.allowed(user.role) }

// The page calls this twice: the first call mails a code, and the second brings it. Without that, a
// stranger could take someone's address, and be given their records by staff who go by it. The
// function that's passed last runs in the transaction that adds the user. It can refuse them or
// save rows.
export mutation join(
  edit session: Session,
  name: UserName,
  email: Text,
  password: Password,
  code: Text?,
) by anyone {
  safe to repeat

  if not anyone_may_join { fail calls.forbidden("You need an invitation to join.") }
  account_mail.check_can_send()
  backend.sign_up_with_code(edit session, email, password, code, database, (draft, user) => {
    draft.state.names.insert(user.id, name)
  })
}

export mutation sign_in(edit session: Session, email: Text, password: Password) by anyone {
  safe to repeat

  backend.sign_in(edit session, email, password, database)
}

export mutation change_password(
  edit session: Session,
  user: User,
  old_password: Password,
  new_password: Password,
) {
  backend.change_password(edit session, user, old_password, new_password, database, (_, _) => {})
}
