// Signing in, and a user's own account.
import calls
import server/backend { Password, Session, User }
import ./roles
import ./state { database, State }

pub type UserName = state.UserName

pub fn name_of(db: State, user_id: Str) -> UserName {
  db.names.get(user_id) else panic("every account has a name")
}

export query my_name(user: User, db: State) -> Text { name_of(db, user.id) }

export query is_officer(user: User) -> Bool { roles.is_officer(user.role) }
export query is_admin(user: User) -> Bool { roles.is_admin(user.role) }

// People join by invitation (people.invite), so this refuses everyone. The page never calls it.
// allow(unread): the parameters decide what a caller sends, and how the refusal is served.
export mutation join(
  edit session: Session,
  name: UserName,
  email: Text,
  password: Password,
  code: Text?,
) by anyone {
  safe to repeat

  fail calls.forbidden("You need an invitation to join.")
}

export mutation sign_in(edit session: Session, email: Text, password: Password) by anyone {
  safe to repeat

  backend.sign_in(edit session, email, password, database)
}

export mutation change_password(
  edit session: Session,
  user: User,
  old_password: Password,
  new_password: Password,
) {
  backend.change_password(edit session, user, old_password, new_password, database, (_, _) => {})
}
