// Signing in, and a user's own account. The only way to get one is an invitation, in people.stet.
import calls
import server/backend { Password, Session, User }
import ./roles
import ./state { database, State }

pub type UserName = state.UserName

pub fn name_of(db: State, user_id: Str) -> UserName { db.names.get(user_id) else "Someone" }

export query my_name(user: User, db: State) -> Text { name_of(db, user.id) }

export query is_restorer(user: User) -> Bool { roles.is_restorer(user.role) }

// This always refuses, and the page doesn't call it. It's kept so that a caller is told why.
// allow(unread): The parameters stay as they were, so that the same calls get this refusal.
export mutation join(
  edit session: Session,
  name: UserName,
  email: Text,
  password: Password,
  code: Text?,
) by anyone {
  safe to repeat

  fail calls.forbidden("You need an invitation to join.")
}

export mutation sign_in(edit session: Session, email: Text, password: Password) by anyone {
  safe to repeat

  backend.sign_in(edit session, email, password, database)
}

export mutation change_password(
  edit session: Session,
  user: User,
  old_password: Password,
  new_password: Password,
) {
  backend.change_password(edit session, user, old_password, new_password, database, (_, _) => {})
}
