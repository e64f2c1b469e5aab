// Signing in, and a user's own account.
import calls
import server/backend { Password, Session, User }
import ./roles { Role }
import ./state { database, State }

pub type UserName = state.UserName

pub fn name_of(db: State, user_id: Str) -> Text { db.names.get(user_id) else "" }

pub data Me { name: Text, role: Role }

export query me(user: User, db: State) -> Me {
  Me { name: name_of(db, user.id), role: roles.with_rank(user.role) }
}

// People join by invitation only, so this just tells a caller that. The page never calls it.
// allow(unread): a call that passes these has to reach the refusal.
export mutation join(
  edit session: Session,
  name: UserName,
  email: Text,
  password: Password,
  code: Text?,
) by anyone {
  safe to repeat

  claim fails and backend.sign_up_with_code never called

  fail calls.forbidden("You need an invitation to join.")
}

export mutation sign_in(edit session: Session, email: Text, password: Password) by anyone {
  safe to repeat

  backend.sign_in(edit session, email, password, database)
}

export mutation change_password(
  edit session: Session,
  user: User,
  old_password: Password,
  new_password: Password,
) {
  backend.change_password(edit session, user, old_password, new_password, database, (_, _) => {})
}
