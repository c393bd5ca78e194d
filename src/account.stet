// Signing in, and a user's own account. People only get one by invitation, in people.stet.
import calls
import server/backend { Password, Session, User }
import ./access
import ./roles { Role }
import ./state { database, State }

pub type UserName = state.UserName

pub fn name_of(db: State, user_id: Str) -> Text { db.names.get(user_id) else "" }

pub data Me { name: Text, role: Role, is_designer: Bool }

export query me(user: User, db: State) -> Me {
  Me {
    name: name_of(db, user.id),
    role: roles.with_rank(user.role),
    is_designer: access.is_designer(user),
  }
}

// The app holds customers' addresses, so nobody can create their own account. The page never calls
// this, and anything else that does is told why not.
export mutation join(
  edit _session: Session,
  name: UserName,
  email: Text,
  password: Password,
  code: Text?,
) by anyone {
  safe to repeat

  _ = (name, email, password, code)  // A caller sends these by name, so they can't be renamed.
  fail calls.forbidden("You need an invitation to join.")
}

export mutation sign_in(edit session: Session, email: Text, password: Password) by anyone {
  safe to repeat

  backend.sign_in(edit session, email, password, database)
}

export mutation change_password(
  edit session: Session,
  user: User,
  old_password: Password,
  new_password: Password,
) {
  backend.change_password(edit session, user, old_password, new_password, database, (_, _) => {})
}
