// Signing in, and a user's own account.
import calls
import server/backend { Password, Session, User }
import ./roles { Role }
import ./state { database, State }

pub type UserName = state.UserName

pub fn name_of(db: State, user_id: Str) -> Text { db.names.get(user_id) else "" }

pub data Profile { name: Text, is_dispatcher: Bool, is_admin: Bool }

export query me(user: User, db: State) -> Profile {
  Profile {
    name: name_of(db, user.id),
    is_dispatcher: user.role >= Role.dispatcher.rank(),
    is_admin: user.role >= Role.admin.rank(),
  }
}

// Drivers hold keys to machines, so a dispatcher invites each of them. The page has no form for
// this, and it's only here to tell anyone who tries to sign up why they can't.
export mutation join(
  edit _session: Session,
  name: UserName,
  email: Text,
  password: Password,
  code: Text?,
) by anyone {
  safe to repeat

  _ = (name, email, password, code)  // These names are the request's fields, so they have to stay.
  fail calls.forbidden("You need an invitation to join.")
}

export mutation sign_in(edit session: Session, email: Text, password: Password) by anyone {
  safe to repeat

  backend.sign_in(edit session, email, password, database)
}

export mutation change_password(
  edit session: Session,
  user: User,
  old_password: Password,
  new_password: Password,
) {
  backend.change_password(edit session, user, old_password, new_password, database, (_, _) => {})
}
