// Signing in, and a user's own account.
import calls
import server/backend { Password, Session, User }
import ./meeting
import ./roles { Role }
import ./state { database, State }

pub type UserName = meeting.Name

pub fn name_of(db: State, user_id: Str) -> Text { db.names.get(user_id) else "" }

export query my_name(user: User, db: State) -> Text { name_of(db, user.id) }

export query is_secretary(user: User) -> Bool { roles.is_secretary(user.role) }
export query is_admin(user: User) -> Bool { user.role >= Role.admin.rank() }

// Accounts are by invitation. No screen calls this, and anyone who asks directly is told why not.
// allow(unread): A request still has these fields, by these names.
export mutation join(
  edit _session: Session,
  name: UserName,
  email: Text,
  password: Password,
  code: Text?,
) by anyone {
  safe to repeat

  fail calls.forbidden("You need an invitation to join.")
}

export mutation sign_in(edit session: Session, email: Text, password: Password) by anyone {
  safe to repeat

  backend.sign_in(edit session, email, password, database)
}

export mutation change_password(
  edit session: Session,
  user: User,
  old_password: Password,
  new_password: Password,
) {
  backend.change_password(edit session, user, old_password, new_password, database, (_, _) => {})
}
