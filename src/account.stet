// Signing in, and a user's own account.
import calls
import server/backend { Password, Session, User }
import ./new_names { NewUserName }
import ./roles { Role }
import ./state { database, State }

pub fn name_of(db: State, user_id: Str) -> Text { db.names.get(user_id) else "" }

export query my_name(user: User, db: State) -> Text { name_of(db, user.id) }

export query is_staff(user: User) -> Bool { user.role >= Role.coordinator.rank() }
export query is_admin(user: User) -> Bool { user.role >= Role.admin.rank() }

// No screen calls this. It stays so that whoever tries to join is told why they can't.
// allow(unread): A caller sends these by name, and is told first if one doesn't fit its type.
export mutation join(
  edit session: Session,
  name: NewUserName,
  email: Text,
  password: Password,
  code: Text?,
) by anyone {
  safe to repeat

  fail calls.forbidden("You need an invitation to join.")
}

export mutation sign_in(edit session: Session, email: Text, password: Password) by anyone {
  safe to repeat

  backend.sign_in(edit session, email, password, database)
}

export mutation change_password(
  edit session: Session,
  user: User,
  old_password: Password,
  new_password: Password,
) {
  backend.change_password(edit session, user, old_password, new_password, database, (_, _) => {})
}
