// Signing in, and a user's own account.
import server/backend { Password, Session, User }
import ./roles
import ./state { database, State }

pub data Me { name: Text, is_auditor: Bool, is_lead: Bool }

export query me(user: User, db: State) -> Me {
  Me {
    name: db.person(user.id).profile.name,
    is_auditor: roles.is_auditor(user.role),
    is_lead: roles.is_lead(user.role),
  }
}

export mutation sign_in(edit session: Session, email: Text, password: Password) by anyone {
  safe to repeat

  backend.sign_in(edit session, email, password, database)
}

export mutation change_password(
  edit session: Session,
  user: User,
  old_password: Password,
  new_password: Password,
) {
  backend.change_password(edit session, user, old_password, new_password, database, (_, _) => {})
}
