// Signing in, and a user's own account.
import server/backend { Password, Session, User }
import ./access { Action }
import ./roles { Role }
import ./state { database, State }

pub type UserName = state.UserName

pub fn name_of(db: State, user_id: Str) -> Text { db.people.get(user_id)?.name else "" }

// The page offers only what's in `may`. `has_had_duty` counts any that was ever published.
pub data Me { id: Text, name: Text, role: Role, may: List<Action>, has_had_duty: Bool }

export query me(user: User, db: State) -> Me {
  Me {
    id: user.id,
    name: name_of(db, user.id),
    role: roles.with_rank(user.role),
    may: Action.all.filter(action => access.may(user.role, action)),
    has_had_duty: db.bulletins.count_under(user.id) > 0,
  }
}

export mutation sign_in(edit session: Session, email: Text, password: Password) by anyone {
  safe to repeat

  backend.sign_in(edit session, email, password, database)
}

export mutation change_password(
  edit session: Session,
  user: User,
  old_password: Password,
  new_password: Password,
) {
  backend.change_password(edit session, user, old_password, new_password, database, (_, _) => {})
}
