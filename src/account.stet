// Signing in, and a user's own account. Nobody joins without an invitation (people.stet).
import server/backend { Password, Session, User }
import ./access
import ./state { database, State }

pub data Me { name: Text, brand_name: Text?, is_planner: Bool, is_admin: Bool }

pub fn name_of(db: State, user_id: Str) -> Text { db.names.get(user_id) else "" }

export query me(user: User, db: State) -> Me {
  Me {
    name: name_of(db, user.id),
    brand_name: access.own_brand(db, user)?.name,
    is_planner: access.is_planner(user),
    is_admin: access.is_admin(user),
  }
}

export mutation sign_in(edit session: Session, email: Text, password: Password) by anyone {
  safe to repeat

  backend.sign_in(edit session, email, password, database)
}

export mutation change_password(
  edit session: Session,
  user: User,
  old_password: Password,
  new_password: Password,
) {
  backend.change_password(edit session, user, old_password, new_password, database, (_, _) => {})
}
