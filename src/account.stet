// Signing in, and a member's own account.
import calls { Edit }
import server/backend { Password, Session, User }
import ./access
import ./roles { Role }
import ./rules/name_rules { UserName }
import ./state { database, State }

pub data Me { name: UserName, role: Role, manages_club: Bool }

export query me(user: User) -> Me {
  viewer = access.viewer(user)
  Me {
    name: database.state().name_of(user.id),
    role: viewer.role,
    manages_club: access.manages_club(viewer),
  }
}

export mutation rename(user: User, edit db: State, name: Edit<UserName>) -> UserName {
  new_name = name.over(db.name_of(user.id))
  name_rules.choose(edit db.names, user.id, new_name)
  new_name
}

export mutation sign_in(edit session: Session, email: Text, password: Password) by anyone {
  safe to repeat

  backend.sign_in(edit session, email, password, database)
}

export mutation change_password(
  edit session: Session,
  user: User,
  old_password: Password,
  new_password: Password,
) {
  backend.change_password(edit session, user, old_password, new_password, database, (_, _) => {})
}
