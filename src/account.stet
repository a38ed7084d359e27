// Signing in, and a user's own account.
import calls { Edit }
import server/backend { Password, Session, User }
import ./access
import ./roles { Role }
import ./state { database, Person, State }
import ./visible

pub type UserName = state.UserName

pub data Me { id: Text, name: UserName, role: Role }

export query me(user: User, db: State) -> Me {
  viewer = access.viewer(db, user)
  Me { id: viewer.id, name: db.name_of(viewer.id), role: viewer.role }
}

export mutation rename(user: User, edit db: State, name: Edit<UserName>) -> UserName {
  viewer = access.viewer(db, user)
  person = db.people.get(viewer.id) else panic("a viewer works here")
  new_name = name.over(person.name)
  check_name(new_name)
  db.people.put(viewer.id, Person { ..person, name: new_name })
  new_name
}

pub fn check_name(name: Str) {
  if visible.is_blank(name) { fail calls.invalid("Enter a name.", field: "name") }
}

// So that whoever has just started a new server is told how to get in.
export query is_server_new(db: State) -> Bool by anyone { db.people.size() == 0 }

export mutation sign_in(edit session: Session, email: Text, password: Password) by anyone {
  safe to repeat

  backend.sign_in(edit session, email, password, database)
}

export mutation change_password(
  edit session: Session,
  user: User,
  old_password: Password,
  new_password: Password,
) {
  backend.change_password(edit session, user, old_password, new_password, database, (_, _) => {})
}
