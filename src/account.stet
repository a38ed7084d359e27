// Signing in, and a user's own account.
import calls { Edit }
import server/backend { Password, Session, Tx, User }
import ../share/attempt { Attempt }
import ../share/look_alikes
import ../share/visible
import ./access
import ./roles { Role }
import ./state { database, Person, State }

pub type UserName = state.UserName

pub data Me { id: Text, name: UserName, role: Role }

export query me(user: User, db: State) -> Me {
  viewer = access.viewer(db, user)
  Me { id: viewer.id, name: db.name_of(viewer.id), role: viewer.role }
}

export mutation rename(
  user: User,
  edit db: State,
  edit tx: Tx,
  name: Edit<UserName>,
  _attempt: Attempt = "",
) -> UserName {
  viewer = access.viewer(db, user)
  person = db.people.get(viewer.id) else panic("a viewer works here")
  new_name = name.over(person.name)
  check_name(new_name)
  check_name_is_free(db, tx, viewer.id, new_name)
  db.people.put(viewer.id, Person { ..person, name: new_name })
  new_name
}

pub fn check_name(name: Str) {
  if visible.is_blank(name) { fail calls.invalid("Enter a name.", field: "name") }
}

// Anyone may respell their own name, even if it has a twin. Everyone with an account holds theirs,
// which leaves out only those whose invitation was withdrawn.
pub fn check_name_is_free(db: State, tx: Tx, person_id: Str, name: Str) {
  for key in look_alikes.keys_of(name) {
    holders = db.people.all().keys().filter(id => {
      tx.members.get(id) is not none and look_alikes.keys_of(db.name_of(id)).has(key)
    })

    if not holders.is_empty() and not holders.any(id => id == person_id) {
      fail calls.invalid(
        "Someone else in the office has that name, or had it when they left.",
        field: "name",
      )
    }
  }
}

// So that whoever has just started a new server is told how to get in.
export query is_server_new(db: State) -> Bool by anyone { db.people.size() == 0 }

export mutation sign_in(edit session: Session, email: Text, password: Password) by anyone {
  safe to repeat

  backend.sign_in(edit session, email, password, database)
}

export mutation change_password(
  edit session: Session,
  user: User,
  old_password: Password,
  new_password: Password,
) {
  backend.change_password(edit session, user, old_password, new_password, database, (_, _) => {})
}
