// Who may see and do what. Queries and mutations get their rows from here, and don't test the user
// themselves.
import calls
import server/backend { User }
import server/private_rows { Reader }
import ./matter { Matter }
import ./roles { Role }
import ./state { State }

// Someone who works in the office. Only this module can make one, and reading a matter takes one.
pub check Viewer { pub readonly id: Text, pub readonly role: Role, reader: Reader }

pub fn viewer(db: State, user: User) -> Viewer {
  claim succeeds == db.works_here(user.id)

  if not db.works_here(user.id) { fail calls.forbidden("You don't work in this office.") }
  Viewer {
    id: user.id,
    role: roles.with_rank(user.role),
    reader: private_rows.read_as(state.row_owner),
  }
}

pub fn Viewer.matter(self, db: State, id: Str) -> Matter {
  stored = db.matters.get(id) else fail calls.not_found("There's no such matter.")
  stored.read(@reader) else fail calls.not_found("There's no such matter.")
}
