// Who may see and do what. Queries and mutations get their rows from here, and don't test the user
// themselves.
import calls
import server/backend { User }
import server/private_rows { Reader }
import ./matter { Matter }
import ./state { State }

// Someone who works in the office. Only this module can make one, and reading a matter takes one.
pub check Viewer { pub readonly id: Text, reader: Reader }

pub fn viewer(db: State, user: User) -> Viewer {
  claim succeeds == db.names.has(user.id)

  if not db.names.has(user.id) { fail calls.forbidden("You don't work in this office.") }
  Viewer { id: user.id, reader: private_rows.read_as(state.office) }
}

pub fn Viewer.matter(self, db: State, id: Str) -> Matter {
  stored = db.matters.get(id) else fail calls.not_found("There's no such matter.")
  stored.read(@reader) else fail calls.not_found("There's no such matter.")
}
