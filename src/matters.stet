// Opening matters, and listing them.
import calls
import time { Date }
import unicode
import server/backend { Tx, User }
import server/private_rows { Private }
import ./access
import ./matter { Details, Matter, Plan }
import ./state { State }

pub data Opening { details: Details, last_worked_on: Date, first: Plan }

// Returns the new matter's id.
export mutation open(user: User, edit db: State, edit tx: Tx, opening: Opening) -> Text {
  _ = access.viewer(db, user)
  Opening { details, last_worked_on, first } = opening
  id = tx.new_id()
  check_label(db, id, details.label)
  db.matters.insert(id, Private(state.row_owner, Matter(details, last_worked_on, first)))
  id
}

fn check_label(db: State, id: Str, label: Str) {
  (holder, _) = db.matters.find(it => it.label, unicode.name_key(label)) else return
  if holder != id {
    fail calls.invalid("Another matter, open or closed, has that label.", field: "details.label")
  }
}

export query labels(user: User, db: State) -> List<Text> {
  viewer = access.viewer(db, user)
  db.matters.all().keys().map(id => Text(viewer.matter(db, id).details.label))
}
