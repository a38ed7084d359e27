// Who may see and do what. Queries and mutations get their rows from here, and don't test the user
// themselves.
import calls
import server/backend { Tx, User }
import server/private_rows { Private, Reader }
import ./matter { Entry, Event, Matter }
import ./roles { Role }
import ./state { State }

// Someone who works in the office. Only this module can make one, and reading a matter takes one.
pub check Viewer { pub readonly id: Text, pub readonly role: Role, reader: Reader }
  where reader.owner == state.row_owner

pub fn viewer(db: State, user: User) -> Viewer {
  claim succeeds == db.works_here(user.id)

  if not db.works_here(user.id) { fail calls.forbidden("You don't work in this office.") }
  Viewer {
    id: user.id,
    role: roles.with_rank(user.role),
    reader: private_rows.read_as(state.row_owner),
  }
}

// What only the lawyer may do to a matter. Everyone in the office may do the rest.
pub table Power | refusal: Str {
  close         | "Only the lawyer can close a matter."
  reopen        | "Only the lawyer can reopen a matter."
  change_limit  | "Only the lawyer can change a matter's limit."
  reach_back    | "Only the lawyer can take back a finish once something else has changed."
  ease_deadline | "Only the lawyer can move a deadline later or shorten its warning."
  undo_to_ease  | "Only the lawyer can undo this, since that moves the deadline later or shortens its warning."
  strike_out    | "Only the lawyer can strike out a deadline."
}

pub fn Viewer.permit(self, power: Power) {
  claim succeeds == (@role is :lawyer)

  if @role is not :lawyer { fail calls.forbidden(power.refusal) }
}

pub fn Viewer.find(self, db: State, id: Str) -> Matter? {
  stored = try db.matters.get(id)
  stored.read(@reader)
}

pub fn Viewer.matter(self, db: State, id: Str) -> Matter {
  @find(db, id) else fail calls.not_found("There's no such matter.")
}

// Each matter comes with its id.
pub fn Viewer.open_matters(self, db: State) -> List<(Text, Matter)> {
  claim every (id, saved) in result { db.saved_matter(id) == saved }
  claim every id: Text {
    if db.saved_matter(id)?.status is some(:open(_)) { result.any(it => it.0 == id) }
  }

  @read_all(db.matters.all_by(it => it.step_owner).to_list())
}

pub fn Viewer.all_matters(self, db: State) -> List<(Text, Matter)> {
  @read_all(db.matters.all().to_list())
}

fn Viewer.read_all(self, rows: [(Text, Private<Matter>)]) -> List<(Text, Matter)> {
  rows.filter_map(((id, stored)) => (copy id, copy (try stored.read(@reader))))
}

pub fn Viewer.entry(self, db: State, id: Str, revision: Int) -> Entry? {
  stored = try db.history.get((id, revision))
  stored.read(@reader)
}

// Oldest first.
pub fn Viewer.history(self, db: State, id: Str) -> List<Entry> {
  db.history.all().under(id).values().map(stored => {
    copy (stored.read(@reader) else panic("the office can read every entry"))
  })
}

// Saves a new revision of a matter, and the event that led to it.
pub fn Viewer.save(self, edit db: State, tx: Tx, id: Str, changed: Matter, event: Event) {
  entry = Entry { at: tx.now, author_id: tx.user_id, event }
  db.history.insert((id, changed.revision), Private(@reader.owner, entry))
  db.matters.put(id, Private(@reader.owner, changed))
}
