// Closing a matter and reopening it, which only the lawyer may do.
import calls { Seen }
import server/backend { Tx, User }
import ./access
import ./matter { Note, Plan, Step }
import ./next_step
import ./state { State }
import ./steps

// `seen` is the step that the lawyer was looking at, so she can't drop a newer one unread.
export mutation close(
  user: User,
  edit db: State,
  edit tx: Tx,
  id: Text,
  seen: Seen<Step>,
  note: Note,
) {
  viewer = access.viewer(db, user)
  viewer.permit(:close)
  var saved = viewer.matter(db, id)
  steps.check_step(db, viewer, id, saved, seen)
  if saved.pending_deadlines().first() is some(earliest) {
    fail calls.invalid(
      "“{earliest.terms.words}” is still pending. Every deadline has to be met or struck out before the matter is closed."
    )
  }

  event = saved.close(db.date_at(tx.now), note)
  viewer.save(edit db, tx, id, saved, event)
}

pub data Reopening { next: Plan }

// Without `seen_revision`, a call that came late could reverse a newer closing.
export mutation reopen(
  user: User,
  edit db: State,
  edit tx: Tx,
  id: Text,
  seen_revision: Seen<Int>,
  reopening: Reopening,
) {
  viewer = access.viewer(db, user)
  viewer.permit(:reopen)
  var saved = viewer.matter(db, id)
  if saved.status is :open(_) { fail calls.invalid("This matter is already open.") }
  seen_revision.check_unchanged(saved.revision)
  next_step.check_plan(db, reopening.next, db.date_at(tx.now))
  event = saved.reopen(reopening.next)
  viewer.save(edit db, tx, id, saved, event)
}
