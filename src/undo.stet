// Undoing a matter's latest change, if that was to its step or to a deadline.
import calls
import server/backend { Tx, User }
import ./access { Viewer }
import ./deadline { Terms }
import ./deadlines
import ./matter { Matter, Note, Plan, Step }
import ./state { State }

// What an undo would put back.
pub type Undo = step(Step) | deadline(number: Int, terms: Terms, needs_reason: Bool)

// What the matter's latest entry offers to one person.
pub type Offer = nothing | undo(Undo) | barred(why: Text)

pub fn offer(db: State, viewer: Viewer, id: Str, saved: Matter) -> Offer {
  found = find(db, viewer, id, saved) catch refusal { return :barred(refusal.message) }
  if found is some(undo) { :undo(undo) } else { :nothing }
}

// `revision` is the change that the screen showed. An undo makes a new one, so it only works once.
export mutation latest(
  user: User,
  edit db: State,
  edit tx: Tx,
  id: Text,
  revision: Int,
  reason: Note = "",
) {
  viewer = access.viewer(db, user)
  var saved = viewer.matter(db, id)
  if revision != saved.revision {
    fail calls.invalid("The matter has changed since then, so that can't be undone.")
  }

  found = find(db, viewer, id, saved)
    else fail calls.invalid("Only a change to a step or a deadline can be undone.")
  event = match found {
    :step(step) => saved.put_step_back(step)
    :deadline(number, terms, needs_reason) => {
      if needs_reason { deadlines.check_reason(reason) }
      saved.put_deadline_back(number, terms, reason)
    }
  }

  viewer.save(edit db, tx, id, saved, event)
}

// Returns none if the latest change isn't of a kind to undo, and refuses if a rule is in the way.
fn find(db: State, viewer: Viewer, id: Str, saved: Matter) -> Undo? {
  step = try saved.next_step()
  match (try viewer.entry(db, id, saved.revision)).event {
    :replanned(was, now) => {
      if step.plan != now { panic("the history says what the step became") }
      check_owner(db, was)

      // The entry doesn't have the old count, but only a later date added to it.
      postponements = step.postponements - (if now.due > was.due { 1 } else { 0 })
      :step(Step { ..step, plan: was, postponements })
    }
    :deadline_changed(number, was, now, _) => {
      if saved.deadlines[number].terms != now { panic("the history says what the deadline became") }
      would_ease = was.is_easier_than(now)
      if would_ease { viewer.permit(:undo_to_ease) }
      :deadline(number, was, would_ease)
    }
    else => none
  }
}

fn check_owner(db: State, was: Plan) {
  if not db.works_here(was.owner_id) {
    fail calls.invalid(
      "This can't be undone, since {db.name_of(was.owner_id)} no longer works in the office."
    )
  }
}
