// Adding a matter's deadlines, changing them and striking them out. Only a finish meets one.
import calls { Edit, Seen }
import server/backend { Tx, User }
import ../share/attempt { Attempt }
import ../share/visible
import ./access
import ./deadline { Deadline, Terms }
import ./matter { Matter, Note }
import ./state { State }

export mutation add(
  user: User,
  edit db: State,
  edit tx: Tx,
  id: Text,
  terms: Terms,
  _attempt: Attempt = "",
) {
  viewer = access.viewer(db, user)
  var saved = viewer.matter(db, id)
  if saved.status is :closed(_) { fail calls.invalid("This matter has been closed.") }
  check_words(terms)
  event = saved.add_deadline(terms)
  viewer.save(edit db, tx, id, saved, event)
}

export mutation change(
  user: User,
  edit db: State,
  edit tx: Tx,
  id: Text,
  seen: Seen<Deadline>,
  terms: Edit<Terms>,
  reason: Note,
) -> Terms {
  viewer = access.viewer(db, user)
  var saved = viewer.matter(db, id)
  check_pending(saved, seen.value)
  was = seen.value.terms
  now = terms.over(was)
  if now == was { return now }
  if now.is_easier_than(was) {
    viewer.permit(:ease_deadline)
    check_reason(reason)
  }

  check_words(now)
  event = saved.change_deadline(seen.value.number, now, reason)
  viewer.save(edit db, tx, id, saved, event)
  now
}

export mutation strike_out(
  user: User,
  edit db: State,
  edit tx: Tx,
  id: Text,
  seen: Seen<Deadline>,
  reason: Note,
) {
  viewer = access.viewer(db, user)
  viewer.permit(:strike_out)
  var saved = viewer.matter(db, id)
  check_pending(saved, seen.value)
  check_reason(reason)
  event = saved.strike_out(seen.value.number, reason)
  viewer.save(edit db, tx, id, saved, event)
}

// Refuses unless the deadline is pending, and is still just as the screen showed it.
pub fn check_pending(saved: Matter, seen: Deadline) {
  claim succeeds == (saved.deadlines.get(seen.number) == seen and seen.outcome is :pending)

  current = saved.deadlines.get(seen.number) else fail calls.not_found("There's no such deadline.")
  why = match current.outcome {
    :pending if current == seen => return
    :pending => "has been changed since you saw it. Check it, and try again."
    :met(_) => "has already been met."
    :struck_out => "has been struck out."
  }

  fail calls.invalid("“{seen.terms.words}” {why}").with_code("deadline_changed")
}

fn check_words(terms: Terms) {
  if visible.is_blank(terms.words) {
    fail calls.invalid("Say what the deadline is.", field: "terms.words")
  }
}

pub fn check_reason(reason: Str) {
  if visible.is_blank(reason) { fail calls.invalid("Give a reason.", field: "reason") }
}
