// Opening matters, editing their details, and looking them up.
import calls { Edit }
import time { Date }
import server/backend { Now, Tx, User }
import ../share/attempt { Attempt }
import ../share/look_alikes
import ../share/visible
import ./access
import ./deadline { Deadline }
import ./matter { Details, Matter, Plan }
import ./next_step { NextStep }
import ./state { State }
import ./steps
import ./undo { Offer }

pub data Opening { details: Details, last_worked_on: Date, next: Plan }

// Returns the new matter's id.
export mutation open(
  user: User,
  edit db: State,
  edit tx: Tx,
  opening: Opening,
  _attempt: Attempt = "",
) -> Text {
  viewer = access.viewer(db, user)
  Opening { details, last_worked_on, next } = opening
  (id, today) = (tx.new_id(), db.date_at(tx.now))
  if db.matters.has(id) { panic("a new id is never in use") }
  check_label(db, id, details.label)
  if last_worked_on > today {
    fail calls.invalid("That day hasn't come yet.", field: "last_worked_on")
  }

  next_step.check_plan(db, next, today)
  viewer.save(edit db, tx, id, Matter(details, last_worked_on, next), :opened(last_worked_on, next))
  id
}

export mutation edit_details(
  user: User,
  edit db: State,
  edit tx: Tx,
  id: Text,
  details: Edit<Details>,
  _attempt: Attempt = "",
) -> Details {
  viewer = access.viewer(db, user)
  var saved = viewer.matter(db, id)
  edited = details.over(saved.details)
  if edited == saved.details { return edited }
  if edited.limit != saved.details.limit { viewer.permit(:change_limit) }
  if edited.label != saved.details.label { check_label(db, id, edited.label) }
  event = saved.set_details(edited)
  viewer.save(edit db, tx, id, saved, event)
  edited
}

fn check_label(db: State, id: Str, label: Str) {
  if visible.is_blank(label) {
    fail calls.invalid("Enter a file label.", field: "details.label")
  }

  holders =
    look_alikes.keys_of(label).flat_map(key => db.matters.all_with_key(it => it.label, key).keys())
  if holders.any(it => it != id) {
    fail calls.invalid("Another matter, open or closed, has that label.", field: "details.label")
  }
}

export mutation backdate(
  user: User,
  edit db: State,
  edit tx: Tx,
  id: Text,
  last_worked_on: Edit<Date>,
) -> Date {
  viewer = access.viewer(db, user)
  var saved = viewer.matter(db, id)
  if db.standing_finishes(id) > 0 {
    fail calls.invalid("A step has been finished, so the silence counts from that.")
  }

  day = last_worked_on.over(saved.silent_since)
  if day == saved.silent_since { return day }
  if day > saved.silent_since { fail calls.invalid("This day can only be moved earlier.") }
  event = saved.backdate(day)
  viewer.save(edit db, tx, id, saved, event)
  day
}

// An open matter has `next`, and a closed one has `closed_on`.
pub data MatterFile {
  id: Text,
  revision: Int,
  details: Details,
  silent_since: Date,
  next: NextStep?,
  closed_on: Date?,
  deadlines: List<Deadline>,  // earliest first
  may_take_back: Bool,        // the finish that named `next`
  may_backdate: Bool,
  undo: Offer,
}

export query one(user: User, db: State, now: Now, id: Text) -> MatterFile {
  viewer = access.viewer(db, user)
  saved = viewer.matter(db, id)
  mistake = some(steps.finish_to_take_back(db, viewer, id, saved)) catch _ { none }
  MatterFile {
    id,
    revision: saved.revision,
    details: saved.details,
    silent_since: saved.silent_since,
    next: next_step.shown(db, id, saved, db.date_at(now)),
    closed_on: if saved.status is :closed(day) { day } else { none },
    deadlines: deadline.earliest_first(saved.deadlines),
    may_take_back: mistake is not none,
    may_backdate: db.standing_finishes(id) == 0,
    undo: undo.offer(db, viewer, id, saved),
  }
}

export query list_open(user: User, db: State, now: Now) -> List<NextStep> {
  claim if succeeds { next_step.are_all_open(result, db, db.date_at(now)) }

  next_step.all(db, access.viewer(db, user), db.date_at(now))
}

pub data ClosedMatter { id: Text, label: Text, about: Text, closed_on: Date }

export query list_closed(user: User, db: State) -> List<ClosedMatter> {
  access.viewer(db, user).all_matters(db).filter_map(((id, saved)) => {
    :closed(closed_on) = saved.status else return none
    ClosedMatter { id, label: saved.details.label, about: saved.details.about, closed_on }
  })
}
