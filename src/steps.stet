// Finishing a matter's next step, taking that back, and changing the plan for a step.
import calls { Edit, Seen }
import time { Date }
import server/backend { Now, Tx, User }
import ./access { Viewer }
import ./deadline { Deadline }
import ./deadlines
import ./matter { Finish, Matter, Note, Plan, Step }
import ./next_step { NextStep }
import ./state { State }

// `meets` has the deadlines that were ticked, as the form showed them.
pub data Report { done_on: Date, note: Note = "", next: Plan, meets: List<Deadline> = [] }

// `seen` is the step that the person was looking at, so they can't finish the one after it unread.
export mutation finish(
  user: User,
  edit db: State,
  edit tx: Tx,
  id: Text,
  seen: Seen<Step>,
  report: Report,
) {
  (viewer, today) = (access.viewer(db, user), db.date_at(tx.now))
  var saved = viewer.matter(db, id)
  check_step(db, viewer, id, saved, seen)
  check_ticks(saved, report.meets)
  check_done_on(report.done_on, saved.silent_since, today)
  next_step.check_plan(db, report.next, today)
  event = saved.finish(report.done_on, report.note, report.next, meets: report.meets)
  viewer.save(edit db, tx, id, saved, event)
}

fn check_ticks(saved: Matter, meets: [Deadline]) {
  claim succeeds == (every it in meets {
    saved.deadlines.get(it.number) == it and it.outcome is :pending
  })

  for ticked in meets { deadlines.check_pending(saved, ticked) }
}

fn check_done_on(done_on: Date, silent_since: Date, today: Date) {
  // A change of time zone can put today before the last step, and today is always allowed.
  claim succeeds == (done_on == today or silent_since <= done_on <= today)

  if done_on > today {
    fail calls.invalid("That day hasn't come yet.", field: "done_on")
  }

  if done_on < silent_since and done_on != today {
    fail calls.invalid("That's before the matter was last worked on.", field: "done_on")
  }
}

// Reverses the finish that named the next step, and drops that step. `revision` is the matter's as
// the person saw it, so they can't drop a step, or a change to one, unread.
export mutation take_back(user: User, edit db: State, edit tx: Tx, id: Text, revision: Int) {
  viewer = access.viewer(db, user)
  var saved = viewer.matter(db, id)
  if revision != saved.revision {
    fail calls.invalid("The matter has changed since then, so that can't be taken back.")
  }

  mistake = finish_to_take_back(db, viewer, id, saved)
  var step = copy mistake.step
  if not db.works_here(step.plan.owner_id) { step.plan.owner_id = viewer.id }
  event = saved.take_back(step, mistake.was_silent_since)
  viewer.save(edit db, tx, id, saved, event)
}

// Refuses if there's none that this person may take back. A reopening names a step of its own, so
// nobody can go back past a closing.
pub fn finish_to_take_back(db: State, viewer: Viewer, id: Str, saved: Matter) -> Finish {
  step = saved.next_step() else fail calls.invalid("This matter has been closed.")
  some(:finished(mistake)) = viewer.entry(db, id, step.number)?.event
    else fail calls.invalid("Only a finished step can be taken back.")
  if step.number != saved.revision { viewer.permit(:reach_back) }
  mistake
}

export mutation replan(
  user: User,
  edit db: State,
  edit tx: Tx,
  id: Text,
  seen: Seen<Step>,
  next: Edit<Plan>,
) -> Plan {
  viewer = access.viewer(db, user)
  var saved = viewer.matter(db, id)
  check_step(db, viewer, id, saved, seen)
  was = seen.value.plan
  plan = next.over(was)
  if plan == was { return plan }

  // An overdue step can be handed to someone else, and stay overdue.
  next_step.check_plan(db, plan, if plan.due == was.due { was.due } else { db.date_at(tx.now) })
  event = saved.replan(plan)
  viewer.save(edit db, tx, id, saved, event)
  plan
}

pub type Latest = current(NextStep) | gone(why: Text)

// For a form that's open on a step, so that it can say at once if someone else got there first.
export query latest(user: User, db: State, now: Now, id: Text, number: Int) -> Latest {
  viewer = access.viewer(db, user)
  saved = viewer.matter(db, id)
  match next_step.shown(db, id, saved, db.date_at(now)) {
    some(next) if next.step.number == number => :current(next)
    else => :gone(what_became_of(db, viewer, id, saved, number))
  }
}

// Refuses unless it's still the matter's next step, and is just as the screen showed it.
pub fn check_step(db: State, viewer: Viewer, id: Str, saved: Matter, seen: Seen<Step>) {
  claim succeeds == (saved.next_step() == seen.value)

  if saved.next_step() is some(step) and step.number == seen.value.number {
    seen.check_unchanged(
      step,
      message: "This step has been finished or changed since you saw it, even if it's now as it was. Check it, and try again.",
    )
  } else {
    fail calls.invalid(what_became_of(db, viewer, id, saved, seen.value.number))
  }
}

fn what_became_of(db: State, viewer: Viewer, id: Str, saved: Matter, number: Int) -> Text {
  next = saved.next_step() else return "This matter has been closed."
  for entry in reverse viewer.history(db, id) {
    if entry.event is :taken_back(step) and step.number == number { break }
    if entry.event is :finished(finish) and finish.step.number == number {
      name = db.name_of(entry.author_id)
      return "{name} has already finished this step. The next one is “{next.plan.task}”."
    }
  }

  "This is no longer the next step. That's now “{next.plan.task}”."
}
