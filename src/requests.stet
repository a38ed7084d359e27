// Proofs that each request acts only on what its sender saw, and saves what they asked for. The
// rules can't say that, since they never see a request. Nothing calls these.
//
// The claims aren't on the mutations themselves, because the proof of `State.rules` would then go
// by those claims alone, and not by the code.
import calls { Edit, Seen }
import time { Date }
import server/backend { Tx, User }
import ../share/attempt { Attempt }
import ../share/visible
import ./closing { Reopening }
import ./deadline { Deadline, Terms }
import ./deadlines
import ./matter { Details, Note, Plan, Step }
import ./matters { Opening }
import ./roles { Role }
import ./state { State }
import ./steps { Report }
import ./undo

pub fn open(user: User, edit db: State, edit tx: Tx, opening: Opening, attempt: Attempt) -> Text {
  claim if succeeds {
    db.saved_matter(result) is some(opened)
      and opened.details == opening.details
      and opened.silent_since == opening.last_worked_on
      and opened.next_step()?.plan == opening.next
  }

  claim if succeeds { leaves_others_alone(old db, db, result) }

  matters.open(user, edit db, edit tx, opening, _attempt: attempt)
}

pub fn finish(user: User, edit db: State, edit tx: Tx, id: Text, seen: Seen<Step>, report: Report) {
  spec is_proper = may_finish(old db, id, seen.value, report, (old db).date_at((old tx).now))
  claim succeeds == ((old db).works_here(user.id) and is_proper)
  claim if succeeds {
    db.saved_matter(id) is some(finished)
      and finished.next_step()?.plan == report.next
      and finished.silent_since == report.done_on
  }

  claim if succeeds { meets_just_those_ticked(old db, db, id, report) }
  claim if succeeds { leaves_others_alone(old db, db, id) }

  steps.finish(user, edit db, edit tx, id, seen, report)
}

spec fn may_finish(db: State, id: Str, seen: Step, report: Report, today: Date) -> Bool {
  db.saved_matter(id) is some(saved)
    and saved.status == :open(seen)
    and (report.done_on == today or saved.silent_since <= report.done_on <= today)
    and not visible.is_blank(report.next.task)
    and db.works_here(report.next.owner_id)
    and report.next.due >= today
    and every ticked in report.meets { is_pending(db, id, ticked) }
}

spec fn meets_just_those_ticked(before: State, after: State, id: Str, report: Report) -> Bool {
  before.saved_matter(id) is some(was)
    and after.saved_matter(id) is some(now)
    and now.deadlines.size == was.deadlines.size
    and every i in 0..was.deadlines.size {
      if report.meets.has(was.deadlines[i]) {
        now.deadlines[i].outcome == :met(report.done_on)
      } else {
        now.deadlines[i] == was.deadlines[i]
      }
    }
}

pub fn take_back(user: User, edit db: State, edit tx: Tx, id: Text, revision: Int) {
  spec is_proper = may_take_back(old db, id, revision, user.role >= Role.lawyer.rank())
  claim succeeds == ((old db).works_here(user.id) and is_proper)
  claim if succeeds { leaves_others_alone(old db, db, id) }

  steps.take_back(user, edit db, edit tx, id, revision)
}

// A step's number is the revision that named it.
spec fn may_take_back(db: State, id: Str, revision: Int, is_lawyer: Bool) -> Bool {
  db.saved_matter(id) is some(saved)
    and saved.revision == revision
    and saved.status is :open(step)
    and db.saved_entry(id, step.number)?.event is some(:finished(_))
    and (is_lawyer or step.number == revision)
}

pub fn replan(
  user: User,
  edit db: State,
  edit tx: Tx,
  id: Text,
  seen: Seen<Step>,
  next: Edit<Plan>,
) -> Plan {
  claim if succeeds { (old db).saved_matter(id)?.next_step() == seen.value }
  claim if succeeds { db.saved_matter(id)?.next_step()?.plan == result }
  claim if succeeds { leaves_others_alone(old db, db, id) }
  claim if succeeds { keeps_silence(old db, db, id) }

  steps.replan(user, edit db, edit tx, id, seen, next)
}

pub fn close(user: User, edit db: State, edit tx: Tx, id: Text, seen: Seen<Step>, note: Note) {
  spec is_lawyer = (old db).works_here(user.id) and user.role >= Role.lawyer.rank()
  claim succeeds == (is_lawyer and may_close(old db, id, seen.value))
  claim if succeeds { db.saved_matter(id)?.status is some(:closed(_)) }
  claim if succeeds { leaves_others_alone(old db, db, id) }
  claim if succeeds { keeps_silence(old db, db, id) }

  closing.close(user, edit db, edit tx, id, seen, note)
}

spec fn may_close(db: State, id: Str, seen: Step) -> Bool {
  db.saved_matter(id) is some(saved)
    and saved.next_step() == seen
    and every it in saved.deadlines { it.outcome is not :pending }
}

pub fn reopen(
  user: User,
  edit db: State,
  edit tx: Tx,
  id: Text,
  seen_revision: Seen<Int>,
  reopening: Reopening,
) {
  claim if succeeds { (old db).saved_matter(id)?.revision == seen_revision.value }
  claim if succeeds { db.saved_matter(id)?.next_step()?.plan == reopening.next }
  claim if succeeds { leaves_others_alone(old db, db, id) }
  claim if succeeds { keeps_silence(old db, db, id) }

  closing.reopen(user, edit db, edit tx, id, seen_revision, reopening)
}

pub fn edit_details(
  user: User,
  edit db: State,
  edit tx: Tx,
  id: Text,
  details: Edit<Details>,
  attempt: Attempt,
) -> Details {
  claim if succeeds {
    db.saved_matter(id)?.status == (old db).saved_matter(id)?.status
  }

  claim if succeeds { leaves_others_alone(old db, db, id) }
  claim if succeeds { keeps_silence(old db, db, id) }

  matters.edit_details(user, edit db, edit tx, id, details, _attempt: attempt)
}

pub fn backdate(user: User, edit db: State, edit tx: Tx, id: Text, day: Edit<Date>) -> Date {
  claim if succeeds {
    (old db).saved_matter(id) is some(was)
      and db.saved_matter(id) is some(now)
      and now.silent_since == result
      and now.silent_since.day_number() <= was.silent_since.day_number()
      and now.status == was.status
      and now.details == was.details
  }

  claim if succeeds { leaves_others_alone(old db, db, id) }

  matters.backdate(user, edit db, edit tx, id, day)
}

pub fn add_deadline(
  user: User,
  edit db: State,
  edit tx: Tx,
  id: Text,
  terms: Terms,
  attempt: Attempt,
) {
  spec is_open = (old db).saved_matter(id)?.status is some(:open(_))
  claim succeeds == ((old db).works_here(user.id) and is_open and not visible.is_blank(terms.words))
  claim if succeeds {
    db.saved_matter(id) is some(saved)
      and saved.deadlines.last() is some(added)
      and added.terms == terms
      and added.outcome is :pending
  }

  claim if succeeds { leaves_others_alone(old db, db, id) }
  claim if succeeds { keeps_silence(old db, db, id) and keeps_step(old db, db, id) }

  deadlines.add(user, edit db, edit tx, id, terms, _attempt: attempt)
}

pub fn change_deadline(
  user: User,
  edit db: State,
  edit tx: Tx,
  id: Text,
  seen: Seen<Deadline>,
  terms: Edit<Terms>,
  reason: Note,
) -> Terms {
  claim if succeeds { is_pending(old db, id, seen.value) }
  claim if succeeds { saved_deadline(db, id, seen.value.number)?.terms == result }
  claim if succeeds { leaves_others_alone(old db, db, id) }
  claim if succeeds { keeps_silence(old db, db, id) and keeps_step(old db, db, id) }

  deadlines.change(user, edit db, edit tx, id, seen, terms, reason)
}

pub fn strike_out(
  user: User,
  edit db: State,
  edit tx: Tx,
  id: Text,
  seen: Seen<Deadline>,
  reason: Note,
) {
  spec is_lawyer = (old db).works_here(user.id) and user.role >= Role.lawyer.rank()
  claim succeeds
    == (is_lawyer and is_pending(old db, id, seen.value) and not visible.is_blank(reason))
  claim if succeeds {
    saved_deadline(db, id, seen.value.number)?.outcome is some(:struck_out)
  }

  claim if succeeds { leaves_others_alone(old db, db, id) }
  claim if succeeds { keeps_silence(old db, db, id) and keeps_step(old db, db, id) }

  deadlines.strike_out(user, edit db, edit tx, id, seen, reason)
}

// The revision that it names is then past, so the same request can't succeed again.
pub fn undo_latest(user: User, edit db: State, edit tx: Tx, id: Text, revision: Int, reason: Note) {
  spec is_proper = may_undo(old db, id, revision, user.role >= Role.lawyer.rank(), reason)
  claim succeeds == ((old db).works_here(user.id) and is_proper)
  claim if succeeds { db.saved_matter(id)?.revision == revision + 1 }
  claim if succeeds {
    db.saved_entry(id, revision + 1)?.event
      is some(:step_put_back(_, _) | :deadline_put_back(_, _, _, _))
  }

  claim if succeeds { leaves_others_alone(old db, db, id) }
  claim if succeeds { keeps_silence(old db, db, id) }

  undo.latest(user, edit db, edit tx, id, revision, reason: reason)
}

spec fn may_undo(db: State, id: Str, revision: Int, is_lawyer: Bool, reason: Str) -> Bool {
  db.saved_matter(id) is some(saved)
    and saved.revision == revision
    and saved.status is :open(_)
    and match db.saved_entry(id, revision)?.event {
      some(:replanned(was, _)) => db.works_here(was.owner_id)
      some(:deadline_changed(_, was, now, _)) => (was.due <= now.due and was.warning >= now.warning)
        or (is_lawyer and not visible.is_blank(reason))
      else => false
    }
}

spec fn saved_deadline(db: State, id: Str, number: Int) -> Deadline? {
  (try db.saved_matter(id)).deadlines.get(number)
}

// It's still just as the screen showed it, too.
spec fn is_pending(db: State, id: Str, seen: Deadline) -> Bool {
  saved_deadline(db, id, seen.number) == seen and seen.outcome is :pending
}

spec fn keeps_step(before: State, after: State, id: Str) -> Bool {
  after.saved_matter(id)?.status == before.saved_matter(id)?.status
}

// The rules let any mutation save a finish, so they alone wouldn't stop a postponement that did.
spec fn keeps_silence(before: State, after: State, id: Str) -> Bool {
  after.saved_matter(id)?.silent_since == before.saved_matter(id)?.silent_since
}

spec fn leaves_others_alone(before: State, after: State, id: Str) -> Bool {
  every other: Text {
    if other != id { after.saved_matter(other) == before.saved_matter(other) }
  }
}
