// An open matter as the page shows it, and what's asked of any new plan.
import calls
import time { Date }
import ../share/silence { Silence }
import ../share/visible
import ./access { Viewer }
import ./deadline { Deadline }
import ./matter { Matter, Plan, Step }
import ./state { State }

pub data NextStep {
  key matter_id: Text,
  label: Text,
  step: Step,
  owner: Text,
  silence: Silence,
  deadlines: List<Deadline>,  // the pending ones, earliest first
}

// Returns none if the matter is closed.
pub fn shown(db: State, id: Str, saved: Matter, today: Date) -> NextStep? {
  step = try saved.next_step()
  NextStep {
    matter_id: id,
    label: saved.details.label,
    owner: db.name_of(step.plan.owner_id),
    silence: Silence {
      since: saved.silent_since,
      limit: saved.details.limit,
      due: step.plan.due,
      today,
    },
    step,
    deadlines: saved.pending_deadlines(),
  }
}

// One for each open matter.
pub fn all(db: State, viewer: Viewer, today: Date) -> List<NextStep> {
  claim are_all_open(result, db, today)

  viewer.open_matters(db).filter_map(((id, saved)) => shown(db, id, saved, today))
}

pub spec fn are_all_open(steps: [NextStep], db: State, today: Date) -> Bool {
  (every next in steps { is_as_saved(db, next, today) }) and every id: Text {
    if db.saved_matter(id)?.status is some(:open(_)) { has_matter(steps, id) }
  }
}

pub spec fn has_matter(steps: [NextStep], id: Str) -> Bool { steps.any(it => it.matter_id == id) }

// It has its own matter's label, step, start, limit and pending deadlines.
pub spec fn is_as_saved(db: State, next: NextStep, today: Date) -> Bool {
  db.saved_matter(next.matter_id) is some(saved)
    and saved.status == :open(next.step)
    and next.label == saved.details.label
    and next.silence.since == saved.silent_since
    and next.silence.limit == saved.details.limit
    and next.silence.due == next.step.plan.due
    and next.silence.today == today
    and (every it in next.deadlines { saved.deadlines.has(it) and it.outcome is :pending })
    and every it in saved.deadlines { it.outcome is not :pending or next.deadlines.has(it) }
}

// A form that has a new step calls it `next`.
pub fn check_plan(db: State, next: Plan, earliest: Date) {
  claim succeeds
    == (not visible.is_blank(next.task) and db.works_here(next.owner_id) and next.due >= earliest)

  if visible.is_blank(next.task) {
    fail calls.invalid("Say what happens next.", field: "next.task")
  }

  if not db.works_here(next.owner_id) {
    fail calls.invalid("Choose someone who works in the office.", field: "next.owner_id")
  }

  if next.due < earliest {
    fail calls.invalid("Choose today or a later date.", field: "next.due")
  }
}
