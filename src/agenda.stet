// The day's work, and the matters that are too quiet.
import time { Date, days_between }
import server/backend { Now, User }
import ./access
import ./next_step { NextStep }
import ./state { State }

const days_ahead = 7

// A matter that's too quiet may be in one of the other lists as well.
pub data Agenda {
  open_count: Int,
  due: List<NextStep>,  // today or overdue
  coming_up: List<NextStep>,
  too_quiet: List<NextStep>,
}

export query today(user: User, db: State, now: Now) -> Agenda {
  Agenda(next_step.all(db, access.viewer(db, user), db.date_at(now)))
}

fn Agenda.new(steps: [NextStep]) -> Agenda {
  claim is_permutation(result.due, steps.filter(it => days_until_due(it) <= 0))
  claim is_permutation(result.too_quiet, steps.filter(it => it.silence.is_too_long()))

  by_date = steps.sorted_by(it => (days_until_due(it), it.label[..]))
  Agenda {
    open_count: steps.size,
    due: by_date.filter(it => days_until_due(it) <= 0),
    coming_up: by_date.filter(it => 0 < days_until_due(it) <= days_ahead),
    too_quiet: steps
      .filter(it => it.silence.is_too_long())
      .sorted_by(it => (days_left(it), it.label[..])),
  }
}

fn days_until_due(next: NextStep) -> Int { days_between(next.silence.today, next.step.plan.due) }

// This is negative for a matter that's already over its limit, so those come first.
fn days_left(next: NextStep) -> Int { next.silence.limit - next.silence.days_so_far() }
