// The day's work, the deadlines that are near, and the matters that are too quiet.
import time { Date, days_between }
import server/backend { Now, User }
import ./access
import ./docket { Listing }
import ./matter { Matter }
import ./next_step { NextStep, has_matter }
import ./state { State }

const days_ahead = 7

// A matter that's too quiet may be in one of the other lists as well.
pub data Agenda {
  open_count: Int,
  due: List<NextStep>,  // today or overdue
  coming_up: List<NextStep>,
  too_quiet: List<NextStep>,
  deadlines: List<Listing>,
}

export query today(user: User, db: State, now: Now) -> Agenda {
  claim succeeds == db.works_here(user.id)
  claim if succeeds { is_agenda_of(result, db, db.date_at(now)) }

  day = db.date_at(now)
  Agenda(next_step.all(db, access.viewer(db, user), day), day)
}

// Each list has every saved matter that belongs in it, as it was saved, and no other.
spec fn is_agenda_of(agenda: Agenda, db: State, today: Date) -> Bool {
  (every next in agenda.due { next_step.is_as_saved(db, next, today) })
    and (every next in agenda.coming_up { next_step.is_as_saved(db, next, today) })
    and (every next in agenda.too_quiet { next_step.is_as_saved(db, next, today) })
    and every id: Text {
      if db.saved_matter(id) is some(saved) and saved.status is :open(step) {
        is_listed_properly(agenda, id, saved, step.plan.due.day_number(), today.day_number())
      }
    }
}

spec fn is_listed_properly(agenda: Agenda, id: Str, saved: Matter, due: Int, today: Int) -> Bool {
  last_safe_day = saved.silent_since.day_number() + saved.details.limit
  has_matter(agenda.due, id) == (due <= today)
    and has_matter(agenda.coming_up, id) == (today < due <= today + 7)
    and has_matter(agenda.too_quiet, id) == (today > last_safe_day or due > last_safe_day)
}

fn Agenda.new(steps: [NextStep], day: Date) -> Agenda {
  claim is_permutation(result.due, steps.filter(it => days_until_due(it) <= 0))
  claim is_permutation(result.coming_up, steps.filter(it => 0 < days_until_due(it) <= days_ahead))
  claim is_permutation(result.too_quiet, steps.filter(it => it.silence.is_too_long()))

  by_date = steps.sorted_by(it => (days_until_due(it), it.label[..]))
  Agenda {
    open_count: steps.size,
    due: by_date.filter(it => days_until_due(it) <= 0),
    coming_up: by_date.filter(it => 0 < days_until_due(it) <= days_ahead),
    too_quiet: steps
      .filter(it => it.silence.is_too_long())
      .sorted_by(it => (days_left(it), it.label[..])),
    deadlines: docket.listings(steps).filter(it => it.is_pressing(day)),
  }
}

fn days_until_due(next: NextStep) -> Int { days_between(next.silence.today, next.step.plan.due) }

// This is negative for a matter that's already over its limit, so those come first.
fn days_left(next: NextStep) -> Int { next.silence.limit - next.silence.days_so_far() }
