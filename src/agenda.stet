// The day's work, the deadlines that are near, and the matters that are too quiet.
import time { Date, days_between }
import server/backend { Now, User }
import ./access
import ./deadline { Terms }
import ./docket { Listing }
import ./matter { Matter }
import ./next_step { NextStep, has_matter }
import ./state { State }

const days_ahead = 7

// A matter that's too quiet may be in one of the other lists as well.
pub data Agenda {
  open_count: Int,
  due: List<NextStep>,  // today or overdue
  coming_up: List<NextStep>,
  too_quiet: List<NextStep>,
  deadlines: List<Listing>,
}

export query today(user: User, db: State, now: Now) -> Agenda {
  claim succeeds == db.works_here(user.id)
  claim if succeeds { is_agenda_of(result, db, db.date_at(now)) }
  claim if succeeds { has_only_pressing(result.deadlines, db, db.date_at(now)) }
  claim if succeeds { has_all_pressing(result.deadlines, db, db.date_at(now)) }

  day = db.date_at(now)
  steps = next_step.all(db, access.viewer(db, user), day)
  agenda = Agenda(steps, day)
  proof no_deadline_is_left_off(agenda.deadlines, steps, db, day)
  agenda
}

// Each list has every saved matter that belongs in it, as it was saved, and no other.
spec fn is_agenda_of(agenda: Agenda, db: State, today: Date) -> Bool {
  (every next in agenda.due { next_step.is_as_saved(db, next, today) })
    and (every next in agenda.coming_up { next_step.is_as_saved(db, next, today) })
    and (every next in agenda.too_quiet { next_step.is_as_saved(db, next, today) })
    and every id: Text {
      if db.saved_matter(id) is some(saved) and saved.status is :open(step) {
        is_listed_properly(agenda, id, saved, step.plan.due.day_number(), today.day_number())
      }
    }
}

spec fn is_listed_properly(agenda: Agenda, id: Str, saved: Matter, due: Int, today: Int) -> Bool {
  last_safe_day = saved.silent_since.day_number() + saved.details.limit
  has_matter(agenda.due, id) == (due <= today)
    and has_matter(agenda.coming_up, id) == (today < due <= today + 7)
    and has_matter(agenda.too_quiet, id) == (today > last_safe_day or due > last_safe_day)
}

spec fn has_only_pressing(listed: [Listing], db: State, today: Date) -> Bool {
  every it in listed {
    docket.is_as_saved(db, it) and belongs_on_today(it.deadline.terms, it.next.due, today)
  }
}

spec fn has_all_pressing(listed: [Listing], db: State, today: Date) -> Bool {
  every id: Text {
    if db.saved_matter(id) is some(saved) and saved.status is :open(step) {
      every it in saved.deadlines {
        if it.outcome is :pending and belongs_on_today(it.terms, step.plan.due, today) {
          docket.is_listed(listed, id, it)
        }
      }
    }
  }
}

spec fn lists_pressing_of(listed: [Listing], steps: [NextStep], today: Date) -> Bool {
  every next in steps {
    every it in next.deadlines {
      if belongs_on_today(it.terms, next.step.plan.due, today) {
        docket.is_listed(listed, next.matter_id, it)
      }
    }
  }
}

proof fn no_deadline_is_left_off(listed: [Listing], steps: [NextStep], db: State, today: Date) {
  require next_step.are_all_open(steps, db, today) and lists_pressing_of(listed, steps, today)
  claim has_all_pressing(listed, db, today)
}

spec fn belongs_on_today(terms: Terms, step_due: Date, today: Date) -> Bool {
  due = terms.due.day_number()
  due < today.day_number()
    or due - today.day_number() <= terms.warning
    or due < step_due.day_number()
}

fn Agenda.new(steps: [NextStep], day: Date) -> Agenda {
  claim is_permutation(result.due, steps.filter(it => days_until_due(it) <= 0))
  claim is_permutation(result.coming_up, steps.filter(it => 0 < days_until_due(it) <= days_ahead))
  claim is_permutation(result.too_quiet, steps.filter(it => it.silence.is_too_long()))
  claim result.deadlines == docket.listings(steps).filter(it => it.is_pressing(day))
  claim lists_pressing_of(result.deadlines, steps, day)

  by_date = steps.sorted_by(it => (days_until_due(it), it.label[..]))
  Agenda {
    open_count: steps.size,
    due: by_date.filter(it => days_until_due(it) <= 0),
    coming_up: by_date.filter(it => 0 < days_until_due(it) <= days_ahead),
    too_quiet: steps
      .filter(it => it.silence.is_too_long())
      .sorted_by(it => (days_left(it), it.label[..])),
    deadlines: docket.listings(steps).filter(it => it.is_pressing(day)),
  }
}

fn days_until_due(next: NextStep) -> Int { days_between(next.silence.today, next.step.plan.due) }

// This is negative for a matter that's already over its limit, so those come first.
fn days_left(next: NextStep) -> Int { next.silence.limit - next.silence.days_so_far() }
