// The whole office's pending deadlines, and which of them belong on Today.
import time { Date, days_between }
import server/backend { Now, User }
import ./access
import ./deadline { Deadline }
import ./matter { Plan }
import ./next_step { NextStep }
import ./state { State }

// A pending deadline. `next` is its matter's next step, and `owner` is that step's.
pub data Listing { matter_id: Text, label: Text, deadline: Deadline, next: Plan, owner: Text }

export query all(user: User, db: State, now: Now) -> List<Listing> {
  listings(next_step.all(db, access.viewer(db, user), db.date_at(now)))
}

pub fn listings(steps: [NextStep]) -> List<Listing> {
  steps
    .flat_map(next => next.deadlines.map(it => Listing(next, it)))
    .sorted_by(it => (it.deadline.terms.due.day_number(), it.label[..], it.deadline.number))
}

fn Listing.new(next: NextStep, pending: Deadline) -> Listing {
  Listing {
    matter_id: next.matter_id,
    label: next.label,
    deadline: pending,
    next: next.step.plan,
    owner: next.owner,
  }
}

pub fn Listing.is_pressing(self, today: Date) -> Bool {
  terms = @deadline.terms
  days_between(today, terms.due) <= terms.warning or days_between(terms.due, @next.due) > 0
}
