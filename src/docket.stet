// The whole office's pending deadlines, and which of them belong on Today.
import time { Date, days_between }
import server/backend { Now, User }
import ./access
import ./deadline { Deadline }
import ./matter { Plan }
import ./next_step { NextStep }
import ./state { State }

// A pending deadline. `next` is its matter's next step, and `owner` is that step's.
pub data Listing { matter_id: Text, label: Text, deadline: Deadline, next: Plan, owner: Text }

export query all(user: User, db: State, now: Now) -> List<Listing> {
  claim if succeeds {
    every it in result { is_as_saved(db, it) }
  }

  claim if succeeds {
    every id: Text {
      if db.saved_matter(id) is some(saved) {
        every it in saved.deadlines { it.outcome is not :pending or is_listed(result, id, it) }
      }
    }
  }

  listings(next_step.all(db, access.viewer(db, user), db.date_at(now)))
}

pub spec fn is_listed(listed: [Listing], id: Str, wanted: Deadline) -> Bool {
  listed.any(it => it.matter_id == id and it.deadline == wanted)
}

// It's one of its matter's pending deadlines, with that matter's own label and step.
pub spec fn is_as_saved(db: State, listing: Listing) -> Bool {
  db.saved_matter(listing.matter_id) is some(saved)
    and saved.deadlines.has(listing.deadline)
    and listing.deadline.outcome is :pending
    and listing.label == saved.details.label
    and saved.next_step()?.plan == listing.next
}

pub fn listings(steps: [NextStep]) -> List<Listing> {
  claim every next in steps {
    every it in next.deadlines {
      result.any(
        row => row.matter_id == next.matter_id and row.deadline == it and row.next == next.step.plan
      )
    }
  }

  claim every listing in result {
    any next in steps {
      next.deadlines.has(listing.deadline) and listing == Listing(next, listing.deadline)
    }
  }

  steps
    .flat_map(next => next.deadlines.map(it => Listing(next, it)))
    .sorted_by(it => (it.deadline.terms.due.day_number(), it.label[..], it.deadline.number))
}

fn Listing.new(next: NextStep, pending: Deadline) -> Listing {
  Listing {
    matter_id: next.matter_id,
    label: next.label,
    deadline: pending,
    next: next.step.plan,
    owner: next.owner,
  }
}

pub fn Listing.is_pressing(self, today: Date) -> Bool {
  terms = @deadline.terms
  days_between(today, terms.due) <= terms.warning or days_between(terms.due, @next.due) > 0
}
