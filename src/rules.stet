// What any change to a matter has to obey. `State.rules` tests these after every mutation. They
// don't call the methods in matter.stet that make the changes, so a mistake there can't pass here.
import time { Date }
import ./matter { Entry, Matter }

// A matter before and after a change, and the history's entry for its new revision.
pub data Change { before: Matter?, after: Matter, entry: Entry? }

pub fn Change.is_recorded(self, user_id: Str, now: Moment) -> Bool {
  entry = @entry else return false
  @after.revision - 1 == (@before?.revision else 0)
    and entry.author_id == user_id
    and entry.at == now
}

pub fn Change.closes_or_reopens(self) -> Bool {
  was_closed = @before is some(before) and before.status is :closed(_)
  was_closed != (@after.status is :closed(_))
}

pub fn Change.keeps_limit(self) -> Bool {
  before = @before else return true
  @after.details.limit == before.details.limit
}

pub fn Change.keeps_silence(self) -> Bool {
  before = @before else return true
  match @entry?.event {
    some(:finished(finish)) => @after.silent_since == finish.done_on
    some(:taken_back(_)) => @after.silent_since <= before.silent_since
    else => @after.silent_since == before.silent_since
  }
}

// Once a step is finished it's no longer the next one, so nobody can finish it again.
pub fn Change.finishes_properly(self) -> Bool {
  some(:finished(finish)) = @entry?.event else return true
  next = @after.next_step() else return false
  @before?.next_step() == finish.step
    and next.plan == finish.next
    and next.number > finish.step.number
}

pub fn Change.has_no_future_work(self, today: Date) -> Bool {
  @after.silent_since <= today
    or (@before is some(before) and @after.silent_since <= before.silent_since)
}
