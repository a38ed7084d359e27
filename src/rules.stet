// What any change to a matter has to obey. `State.rules` tests these after every mutation. They
// don't call the methods in matter.stet that make the changes, so a mistake there can't pass here.
import time { Date }
import ./matter { Entry, Matter, Plan, Step }
import ./visible

// A matter before and after a change, and the history's entry for that. `origin` is the entry that
// named the step which was next before it, and `standing_finishes` is from before it too.
pub data Change {
  before: Matter?,
  after: Matter,
  origin: Entry?,
  entry: Entry?,
  standing_finishes: Int,
}

pub fn Change.is_recorded(self, user_id: Str, now: Moment) -> Bool {
  entry = @entry else return false
  @after.revision - 1 == (@before?.revision else 0)
    and entry.author_id == user_id
    and entry.at == now
}

pub fn Change.closes_or_reopens(self) -> Bool {
  was_closed = @before is some(before) and before.status is :closed(_)
  was_closed != (@after.status is :closed(_))
}

pub fn Change.keeps_limit(self) -> Bool {
  before = @before else return true
  @after.details.limit == before.details.limit
}

pub fn Change.keeps_silence(self) -> Bool {
  before = @before else return true
  match @entry?.event {
    some(:finished(finish)) =>
      finish.was_silent_since == before.silent_since and @after.silent_since == finish.done_on
    some(:taken_back(_)) =>
      @origin?.event is some(:finished(mistake)) and @after.silent_since == mistake.was_silent_since
    some(:backdated(was, now)) => was == before.silent_since and @after.silent_since == now
    else => @after.silent_since == before.silent_since
  }
}

pub fn Change.backdates_properly(self) -> Bool {
  some(:backdated(was, now)) = @entry?.event else return true
  now < was and @standing_finishes <= 0
}

// Once a step is finished it's no longer the next one, so nobody can finish it again.
pub fn Change.finishes_properly(self) -> Bool {
  some(:finished(finish)) = @entry?.event else return true
  next = @after.next_step() else return false
  @before?.next_step() == finish.step
    and next.plan == finish.next
    and next.number > finish.step.number
}

// The step comes back as it was, except that if its owner has left, it goes to whoever took it
// back.
pub fn Change.takes_back_properly(self, works_here: fn(Str) -> Bool) -> Bool {
  entry = @entry else return true
  :taken_back(step) = entry.event else return true
  some(:finished(mistake)) = @origin?.event else return false
  was = mistake.step
  owner_id = if works_here(was.plan.owner_id) { was.plan.owner_id } else { entry.author_id }
  step == Step { ..was, plan: Plan { ..was.plan, owner_id } } and @after.next_step() == step
}

pub fn Change.takes_back_earlier_change(self) -> Bool {
  @entry?.event is some(:taken_back(_)) and @before?.next_step()?.number != @before?.revision
}

// The entry says what became of the step and the details, and nothing else about them has changed.
pub fn Change.is_as_described(self) -> Bool {
  event = @entry?.event else return false
  now = @after.next_step()
  before = @before else {
    :opened(last_worked_on, first) = event else return false
    return @after.silent_since == last_worked_on and now?.plan == first
  }

  was = before.next_step()
  if event is not :edited(_, _) and @after.details != before.details { return false }
  match event {
    :opened(_, _) => false
    :finished(finish) => was == finish.step and now?.plan == finish.next
    :taken_back(step) => was is not none and now == step
    :backdated(_, _) | :deadline_added(_) | :deadline_changed(_, _, _, _) | :struck_out(_, _, _) => @after.status == before.status
    :replanned(old_plan, new_plan) => was?.plan == old_plan and now?.plan == new_plan
    :closed(dropped, _) => was?.plan == dropped and now is none
    :reopened(next) => was is none and now?.plan == next
    :edited(old_details, new_details) => before.details == old_details
      and @after.details == new_details
      and @after.status == before.status
  }
}

// A new step takes the number of the revision that adds it, which no earlier step can have had.
pub fn Change.numbers_step_properly(self) -> Bool {
  step = @after.next_step() else return true
  match @entry?.event {
    some(:opened(_, _) | :finished(_) | :reopened(_)) => step.number == @after.revision
    some(:taken_back(_)) => true  // `takes_back_properly` says which step comes back.
    else => step.number == @before?.next_step()?.number
  }
}

// Only opening a matter and finishing a step date any work. `keeps_silence` covers the rest.
pub fn Change.has_no_future_work(self, today: Date) -> Bool {
  is_work = @before is none or @entry?.event is some(:finished(_))
  not is_work or @after.silent_since <= today
}

// A step that an earlier release saved without words can still be handed over, or come back.
pub fn Change.names_next_step(self) -> Bool {
  match @entry?.event {
    some(:opened(_, next) | :reopened(next)) => not visible.is_blank(next.task)
    some(:finished(finish)) => not visible.is_blank(finish.next.task)
    some(:replanned(was, now)) => now.task == was.task or not visible.is_blank(now.task)
    else => true
  }
}
