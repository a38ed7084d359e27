// What any change to a matter has to obey. `State.rules` tests these after every mutation. They
// don't call the methods in matter.stet that make the changes, so a mistake there can't pass here.
import time { Date }
import ../share/visible
import ./deadline { Deadline }
import ./matter { Entry, Matter, Plan, Step }

// A matter before and after a change, and the history's entry for that. `origin` is the entry that
// named the step which was next before it, and `previous` is the one just before its own.
// `standing_finishes` is from before it too.
pub data Change {
  before: Matter?,
  after: Matter,
  origin: Entry?,
  previous: Entry?,
  entry: Entry?,
  standing_finishes: Int,
}

pub fn Change.is_recorded(self, user_id: Str, now: Moment) -> Bool {
  entry = @entry else return false
  @after.revision - 1 == (@before?.revision else 0)
    and entry.author_id == user_id
    and entry.at == now
}

pub fn Change.closes_or_reopens(self) -> Bool {
  was_closed = @before is some(before) and before.status is :closed(_)
  was_closed != (@after.status is :closed(_))
}

pub fn Change.keeps_limit(self) -> Bool {
  before = @before else return true
  @after.details.limit == before.details.limit
}

pub fn Change.keeps_silence(self) -> Bool {
  before = @before else return true
  match @entry?.event {
    some(:finished(finish)) =>
      finish.was_silent_since == before.silent_since and @after.silent_since == finish.done_on
    some(:taken_back(_)) =>
      @origin?.event is some(:finished(mistake)) and @after.silent_since == mistake.was_silent_since
    some(:backdated(was, now)) => was == before.silent_since and @after.silent_since == now
    else => @after.silent_since == before.silent_since
  }
}

pub fn Change.backdates_properly(self) -> Bool {
  some(:backdated(was, now)) = @entry?.event else return true
  now < was and @standing_finishes <= 0
}

// Once a step is finished it's no longer the next one, so nobody can finish it again.
pub fn Change.finishes_properly(self) -> Bool {
  some(:finished(finish)) = @entry?.event else return true
  next = @after.next_step() else return false
  @before?.next_step() == finish.step
    and next.plan == finish.next
    and next.number > finish.step.number
}

// The step comes back as it was, except that if its owner has left, it goes to whoever took it
// back.
pub fn Change.takes_back_properly(self, works_here: fn(Str) -> Bool) -> Bool {
  entry = @entry else return true
  :taken_back(step) = entry.event else return true
  some(:finished(mistake)) = @origin?.event else return false
  was = mistake.step
  owner_id = if works_here(was.plan.owner_id) { was.plan.owner_id } else { entry.author_id }
  step == Step { ..was, plan: Plan { ..was.plan, owner_id }, revision: @after.revision }
    and @after.next_step() == step
}

pub fn Change.takes_back_earlier_change(self) -> Bool {
  @entry?.event is some(:taken_back(_)) and @before?.next_step()?.number != @before?.revision
}

// An undo is the reverse of the entry just before it, so it can't follow another.
pub fn Change.undoes_properly(self) -> Bool {
  match @entry?.event {
    some(:step_put_back(was, now)) => @previous?.event == :replanned(now, was)
    some(:deadline_put_back(number, was, now, _)) => @previous?.event
        is some(:deadline_changed(changed, earlier, later, _))
      and changed == number
      and earlier == now
      and later == was
    else => true
  }
}

// An undo works out the old count from this, since the history doesn't have it.
pub fn Change.counts_postponements(self) -> Bool {
  (some(was), some(now)) = (@before?.next_step(), @after.next_step()) else return true
  match @entry?.event {
    some(:replanned(_, _)) => is_counted(was, now)
    some(:step_put_back(_, _)) => is_counted(now, was)
    else => true
  }
}

fn is_counted(earlier: Step, later: Step) -> Bool {
  later.postponements - earlier.postponements
    == (if later.plan.due > earlier.plan.due { 1 } else { 0 })
}

// The entry says what became of the step and the details, and nothing else about them has changed.
pub fn Change.is_as_described(self) -> Bool {
  event = @entry?.event else return false
  now = @after.next_step()
  before = @before else {
    :opened(last_worked_on, first) = event else return false
    return @after.silent_since == last_worked_on and now?.plan == first
  }

  was = before.next_step()
  if event is not :edited(_, _) and @after.details != before.details { return false }
  match event {
    :opened(_, _) => false
    :finished(finish) => was == finish.step and now?.plan == finish.next
    :taken_back(step) => was is not none and now == step
    :backdated(_, _)
      | :deadline_added(_)
      | :deadline_changed(_, _, _, _)
      | :struck_out(_, _, _)
      | :deadline_put_back(_, _, _, _) => @after.status == before.status
    :replanned(old_plan, new_plan) | :step_put_back(old_plan, new_plan) =>
      was?.plan == old_plan and now?.plan == new_plan
    :closed(dropped, _) => was?.plan == dropped and now is none
    :reopened(next) => was is none and now?.plan == next
    :edited(old_details, new_details) => before.details == old_details
      and @after.details == new_details
      and @after.status == before.status
  }
}

// A new step takes the number of the revision that adds it, which no earlier step can have had.
pub fn Change.numbers_step_properly(self) -> Bool {
  step = @after.next_step() else return true
  match @entry?.event {
    some(:opened(_, _) | :finished(_) | :reopened(_)) => step.number == @after.revision
    some(:taken_back(_)) => true  // `takes_back_properly` says which step comes back.
    else => step.number == @before?.next_step()?.number
  }
}

// This goes by the step itself, whatever the entry says.
pub fn Change.marks_changed_step(self) -> Bool {
  step = @after.next_step() else return true
  step == @before?.next_step() or step.revision == @after.revision
}

// Only opening a matter and finishing a step date any work. `keeps_silence` covers the rest.
pub fn Change.has_no_future_work(self, today: Date) -> Bool {
  is_work = @before is none or @entry?.event is some(:finished(_))
  not is_work or @after.silent_since <= today
}

// A step that an earlier release saved without words can still be handed over, or come back.
pub fn Change.names_next_step(self) -> Bool {
  match @entry?.event {
    some(:opened(_, next) | :reopened(next)) => not visible.is_blank(next.task)
    some(:finished(finish)) => not visible.is_blank(finish.next.task)
    some(:replanned(was, now)) => now.task == was.task or not visible.is_blank(now.task)
    else => true
  }
}

// ## Deadlines

// Each deadline is as it was, unless the entry says what became of it. None is ever removed.
pub fn Change.keeps_deadlines(self) -> Bool {
  before = @before else return @after.deadlines.is_empty()
  added = if @entry?.event is some(:deadline_added(_)) { 1 } else { 0 }
  @after.deadlines.size == before.deadlines.size + added and every i in 0..before.deadlines.size {
    @after.deadlines[i] == @described_deadline(i, before.deadlines[i])
  }
}

fn Change.described_deadline(self, position: Int, was: Deadline) -> Deadline {
  (revision, is_pending) = (@after.revision, was.outcome is :pending)
  match @entry?.event {
    some(:deadline_changed(number, _, terms, _) | :deadline_put_back(number, _, terms, _))
      if is_pending and number == position => Deadline { ..was, revision, terms }
    some(:struck_out(number, _, _)) if is_pending and number == position => Deadline {
      ..was,
      revision,
      outcome: :struck_out,
    }
    some(:finished(finish)) if is_pending and finish.met.has(was) => Deadline {
      ..was,
      revision,
      outcome: :met(finish.done_on),
    }
    some(:taken_back(_))
      if was.outcome is :met(_) and was.revision == @before?.next_step()?.number => Deadline {
        ..was,
        revision,
        outcome: :pending,
      }
    else => was
  }
}

// Each deadline that the entry names was pending, on the terms that it gives.
pub fn Change.names_real_deadlines(self) -> Bool {
  before = @before else return true
  match @entry?.event {
    some(:deadline_added(terms)) => @after.deadlines.last() == Deadline {
      number: before.deadlines.size,
      revision: @after.revision,
      terms,
      outcome: :pending,
    }
    some(
      :deadline_changed(number, was, _, _)
        | :deadline_put_back(number, was, _, _)
        | :struck_out(number, was, _)
    ) => before.deadlines.get(number) is some(named)
      and named.terms == was
      and named.outcome is :pending
    some(:finished(finish)) =>
      finish.met.all(it => it.outcome is :pending and before.deadlines.has(it))
    else => true
  }
}

// This goes by the deadlines themselves, whatever the entry says.
pub fn Change.eases_a_deadline(self) -> Bool {
  before = @before else return false
  any i in 0..before.deadlines.size { is_eased(before.deadlines[i], @after.deadlines.get(i)) }
}

fn is_eased(was: Deadline, kept: Deadline?) -> Bool {
  now = kept else return true
  now.terms.due > was.terms.due
    or now.terms.warning < was.terms.warning
    or (now.outcome is :struck_out and was.outcome is not :struck_out)
}

pub fn Change.explains_any_easing(self) -> Bool {
  match @entry?.event {
    some(
      :deadline_changed(_, _, _, reason)
        | :deadline_put_back(_, _, _, reason)
        | :struck_out(_, _, reason)
    ) if not visible.is_blank(reason) => true
    else => not @eases_a_deadline()
  }
}
