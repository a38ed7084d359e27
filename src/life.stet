// What the rules in rules.stet add up to, over the whole life of a matter. Those are about one
// change at a time, so this would catch a way round them that takes several.
import time { Date }
import ./deadline { Deadline }
import ./matter { Entry, Event, Matter, Step }
import ./rules { Change }

// Whoever made it, `State.rules` has asked at least this of it.
fn is_allowed(change: Change) -> Bool {
  change.entry is some(entry)
    and change.is_recorded(entry.author_id, entry.at)
    and change.is_as_described()
    and change.keeps_silence()
    and change.keeps_deadlines()
    and change.names_real_deadlines()
    and change.backdates_properly()
    and change.undoes_properly()
    and change.counts_postponements()
    and change.numbers_step_properly()
    and change.marks_changed_step()
    and (change.takes_back_properly(_ => true) or change.takes_back_properly(_ => false))
}

// These are all of one matter's changes, from its opening on. `changes[i]` made revision i + 1.
fn is_life(changes: [Change]) -> Bool {
  changes.first()?.before is none
    and (changes.first()?.standing_finishes else 0) == 0
    and (every i in 0..changes.size { is_allowed(changes[i]) })
    and every i in 1..changes.size {
      changes[i].before == changes[i - 1].after
        and changes[i].origin == origin_of(changes, changes[i - 1].after)
        and changes[i].previous == changes[i - 1].entry
        and changes[i].standing_finishes
          == changes[i - 1].standing_finishes + finishes_added(changes[i - 1])
    }
}

fn finishes_added(change: Change) -> Int {
  match change.entry?.event {
    some(:finished(_)) => 1
    some(:taken_back(_)) => -1
    else => 0
  }
}

fn origin_of(changes: [Change], saved: Matter) -> Entry? {
  step = try saved.next_step()
  if step.number < 1 { return none }
  (try changes.get(step.number - 1)).entry
}

// ## Going by the history alone, as far as `changes[at]`

spec fn event_at(changes: [Change], at: Int) -> Event? { (try changes.get(at)).entry?.event }

// Where the last finish that still stands is, or -1. Each take-back reverses the last one.
spec fn last_finish(changes: [Change], at: Int) -> Int {
  decreases max(at + 1, 0)
  claim -1 <= result <= max(at, -1)

  if at < 0 { return -1 }
  match event_at(changes, at) {
    some(:finished(_)) => at
    some(:taken_back(_)) => last_finish(changes, last_finish(changes, at - 1) - 1)
    else => last_finish(changes, at - 1)
  }
}

spec fn last_worked_on(changes: [Change], at: Int) -> Date? {
  if event_at(changes, last_finish(changes, at)) is some(:finished(finish)) {
    return finish.done_on
  }

  stated_day(changes, at)
}

// The "last worked on" day that the matter was opened with, or its latest correction.
spec fn stated_day(changes: [Change], at: Int) -> Date? {
  decreases max(at + 1, 0)

  match try event_at(changes, at) {
    :opened(day, _) | :backdated(_, day) => day
    else => stated_day(changes, at - 1)
  }
}

// ## What follows

// No run of postponing, reassigning, editing, closing, reopening, backdating, undoing or taking
// back hides any silence.
pub proof fn silence_runs_from_last_finish(changes: [Change], at: Int) {
  require is_life(changes) and 0 <= at < changes.size
  claim last_worked_on(changes, at) == changes[at].after.silent_since
  decreases at

  if at >= 1 {
    silence_runs_from_last_finish(changes, at - 1)
    step_is_from_last_finish(changes, at - 1)
    finish = last_finish(changes, at - 1)
    standing_finish_fixes_stated_day(changes, at - 1)
    if finish >= 1 { silence_runs_from_last_finish(changes, finish - 1) }
  }
}

// Not even a finish that's taken back later lets the stated day move forward.
pub proof fn stated_day_never_moves_later(changes: [Change], at: Int) {
  require is_life(changes) and 1 <= at < changes.size
  claim stated_day(changes, at - 1) is some(was)
    and stated_day(changes, at) is some(now)
    and now.day_number() <= was.day_number()
  decreases at

  silence_runs_from_last_finish(changes, at - 1)
  standing_finish_fixes_stated_day(changes, at - 1)
  if at >= 2 { stated_day_never_moves_later(changes, at - 1) }
}

// The count that the rules go by is above 0 just while a finish stands.
proof fn standing_finish_fixes_stated_day(changes: [Change], at: Int) {
  require is_life(changes) and 0 <= at < changes.size

  spec finish = last_finish(changes, at)
  spec standing = changes[at].standing_finishes + finishes_added(changes[at])
  claim finish != 0 and changes[at].standing_finishes >= 0
  claim if finish < 0 {
    standing == 0
  } else {
    standing == changes[finish].standing_finishes + 1
      and standing > 0
      and event_at(changes, finish) is some(:finished(_))
      and stated_day(changes, at) == stated_day(changes, finish - 1)
  }

  decreases at

  if at >= 1 {
    standing_finish_fixes_stated_day(changes, at - 1)
    if event_at(changes, at) is some(:taken_back(_)) {
      taking_back_reverses_last_finish(changes, at)
      standing_finish_fixes_stated_day(changes, last_finish(changes, at - 1) - 1)
    }
  }
}

// If a finish named the next step, it's the last one that stands.
proof fn step_is_from_last_finish(changes: [Change], at: Int) {
  require is_life(changes) and 0 <= at < changes.size
  claim changes[at].after.revision == at + 1
  claim if changes[at].after.next_step() is some(step) {
    1 <= step.number <= at + 1
      and if event_at(changes, step.number - 1) is some(:finished(_)) {
        last_finish(changes, at) == step.number - 1
      }
  }

  decreases at

  if at >= 1 {
    step_is_from_last_finish(changes, at - 1)
    finish = last_finish(changes, at - 1)
    if finish >= 1 { step_is_from_last_finish(changes, finish - 1) }
  }
}

proof fn taking_back_reverses_last_finish(changes: [Change], at: Int) {
  require is_life(changes) and event_at(changes, at) is some(:taken_back(_))

  spec finish = last_finish(changes, at - 1)
  claim finish >= 1 and changes[at - 1].after.next_step()?.number == finish + 1
  claim changes[at].after.next_step()?.number == changes[finish - 1].after.next_step()?.number

  prove is_allowed(changes[at]) and at >= 1
  step_is_from_last_finish(changes, at - 1)
  prove finish >= 0 and changes[at].origin == changes[finish].entry
  prove is_allowed(changes[finish]) and finish >= 1
}

// Once a step is no longer the next one, no step has its number again, unless it was finished and
// that very finish is taken back. So a request that names it, however late, can't finish, move or
// drop another.
pub proof fn a_number_never_comes_back(changes: [Change], ended: Int, number: Int, at: Int) {
  require is_life(changes) and 0 <= ended <= at < changes.size
  require changes[ended].before?.next_step()?.number == number
  require changes[ended].after.next_step()?.number != number
  require every i in (ended + 1)..=at { not takes_back(changes, i, ended) }
  claim if changes[at].after.next_step() is some(step) {
    step.number < number or step.number > ended
  }

  claim changes[at].after.next_step()?.number != number
  claim changes[at].after.revision > number
  decreases at

  step_is_from_last_finish(changes, at - 1)
  if at > ended { a_number_never_comes_back(changes, ended, number, at - 1) }
  if event_at(changes, at) is some(:taken_back(_)) {
    finish = last_finish(changes, at - 1)
    step_is_from_last_finish(changes, finish - 1)
    taking_back_reverses_last_finish(changes, at)
    prove not takes_back(changes, at, ended)
    if finish > ended {
      a_number_never_comes_back(changes, ended, number, finish - 1)
    }
  }
}

// Once a step has been changed, finished or dropped, it's never again as a screen showed it. So a
// request that was made before that is refused for good, whatever is undone or taken back.
pub proof fn a_changed_step_is_never_as_seen(changes: [Change], seen: Step, changed: Int, at: Int) {
  require is_life(changes) and 0 <= changed <= at < changes.size
  require changes[changed].before?.next_step() == seen
  require changes[changed].after.next_step() != seen
  claim changes[at].after.next_step() is not some(step) or step.revision > seen.revision
  claim changes[at].after.next_step() != seen
  decreases at

  step_is_from_last_finish(changes, at)
  step_revision_is_past(changes, changed - 1)
  if at > changed {
    a_changed_step_is_never_as_seen(changes, seen, changed, at - 1)
  }
}

proof fn step_revision_is_past(changes: [Change], at: Int) {
  require is_life(changes) and 0 <= at < changes.size
  claim changes[at].after.next_step() is not some(step) or step.revision <= at + 1
  decreases at

  step_is_from_last_finish(changes, at)
  if at >= 1 { step_revision_is_past(changes, at - 1) }
}

// No step from before a closing is ever next again, so no finish from then can be taken back.
pub proof fn nothing_comes_back_past_a_closing(changes: [Change], closed: Int, at: Int) {
  require is_life(changes) and 0 <= closed <= at < changes.size
  require changes[closed].after.status is :closed(_)
  claim if changes[at].after.next_step() is some(step) {
    step.number > changes[closed].after.revision
  }

  decreases at

  step_is_from_last_finish(changes, closed)
  step_is_from_last_finish(changes, at)
  if at > closed {
    step_is_from_last_finish(changes, at - 1)
    nothing_comes_back_past_a_closing(changes, closed, at - 1)
    finish = last_finish(changes, at - 1)
    if finish > closed {
      nothing_comes_back_past_a_closing(changes, closed, finish - 1)
    }
  }
}

// An undo leaves the matter as it was before the change that it undoes, apart from the revisions.
// That change wasn't an undo, so nothing is undone twice.
pub proof fn an_undo_puts_everything_back(changes: [Change], at: Int) {
  require is_life(changes) and 0 <= at < changes.size
  require event_at(changes, at) is some(:step_put_back(_, _) | :deadline_put_back(_, _, _, _))
  claim event_at(changes, at - 1) is some(:replanned(_, _) | :deadline_changed(_, _, _, _))
  claim at >= 2 and are_alike(changes[at - 2].after, changes[at].after)

  prove is_allowed(changes[at]) and at >= 1
  prove is_allowed(changes[at - 1]) and at >= 2
}

spec fn are_alike(was: Matter, now: Matter) -> Bool {
  was.next_step() is some(old_step)
    and now.next_step() is some(step)
    and step == Step { ..old_step, revision: step.revision }
    and now.details == was.details
    and now.silent_since == was.silent_since
    and now.deadlines.size == was.deadlines.size
    and every i in 0..was.deadlines.size {
      now.deadlines[i].terms == was.deadlines[i].terms
        and now.deadlines[i].outcome == was.deadlines[i].outcome
    }
}

// A deadline stays pending until it's struck out, or a finish that still stands has met it.
pub proof fn no_deadline_is_settled_silently(changes: [Change], at: Int, position: Int) {
  require is_life(changes) and 0 <= at < changes.size
  require 0 <= position < changes[at].after.deadlines.size
  claim is_accounted_for(changes, at, position, changes[at].after.deadlines[position])
  decreases at

  prove is_allowed(changes[at])

  step_is_from_last_finish(changes, at)
  if at >= 1 and position < changes[at - 1].after.deadlines.size {
    no_deadline_is_settled_silently(changes, at - 1, position)
    if event_at(changes, at) is some(:taken_back(_)) {
      taking_back_reverses_last_finish(changes, at)
    }
  }
}

spec fn is_accounted_for(changes: [Change], at: Int, position: Int, saved: Deadline) -> Bool {
  cause = saved.revision - 1
  match saved.outcome {
    :pending => true
    :struck_out => cause <= at
      and event_at(changes, cause) is some(:struck_out(number, _, _))
      and number == position
    :met(day) => cause <= at
      and event_at(changes, cause) is some(:finished(finish))
      and finish.done_on == day
      and finish.met.any(it => it.number == saved.number and it.terms == saved.terms)
      and every i in (cause + 1)..=at { not takes_back(changes, i, cause) }
  }
}

spec fn takes_back(changes: [Change], at: Int, finish: Int) -> Bool {
  event_at(changes, at) is some(:taken_back(_)) and last_finish(changes, at - 1) == finish
}
