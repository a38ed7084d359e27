// What the rules in rules.stet add up to, over the whole life of a matter. Those are about one
// change at a time, so this would catch a way round them that takes several.
import time { Date }
import ./rules { Change }

// Whoever made it, `State.rules` has asked at least this of it.
fn is_allowed(change: Change) -> Bool {
  change.entry is some(entry)
    and change.is_recorded(entry.author_id, entry.at)
    and change.is_as_described()
    and change.keeps_silence()
    and change.numbers_step_properly()
    and (change.takes_back_properly(_ => true) or change.takes_back_properly(_ => false))
}

// These are all of one matter's changes, from its opening on.
fn is_life(changes: [Change]) -> Bool {
  changes.first()?.before is none
    and (every i in 0..changes.size { is_allowed(changes[i]) })
    and every i in 1..changes.size {
      changes[i].before == changes[i - 1].after and changes[i].last_entry == changes[i - 1].entry
    }
}

// The day of the last finish that still stands, going by the history alone as far as `changes[at]`.
spec fn last_worked_on(changes: [Change], at: Int) -> Date? {
  decreases max(at + 1, 0)

  match (try changes.get(at)).entry?.event {
    some(:opened(day, _)) => day
    some(:finished(finish)) => finish.done_on
    some(:taken_back(_)) => last_worked_on(changes, at - 2)
    else => last_worked_on(changes, at - 1)
  }
}

// No run of postponing, reassigning, editing, closing, reopening or taking back hides any silence.
pub proof fn silence_runs_from_last_finish(changes: [Change], at: Int) {
  require is_life(changes) and 0 <= at < changes.size
  claim last_worked_on(changes, at) == changes[at].after.silent_since
  decreases at

  if at >= 1 { silence_runs_from_last_finish(changes, at - 1) }
  if at >= 2 { silence_runs_from_last_finish(changes, at - 2) }
}

// Once a step is no longer the next one, no step has its number again, unless the very next change
// takes that back. So a request that names it, however late, can't finish, move or drop another.
pub proof fn a_number_never_comes_back(changes: [Change], ended: Int, number: Int, at: Int) {
  require is_life(changes) and 0 <= ended <= at < changes.size
  require changes[ended].before?.next_step()?.number == number
  require changes[ended].after.next_step()?.number != number
  require changes.get(ended + 1)?.entry?.event is not some(:taken_back(_))
  claim changes[at].after.next_step()?.number != number
  claim changes[at].after.revision > number
  decreases at

  if at >= ended + 1 { a_number_never_comes_back(changes, ended, number, at - 1) }
  if at >= ended + 2 { a_number_never_comes_back(changes, ended, number, at - 2) }
}
