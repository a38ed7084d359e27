// What `State.rules` asks of every save, by subject. Most of it is asked of each matter that has
// changed, by a method of `Change` in rules.stet.
//
// Each rule is checked on every save. One that has a `proved require` is also proved of every
// mutation. Those lines aren't in a helper, so that `stet review` and a failed proof name the rule.
import server/members { Members }
import server/private_rows { Reader }
import server/saved_state { Tx }
import ../share/look_alikes
import ./roles { Role }
import ./rules { Change }
import ./state { State, row_owner }

// The data before and after one transaction.
pub data Save { before: read State, after: read State, reader: read Reader }

// Tests each matter that has been added or changed.
fn Save.all_changes(self, rule: fn(Change) -> Bool) -> Bool {
  Save { before, after, reader } = self
  after.matters.all_changes(before.matters, (id, old_row, new_row) => {
    changed = new_row?.read(reader) else return true
    was = old_row?.read(reader)
    origin = if was?.next_step() is some(step) {
      before.history.get((id, step.number))
    } else {
      none
    }

    previous = before.history.get((id, was?.revision else 0))
    entry = after.history.get((id, changed.revision))
    rule(Change {
      before: was,
      after: changed,
      origin: origin?.read(reader),
      previous: previous?.read(reader),
      entry: entry?.read(reader),
      standing_finishes: before.standing_finishes(id),
    })
  })
}

// ## The record

pub fn Save.check_history(self, edit tx: Tx) {
  Save { before, after, reader } = self
  history_is_fixed = after.history.all_old_rows(before.history, _ => false)
  kept_history = tx.keeps_rule("the history is never rewritten", history_is_fixed)
  proved require kept_history

  history_is_real = after.history.all_changes(before.history, ((id, revision), _, _) => {
    revision_of(after, reader, id) == revision and revision_of(before, reader, id) != revision
  })

  kept_entries = tx.keeps_rule("the history has only changes that were made", history_is_real)
  proved require kept_entries

  are_recorded = @all_changes(it => it.is_recorded(tx.user_id, tx.now))
  kept_records =
    tx.keeps_rule("each change is in the history, under its maker's name", are_recorded)
  proved require kept_records
}

fn revision_of(db: State, reader: Reader, id: Str) -> Int? {
  stored = try db.matters.get(id)
  stored.read(reader)?.revision
}

// ## What only the lawyer may do

pub fn Save.check_powers(self, edit tx: Tx) {
  is_lawyer = tx.role >= Role.lawyer.rank()
  only_renames_self = @after.people.all_changes(@before.people, (id, old_person, new_person) => {
    id == tx.user_id and old_person?.is_active == new_person?.is_active
  })

  kept_people =
    tx.keeps_rule("only the lawyer decides who works here", is_lawyer or only_renames_self)
  proved require kept_people

  zone_stays = @after.time_zone == @before.time_zone
  kept_time_zone = tx.keeps_rule("only the lawyer sets the time zone", is_lawyer or zone_stays)
  proved require kept_time_zone

  stay_open = @all_changes(it => not it.closes_or_reopens())
  kept_closing = tx.keeps_rule("only the lawyer closes or reopens a matter", is_lawyer or stay_open)
  proved require kept_closing

  limits_stay = @all_changes(it => it.keeps_limit())
  kept_limits = tx.keeps_rule("only the lawyer changes a limit", is_lawyer or limits_stay)
  proved require kept_limits

  none_reach_back = @all_changes(it => not it.takes_back_earlier_change())
  kept_reach =
    tx.keeps_rule("only the lawyer takes back an earlier change", is_lawyer or none_reach_back)
  proved require kept_reach

  none_eased = @all_changes(it => not it.eases_a_deadline())
  kept_easing = tx.keeps_rule("only the lawyer eases a deadline", is_lawyer or none_eased)
  proved require kept_easing

  // A proof can't follow the library's accounts.
  tx.guard_rule("only the lawyer gives roles", is_lawyer or tx.members.new_roles().is_empty())
}

// ## A matter's silence, its step and its deadlines

pub fn Save.check_silence(self, edit tx: Tx) {
  silence_goes_on = @all_changes(it => it.keeps_silence())
  kept_silence = tx.keeps_rule("only finishing a step resets the silence", silence_goes_on)
  proved require kept_silence

  lengthen_silence = @all_changes(it => it.backdates_properly())
  kept_backdating = tx.keeps_rule(
    "the day last worked on only moves earlier, while no finish stands",
    lengthen_silence,
  )
  proved require kept_backdating

  no_future_work = @all_changes(it => it.has_no_future_work(@before.date_at(tx.now)))
  kept_dates = tx.keeps_rule("no work is dated in the future", no_future_work)
  proved require kept_dates
}

// A take-back reverses a finish, and an undo reverses a change to the step or to a deadline.
pub fn Save.check_reversals(self, edit tx: Tx) {
  take_backs_match = @all_changes(it => it.takes_back_properly(id => @after.works_here(id)))
  kept_take_backs =
    tx.keeps_rule("taking back reverses the finish that named the step", take_backs_match)
  proved require kept_take_backs

  undos_match = @all_changes(it => it.undoes_properly())
  kept_undos = tx.keeps_rule("an undo reverses the change just before it", undos_match)
  proved require kept_undos
}

pub fn Save.check_steps(self, edit tx: Tx) {
  have_next_steps = @all_changes(it => it.finishes_properly())
  kept_steps =
    tx.keeps_rule("a step is finished once, and another takes its place", have_next_steps)
  proved require kept_steps

  are_described = @all_changes(it => it.is_as_described())
  kept_events = tx.keeps_rule("the history says what really changed", are_described)
  proved require kept_events

  are_numbered = @all_changes(it => it.numbers_step_properly())
  kept_numbers = tx.keeps_rule("a step keeps its number, and no other step gets it", are_numbered)
  proved require kept_numbers

  are_named = @all_changes(it => it.names_next_step())
  kept_names = tx.keeps_rule("every new step is named", are_named)
  proved require kept_names

  are_counted = @all_changes(it => it.counts_postponements())
  kept_counts = tx.keeps_rule("a postponement counts once, until it's undone", are_counted)
  proved require kept_counts

  are_marked = @all_changes(it => it.marks_changed_step())
  kept_marks = tx.keeps_rule("a step that changes takes its matter's new revision", are_marked)
  proved require kept_marks
}

pub fn Save.check_deadlines(self, edit tx: Tx) {
  deadlines_stay = @all_changes(it => it.keeps_deadlines())
  kept_deadlines = tx.keeps_rule("a deadline only changes as the history says", deadlines_stay)
  proved require kept_deadlines

  are_real = @all_changes(it => it.names_real_deadlines())
  kept_real = tx.keeps_rule("the history names only deadlines that were pending", are_real)
  proved require kept_real

  are_explained = @all_changes(it => it.explains_any_easing())
  kept_reasons = tx.keeps_rule("a deadline is only eased with a reason", are_explained)
  proved require kept_reasons
}

// ## Labels, names and accounts
// These are only checked. A proof can't follow the library's accounts.

pub fn Save.check_look_alikes(self, edit tx: Tx) {
  labels_differ = @after.matters.all_new_values(
    @before.matters,
    stored => stored.read(@reader)?.details.label,
    label => label is not some(text) or has_one_holder(@after, text),
  )

  tx.guard_rule("no matter is given a label that looks like another's", labels_differ)

  names_differ = @after.people.all_changes(@before.people, (id, old_person, new_person) => {
    person = new_person else return true
    is_added_at_start = old_person is none and id == tx.user_id
    is_added_at_start or may_take_name(@after, tx.members, old_person?.name, person.name)
  })

  tx.guard_rule("nobody takes a name that looks like a colleague's", names_differ)
}

fn has_one_holder(db: State, label: Str) -> Bool {
  look_alikes.keys_of(label).all(key => db.matters.count_by(it => it.label, key) == 1)
}

// A key that their old name had stays theirs, even if a twin has it too.
fn may_take_name(db: State, accounts: Members, old_name: Str?, name: Str) -> Bool {
  look_alikes.keys_of(name).all(key => {
    (old_name is some(was) and has_key(was, key)) or count_named(db, accounts, key) <= 1
  })
}

fn count_named(db: State, accounts: Members, key: Text) -> Int {
  accounts.list().items.count(it => has_key(db.name_of(it.id), key))
}

fn has_key(name: Str, key: Text) -> Bool { look_alikes.keys_of(name).has(key) }

pub fn Save.check_accounts(self, edit tx: Tx) {
  tx.guard_rule("those who work here are those who have an account", agree(@after, tx.members))
}

// An account can change while `people` doesn't, so this reads all of both. An office has few
// people. Someone who has been invited has an account, though no password yet.
fn agree(db: State, accounts: Members) -> Bool {
  db.people.all().keys().all(id => db.works_here(id) == (accounts.get(id)?.disabled == false))
    and accounts.list().items.all(account => db.people.has(account.id))
}
