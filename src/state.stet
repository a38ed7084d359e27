// What the server saves, and the rules that it follows. Rows are held in memory, and each change is
// synced to a log on disk before the reply is sent.
import time { Date }
import tzdata
import server/members
import server/private_rows { Private, Reader }
import server/saved_state
import server/store
import ../share/look_alikes
import ./matter { Entry, Matter }
import ./roles { Role }
import ./rules { Change }

// A form shows the message that follows each `where`.
pub type UserName = Text
  where not it.is_blank() and it.char_count() <= 100, "Enter a name of up to 100 characters."

// Someone who has left is kept, since the history names them. `revision` counts the lawyer's
// decisions on their access and role. The office's invitations and changes of role are numbered in
// one series, and `invitation` and `role_change` are this person's latest.
pub data Person {
  name: UserName,
  is_active: Bool = true,
  revision: Int = 0,
  invitation: Int = 0,
  role_change: Int = 0,
}

// Clients' affairs are confidential, so their rows are private, and all have this owner.
pub const row_owner = "office"

pub data MatterIndexes {
  label: store.Index<Text>,  // Not unique, since an earlier release may have saved look-alikes.
  step_owner: store.Index<Text>,  // Only an open matter has one.
}

pub MatterIndexes is store.Indexes<Text, Private<Matter>> {
  fn add_keys(edit self, _id: Text, stored: Private<Matter>) {
    keys = look_alikes.keys_of(stored.read_for_index(@label).details.label)
    add_each(edit @label, keys)
    if stored.read_for_index(@step_owner).status is :open(step) {
      @step_owner.add(step.plan.owner_id)
    }
  }
}

// A loop in `add_keys` itself would hide from the proofs what goes in the other index.
fn add_each(edit index: store.Index<Text>, keys: [Text]) {
  for key in keys { index.add(key) }
}

pub data HistoryIndexes {
  done_on: store.Index<Date>,
  finishes: store.Index<Text>,          // by matter
  take_backs: store.Index<Text>,        // by matter
  came_back: store.Index<(Text, Int)>,  // The take-backs, by matter and the number of their step.
}

pub HistoryIndexes is store.Indexes<(Text, Int), Private<Entry>> {
  fn add_keys(edit self, key: (Text, Int), stored: Private<Entry>) {
    match stored.read_for_index(@done_on).event {
      :finished(finish) => {
        @done_on.add(finish.done_on)
        @finishes.add(key.0)
      }
      :taken_back(step) => {
        @take_backs.add(key.0)
        @came_back.add((key.0, step.number))
      }
      else => {}
    }
  }
}

pub type State {
  pub people: store.Table<Text, Person> = store.Table(),  // by user id
  pub matters: store.Table<Text, Private<Matter>, store.InMemory, MatterIndexes> = store.Table(),

  // By matter and revision.
  pub history: store.Table<(Text, Int), Private<Entry>, store.InMemory, HistoryIndexes> =
    store.Table(),
  pub time_zone: Text? = none,  // It's UTC until the lawyer has chosen one.
}

pub State is store.Tables

pub fn State.name_of(self, person_id: Str) -> UserName {
  @people.get(person_id)?.name else "Someone"
}

// The date on the office's calendar at that moment.
pub fn State.date_at(self, moment: Moment) -> Date {
  tzdata.load(@time_zone else "UTC")?.to_local(moment).date else time.date(moment)
}

pub fn State.works_here(self, person_id: Str) -> Bool { @people.get(person_id)?.is_active == true }

// Counts a matter's finishes that haven't been taken back, including any from before a closing.
pub fn State.standing_finishes(self, id: Str) -> Int {
  @history.count_by(it => it.finishes, id) - @history.count_by(it => it.take_backs, id)
}

pub const database = saved_state.Database<State>.new()

// Users sign in with an email address that they've shown is theirs. Their session is in a cookie.
pub const store_options: saved_state.Options = saved_state.Options {
  members: members.Options {
    token_transport: :cookie,
    names: :confirmed_emails,
    top_role: Role.lawyer.rank(),  // so that a lawyer who leaves can be removed by another
  },
}

pub State is saved_state.Stored {
  keeps_members = true
  keeps_jobs = true
  staff_role = Role.lawyer.rank()  // The lowest rank for an export that takes `Staff`.

  // This runs after every change, whichever mutation made it. If a rule is broken, nothing is
  // saved.
  fn rules(before: State, after: State, edit tx: saved_state.Tx) {
    State { people, matters, history, time_zone } = after
    reader = private_rows.read_as(row_owner)
    is_lawyer = tx.role >= Role.lawyer.rank()

    only_renames_self = people.all_changes(before.people, (id, old_person, new_person) => {
      id == tx.user_id and old_person?.is_active == new_person?.is_active
    })

    kept_people =
      tx.keeps_rule("only the lawyer decides who works here", is_lawyer or only_renames_self)
    proved require kept_people

    kept_time_zone = tx.keeps_rule(
      "only the lawyer sets the time zone",
      is_lawyer or time_zone == before.time_zone,
    )
    proved require kept_time_zone

    none_deleted = matters.all_changes(before.matters, (_, _, stored) => stored?.owner == row_owner)
    kept_matters = tx.keeps_rule("a matter is never deleted", none_deleted)
    proved require kept_matters

    history_is_fixed = history.all_old_rows(before.history, _ => false)
    kept_history = tx.keeps_rule("the history is never rewritten", history_is_fixed)
    proved require kept_history

    history_is_real = history.all_changes(before.history, ((id, revision), _, _) => {
      after.revision_of(reader, id) == revision and before.revision_of(reader, id) != revision
    })

    kept_entries = tx.keeps_rule("the history has only changes that were made", history_is_real)
    proved require kept_entries

    are_recorded = all_changes(before, after, reader, it => it.is_recorded(tx.user_id, tx.now))
    kept_records =
      tx.keeps_rule("each change is in the history, under its maker's name", are_recorded)
    proved require kept_records

    stay_open = all_changes(before, after, reader, it => not it.closes_or_reopens())
    kept_closing =
      tx.keeps_rule("only the lawyer closes or reopens a matter", is_lawyer or stay_open)
    proved require kept_closing

    limits_stay = all_changes(before, after, reader, it => it.keeps_limit())
    kept_limits = tx.keeps_rule("only the lawyer changes a limit", is_lawyer or limits_stay)
    proved require kept_limits

    silence_goes_on = all_changes(before, after, reader, it => it.keeps_silence())
    kept_silence = tx.keeps_rule("only finishing a step resets the silence", silence_goes_on)
    proved require kept_silence

    lengthen_silence = all_changes(before, after, reader, it => it.backdates_properly())
    kept_backdating = tx.keeps_rule(
      "the day last worked on only moves earlier, while no finish stands",
      lengthen_silence,
    )
    proved require kept_backdating

    have_next_steps = all_changes(before, after, reader, it => it.finishes_properly())
    kept_steps =
      tx.keeps_rule("a step is finished once, and another takes its place", have_next_steps)
    proved require kept_steps

    undo_finishes =
      all_changes(before, after, reader, it => it.takes_back_properly(id => after.works_here(id)))
    kept_take_backs =
      tx.keeps_rule("taking back undoes the finish that named the step", undo_finishes)
    proved require kept_take_backs

    undo_latest = all_changes(before, after, reader, it => not it.takes_back_earlier_change())
    kept_reach =
      tx.keeps_rule("only the lawyer takes back an earlier change", is_lawyer or undo_latest)
    proved require kept_reach

    no_future_work =
      all_changes(before, after, reader, it => it.has_no_future_work(before.date_at(tx.now)))
    kept_dates = tx.keeps_rule("no work is dated in the future", no_future_work)
    proved require kept_dates

    are_described = all_changes(before, after, reader, it => it.is_as_described())
    kept_events = tx.keeps_rule("the history says what really changed", are_described)
    proved require kept_events

    are_numbered = all_changes(before, after, reader, it => it.numbers_step_properly())
    kept_numbers = tx.keeps_rule("a step keeps its number, and no other step gets it", are_numbered)
    proved require kept_numbers

    are_named = all_changes(before, after, reader, it => it.names_next_step())
    kept_names = tx.keeps_rule("every new step is named", are_named)
    proved require kept_names

    deadlines_stay = all_changes(before, after, reader, it => it.keeps_deadlines())
    kept_deadlines = tx.keeps_rule("a deadline only changes as the history says", deadlines_stay)
    proved require kept_deadlines

    are_real = all_changes(before, after, reader, it => it.names_real_deadlines())
    kept_real = tx.keeps_rule("the history names only deadlines that were pending", are_real)
    proved require kept_real

    none_eased = all_changes(before, after, reader, it => not it.eases_a_deadline())
    kept_easing = tx.keeps_rule("only the lawyer eases a deadline", is_lawyer or none_eased)
    proved require kept_easing

    are_explained = all_changes(before, after, reader, it => it.explains_any_easing())
    kept_reasons = tx.keeps_rule("a deadline is only eased with a reason", are_explained)
    proved require kept_reasons

    undo_last = all_changes(before, after, reader, it => it.undoes_properly())
    kept_undos = tx.keeps_rule("an undo reverses the change just before it", undo_last)
    proved require kept_undos

    are_counted = all_changes(before, after, reader, it => it.counts_postponements())
    kept_counts = tx.keeps_rule("a postponement counts once, until it's undone", are_counted)
    proved require kept_counts

    are_marked = all_changes(before, after, reader, it => it.marks_changed_step())
    kept_marks = tx.keeps_rule("a step that changes takes its matter's new revision", are_marked)
    proved require kept_marks

    labels_differ = matters.all_new_values(
      before.matters,
      stored => stored.read(reader)?.details.label,
      label => label is not some(text)
        or look_alikes.keys_of(text).all(key => matters.count_by(it => it.label, key) == 1),
    )

    tx.guard_rule("no matter is given a label that looks like another's", labels_differ)

    // A proof can't follow the library's accounts, so these three are only checked.
    names_differ = people.all_changes(before.people, (id, old_person, new_person) => {
      person = new_person else return true
      is_added_at_start = old_person is none and id == tx.user_id
      is_added_at_start or look_alikes.keys_of(person.name).all(key => {
        (old_person is some(was) and look_alikes.keys_of(was.name).has(key))
          or tx.members.list().items.count(it => look_alikes.keys_of(after.name_of(it.id)).has(key))
            <= 1
      })
    })

    tx.guard_rule("nobody takes a name that looks like a colleague's", names_differ)
    tx.guard_rule("only the lawyer gives roles", is_lawyer or tx.members.new_roles().is_empty())
    tx.guard_rule(
      "those who work here are those who have an account",
      after.agrees_with(tx.members),
    )
  }

  // These run after every change too, and a new release also tests them on the rows that it finds.
  fn invariants(before: State, after: State, edit checks: saved_state.Checks) {
    State { people, matters, .. } = after
    reader = private_rows.read_as(row_owner)

    are_readable = matters.all_new_values(before.matters, it => it.owner, it => it == row_owner)
    kept_readable = checks.keeps_rule("the office can read every matter", are_readable)
    proved require kept_readable

    owners_work_here = matters.all_new_values(
      before.matters,
      stored => stored.read(reader)?.next_step()?.plan.owner_id,
      owner_id => owner_id is not some(id) or after.works_here(id),
    )

    kept_owners = checks.keeps_rule("a step goes only to someone who works here", owners_work_here)
    proved require kept_owners

    leavers_have_no_steps = people.all_changes(before.people, (id, _, _) => {
      after.works_here(id) or matters.count_by(it => it.step_owner, id) == 0
    })

    kept_leavers = checks.keeps_rule("nobody leaves while they own a step", leavers_have_no_steps)
    proved require kept_leavers

    proved require if before.is_valid() and checks.have_passed() { after.is_valid() }
  }
}

// No matter is hidden from the office, or waiting for someone who doesn't work there.
pub spec fn State.is_valid(self) -> Bool {
  every id: Text {
    if @matters.has(id) {
      @saved_matter(id) is some(saved)
        and (saved.status is not :open(step) or @people.row(step.plan.owner_id)?.is_active == true)
    }
  }
}

pub proof fn new_state_is_valid() { claim State {}.is_valid() }

pub spec fn State.saved_matter(self, id: Str) -> Matter? {
  stored = try @matters.row(id)
  stored.read(private_rows.read_as(row_owner))
}

pub spec fn State.saved_entry(self, id: Str, revision: Int) -> Entry? {
  stored = try @history.row((id, revision))
  stored.read(private_rows.read_as(row_owner))
}

// An account can change while `people` doesn't, so this reads all of both. An office has few
// people. Someone who has been invited has an account, though no password yet.
fn State.agrees_with(self, accounts: members.Members) -> Bool {
  @people.all().keys().all(id => @works_here(id) == (accounts.get(id)?.disabled == false))
    and accounts.list().items.all(account => @people.has(account.id))
}

// Tests each matter that has been added or changed.
fn all_changes(before: State, after: State, reader: Reader, rule: fn(Change) -> Bool) -> Bool {
  after.matters.all_changes(before.matters, (id, old_row, new_row) => {
    changed = new_row?.read(reader) else return true
    was = old_row?.read(reader)
    origin = if was?.next_step() is some(step) {
      before.history.get((id, step.number))
    } else {
      none
    }

    previous = before.history.get((id, was?.revision else 0))
    entry = after.history.get((id, changed.revision))
    rule(Change {
      before: was,
      after: changed,
      origin: origin?.read(reader),
      previous: previous?.read(reader),
      entry: entry?.read(reader),
      standing_finishes: before.standing_finishes(id),
    })
  })
}

fn State.revision_of(self, reader: Reader, id: Str) -> Int? {
  stored = try @matters.get(id)
  stored.read(reader)?.revision
}
