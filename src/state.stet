// What the server saves, and the rules that it follows. Rows are held in memory, and each change is
// synced to a log on disk before the reply is sent.
import time { Date }
import tzdata
import server/members
import server/private_rows { Private }
import server/saved_state
import server/store
import ../share/look_alikes
import ./matter { Entry, Matter }
import ./roles { Role }
import ./save_rules { Save }

// A form shows the message that follows each `where`.
pub type UserName = Text
  where not it.is_blank() and it.char_count() <= 100, "Enter a name of up to 100 characters."

// Someone who has left is kept, since the history names them. `revision` counts the lawyer's
// decisions on their access and role. The office's invitations and changes of role are numbered in
// one series, and `invitation` and `role_change` are this person's latest.
pub data Person {
  name: UserName,
  is_active: Bool = true,
  revision: Int = 0,
  invitation: Int = 0,
  role_change: Int = 0,
}

// Clients' affairs are confidential, so their rows are private, and all have this owner.
pub const row_owner = "office"

pub data MatterIndexes {
  label: store.Index<Text>,  // Not unique, since an earlier release may have saved look-alikes.
  step_owner: store.Index<Text>,  // Only an open matter has one.
}

pub MatterIndexes is store.Indexes<Text, Private<Matter>> {
  fn add_keys(edit self, _id: Text, stored: Private<Matter>) {
    keys = look_alikes.keys_of(stored.read_for_index(@label).details.label)
    add_each(edit @label, keys)
    if stored.read_for_index(@step_owner).status is :open(step) {
      @step_owner.add(step.plan.owner_id)
    }
  }
}

// A loop in `add_keys` itself would hide from the proofs what goes in the other index.
fn add_each(edit index: store.Index<Text>, keys: [Text]) {
  for key in keys { index.add(key) }
}

pub data HistoryIndexes {
  done_on: store.Index<Date>,
  finishes: store.Index<Text>,          // by matter
  take_backs: store.Index<Text>,        // by matter
  came_back: store.Index<(Text, Int)>,  // The take-backs, by matter and the number of their step.
}

pub HistoryIndexes is store.Indexes<(Text, Int), Private<Entry>> {
  fn add_keys(edit self, key: (Text, Int), stored: Private<Entry>) {
    match stored.read_for_index(@done_on).event {
      :finished(finish) => {
        @done_on.add(finish.done_on)
        @finishes.add(key.0)
      }
      :taken_back(step) => {
        @take_backs.add(key.0)
        @came_back.add((key.0, step.number))
      }
      else => {}
    }
  }
}

pub type State {
  pub people: store.Table<Text, Person> = store.Table(),  // by user id
  pub matters: store.Table<Text, Private<Matter>, store.InMemory, MatterIndexes> = store.Table(),

  // By matter and revision.
  pub history: store.Table<(Text, Int), Private<Entry>, store.InMemory, HistoryIndexes> =
    store.Table(),
  pub time_zone: Text? = none,  // It's UTC until the lawyer has chosen one.
}

pub State is store.Tables

pub fn State.name_of(self, person_id: Str) -> UserName {
  @people.get(person_id)?.name else "Someone"
}

// The date on the office's calendar at that moment.
pub fn State.date_at(self, moment: Moment) -> Date {
  tzdata.load(@time_zone else "UTC")?.to_local(moment).date else time.date(moment)
}

pub fn State.works_here(self, person_id: Str) -> Bool { @people.get(person_id)?.is_active == true }

// Counts a matter's finishes that haven't been taken back, including any from before a closing.
pub fn State.standing_finishes(self, id: Str) -> Int {
  @history.count_by(it => it.finishes, id) - @history.count_by(it => it.take_backs, id)
}

pub const database = saved_state.Database<State>.new()

// Users sign in with an email address that they've shown is theirs. Their session is in a cookie.
pub const store_options: saved_state.Options = saved_state.Options {
  members: members.Options {
    token_transport: :cookie,
    names: :confirmed_emails,
    top_role: Role.lawyer.rank(),  // so that a lawyer who leaves can be removed by another
  },
}

pub State is saved_state.Stored {
  keeps_members = true
  keeps_jobs = true
  staff_role = Role.lawyer.rank()  // The lowest rank for an export that takes `Staff`.

  // This runs after every change, whichever mutation made it. If a rule is broken, nothing is
  // saved, and the log names the first.
  fn rules(before: State, after: State, edit tx: saved_state.Tx) {
    // A new table won't compile until it's listed here, as a reminder to give it rules.
    State { people: _, matters, history: _, time_zone: _ } = after

    // The other rules on matters rely on this one. It stays here because their proofs only reach
    // the mutations through a function that has a `proved require` of its own.
    none_deleted = matters.all_changes(before.matters, (_, _, stored) => stored?.owner == row_owner)
    kept_matters = tx.keeps_rule("a matter is never deleted", none_deleted)
    proved require kept_matters

    reader = private_rows.read_as(row_owner)
    save = Save { before, after, reader }
    save.check_history(edit tx)
    save.check_powers(edit tx)
    save.check_silence(edit tx)
    save.check_reversals(edit tx)
    save.check_steps(edit tx)
    save.check_deadlines(edit tx)
    save.check_look_alikes(edit tx)
    save.check_accounts(edit tx)
  }

  // These run after every change too, and a new release also tests them on the rows that it finds.
  fn invariants(before: State, after: State, edit checks: saved_state.Checks) {
    State { people, matters, .. } = after
    reader = private_rows.read_as(row_owner)

    are_readable = matters.all_new_values(before.matters, it => it.owner, it => it == row_owner)
    kept_readable = checks.keeps_rule("the office can read every matter", are_readable)
    proved require kept_readable

    owners_work_here = matters.all_new_values(
      before.matters,
      stored => stored.read(reader)?.next_step()?.plan.owner_id,
      owner_id => owner_id is not some(id) or after.works_here(id),
    )

    kept_owners = checks.keeps_rule("a step goes only to someone who works here", owners_work_here)
    proved require kept_owners

    leavers_have_no_steps = people.all_changes(before.people, (id, _, _) => {
      after.works_here(id) or matters.count_by(it => it.step_owner, id) == 0
    })

    kept_leavers = checks.keeps_rule("nobody leaves while they own a step", leavers_have_no_steps)
    proved require kept_leavers

    proved require if before.is_valid() and checks.have_passed() { after.is_valid() }
  }
}

// No matter is hidden from the office, or waiting for someone who doesn't work there.
pub spec fn State.is_valid(self) -> Bool {
  every id: Text {
    if @matters.has(id) {
      @saved_matter(id) is some(saved)
        and (saved.status is not :open(step) or @people.row(step.plan.owner_id)?.is_active == true)
    }
  }
}

pub proof fn new_state_is_valid() { claim State {}.is_valid() }

pub spec fn State.saved_matter(self, id: Str) -> Matter? {
  stored = try @matters.row(id)
  stored.read(private_rows.read_as(row_owner))
}

pub spec fn State.saved_entry(self, id: Str, revision: Int) -> Entry? {
  stored = try @history.row((id, revision))
  stored.read(private_rows.read_as(row_owner))
}
