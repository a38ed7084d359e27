// What the server saves, and the rules that it follows. Rows are held in memory, and each change is
// synced to a log on disk before the reply is sent.
import time { Date }
import tzdata
import unicode
import server/members
import server/private_rows { Private }
import server/saved_state
import server/store
import ./matter { Matter }
import ./roles { Role }

// A form shows the message that follows each `where`.
pub type UserName = Text
  where not it.is_blank() and it.char_count() <= 100, "Enter a name of up to 100 characters."

// Someone who has left is kept, since the history names them.
pub data Person { name: UserName, is_active: Bool = true }

// Clients' affairs are confidential, so their rows are private, and all have this owner.
pub const row_owner = "office"

pub data MatterIndexes { label: store.Index<Text> }

pub MatterIndexes is store.Indexes<Text, Private<Matter>> {
  fn add_keys(edit self, _id: Text, stored: Private<Matter>) {
    @label.add_unique(unicode.name_key(stored.read_for_index(@label).details.label))
  }
}

pub type State {
  pub people: store.Table<Text, Person> = store.Table(),  // by user id
  pub matters: store.Table<Text, Private<Matter>, store.InMemory, MatterIndexes> = store.Table(),
  pub time_zone: Text? = none,  // It's UTC until the lawyer has chosen one.
}

pub State is store.Tables

pub fn State.name_of(self, person_id: Str) -> UserName {
  @people.get(person_id)?.name else "Someone"
}

// The date on the office's calendar.
pub fn State.today(self, now: Moment) -> Date {
  tzdata.load(@time_zone else "UTC")?.to_local(now).date else time.date(now)
}

pub fn State.works_here(self, person_id: Str) -> Bool { @people.get(person_id)?.is_active == true }

pub const database = saved_state.Database<State>.new()

// Users sign in with an email address that they've shown is theirs. Their session is in a cookie.
pub const store_options: saved_state.Options = saved_state.Options {
  members: members.Options {
    token_transport: :cookie,
    names: :confirmed_emails,
    top_role: Role.lawyer.rank(),  // so that a lawyer who leaves can be removed by another
  },
}

pub State is saved_state.Stored {
  keeps_members = true
  keeps_jobs = true
  staff_role = Role.lawyer.rank()  // The lowest rank for an export that takes `Staff`.

  // This runs after every change, whichever mutation made it. If a rule is broken, nothing is
  // saved.
  fn rules(before: State, after: State, edit tx: saved_state.Tx) {
    State { people, matters, time_zone } = after
    is_lawyer = tx.role >= Role.lawyer.rank()

    only_renames_self = people.all_changes(before.people, (id, old_person, new_person) => {
      id == tx.user_id and old_person?.is_active == new_person?.is_active
    })

    tx.guard_rule("only the lawyer decides who works here", is_lawyer or only_renames_self)

    tx.guard_rule("only the lawyer sets the time zone", is_lawyer or time_zone == before.time_zone)

    are_kept = matters.all_changes(before.matters, (_, _, stored) => stored?.owner == row_owner)
    tx.guard_rule("a matter is never deleted", are_kept)
  }
}
