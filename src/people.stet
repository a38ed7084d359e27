// What the lawyer does to other people's accounts. Nobody can change their own, so a lawyer is
// always left.
//
// Nothing here sets a password or an address, since whoever can do that can sign in as anyone.
// People choose their own passwords, by a link that's mailed to them.
import calls { Seen }
import server/backend { After, Staff, Tx, User }
import server/members
import server/password_reset
import ../share/attempt { Attempt }
import ./access { Viewer }
import ./account { UserName }
import ./account_mail
import ./handover
import ./roles { Role }
import ./state { database, Person, State }

// A lawyer who's added at start-up has this name until she enters her own.
pub const starting_name: UserName = "Lawyer"

// If the role went to whoever came first, a stranger could take over a new server. A new
// ADMIN_EMAIL adds another, for when no lawyer can sign in.
pub fn add_first_lawyer() {
  members.add_admin_from_env_with(
    "ADMIN_EMAIL",
    "ADMIN_PASSWORD",
    database,
    Role.lawyer.rank(),
    (draft, lawyer) => {
      if draft.tx.role < Role.lawyer.rank() { panic("this change is made as the new lawyer") }
      draft.state.people.insert(lawyer.id, Person { name: starting_name })
    },
  )
}

pub data Account {
  key id: Text,
  revision: Int,
  name: Text,
  email: Text,
  role: Role,
  is_invited: Bool,
  is_disabled: Bool,
  may_change: Bool,
}

pub data People { accounts: List<Account>, withdrawals: Withdrawals, last_change: Int }

// This is a record so that access.tests can find it in the list, and make up an invitation.
pub data Withdrawals { count: Int }

export query list(staff: Staff) -> People {
  // A save can come between the two reads. In this order a revision is never newer than its
  // account, though someone who has just been invited may be missing from `db`.
  db = database.state()
  everyone = database.members()
  accounts = everyone.list().items.map(member => Account {
    id: member.id,
    revision: db.people.get(member.id)?.revision else 0,
    name: db.name_of(member.id),
    email: member.name,
    role: roles.with_rank(member.role),
    is_invited: member.invited,
    is_disabled: member.disabled,
    may_change: member.id != staff.id,
  })

  withdrawals = count_withdrawals(db, everyone)
  People { accounts, withdrawals, last_change: last_change(db) }
}

// The number of the office's latest invitation or change of role.
fn last_change(db: State) -> Int {
  db.people.all().values().map(it => max(it.invitation, it.role_change)).max() else 0
}

// This only ever grows, since a withdrawal removes the account and keeps the person. Inviting that
// address again adds a new one of each.
fn count_withdrawals(db: State, everyone: members.Members) -> Withdrawals {
  Withdrawals { count: db.people.all().keys().count(id => everyone.get(id) is none) }
}

// Adds someone, and mails them a link. Until they've used it, inviting them again sends a new one.
// Without `seen_withdrawals`, a call that came late could undo a newer withdrawal, and without
// `last_seen`, a newer invitation or change of role.
//
// Checking the mail settings needs a port, which a transaction can't use. So this returns `After`,
// and Invitation's `save` is the transaction.
export mutation invite(
  _: Staff,
  seen_withdrawals: Seen<Withdrawals>,
  last_seen: Int,
  name: UserName,
  email: Text,
  role: Role,
) -> After<Invitation, ()> {
  account.check_name(name)
  account_mail.check_can_send()
  After(Invitation { seen_withdrawals, last_seen, name, email, role })
}

data Invitation {
  seen_withdrawals: Seen<Withdrawals>,
  last_seen: Int,
  name: UserName,
  email: Text,
  role: Role,
}

Invitation is backend.Change {
  fn save(self, staff: Staff, edit db: State, edit tx: Tx) {
    @seen_withdrawals.check_unchanged(
      count_withdrawals(db, tx.members),
      message: "An invitation has been withdrawn since you saw the list of people, so this one wasn't sent. Look at the list, and send it again if you still want to.",
    )

    // This finds whose address it is, however it's spelled. A refusal undoes it, mail and all.
    member = password_reset.invite(edit tx, @email, members.as_staff(staff), database)
    if db.people.get(member.id) is some(invited) { check_not_overtaken(invited, @last_seen) }
    account.check_name_is_free(db, tx, member.id, @name)
    members.set_role(edit tx, member.id, @role.rank(), members.as_staff(staff), database)
    revision = if db.people.get(member.id) is some(invited) { invited.revision + 1 } else { 0 }
    db.people.put(member.id, Person { name: @name, revision, invitation: last_change(db) + 1 })
  }
}

fn check_not_overtaken(invited: Person, last_seen: Int) {
  if max(invited.invitation, invited.role_change) <= last_seen { return }
  news = if invited.role_change > invited.invitation {
    "That person's role has been changed"
  } else {
    "That address has been invited"
  }

  fail calls.invalid(
    "{news} since you saw the list of people, so this invitation wasn't sent. Look at the list, and send it again if you still want to."
  )
}

// Without `seen_revision`, here and in `enable`, a call that came late could give back what a newer
// one had taken away. Ending someone's access takes none, so that it always goes through.
export mutation set_role(
  staff: Staff,
  edit db: State,
  edit tx: Tx,
  id: Text,
  seen_revision: Seen<Int>,
  role: Role,
) {
  members.set_role(edit tx, id, role.rank(), members.as_staff(staff), database)
  person = person_with(db, id)
  seen_revision.check_unchanged(person.revision)
  if not person.is_active { fail calls.invalid("Restore their access first.") }
  role_change = last_change(db) + 1
  db.people.put(id, Person { ..person, revision: person.revision + 1, role_change })
}

// Removes someone who hasn't accepted, which ends their link and frees their address.
export mutation withdraw(staff: Staff, edit db: State, edit tx: Tx, id: Text) {
  members.withdraw_invitation(edit tx, id, members.as_staff(staff), database)
  let_go(edit db, tx, access.viewer(db, User.of_staff(staff)), id)
}

// For someone who has left. They're signed out, and can't sign in.
export mutation disable(
  staff: Staff,
  edit db: State,
  edit tx: Tx,
  id: Text,
  _attempt: Attempt = "",
) {
  members.disable(edit tx, id, members.as_staff(staff), database)
  let_go(edit db, tx, access.viewer(db, User.of_staff(staff)), id)
}

export mutation enable(
  staff: Staff,
  edit db: State,
  edit tx: Tx,
  id: Text,
  seen_revision: Seen<Int>,
) {
  members.enable(edit tx, id, members.as_staff(staff), database)
  seen_revision.check_unchanged(person_with(db, id).revision)
  set_active(edit db, id, true)
}

// The leaver's steps go to the lawyer, on the same dates, so that none is left on nobody's list.
fn let_go(edit db: State, tx: Tx, lawyer: Viewer, leaver_id: Str) {
  handover.take_over_steps(edit db, tx, lawyer, leaver_id)
  set_active(edit db, leaver_id, false)
}

fn set_active(edit db: State, id: Str, is_active: Bool) {
  person = person_with(db, id)
  db.people.put(id, Person { ..person, is_active, revision: person.revision + 1 })
}

fn person_with(db: State, id: Str) -> Person {
  db.people.get(id) else fail calls.not_found("There's no such person.")
}
