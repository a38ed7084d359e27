// The list of people, and what the lawyer decides about their roles and access. Nobody can change
// their own, so a lawyer is always left.
import calls { Seen }
import server/backend { Staff, Tx, User }
import server/members
import ../share/attempt { Attempt }
import ./access { Viewer }
import ./handover
import ./invitations { Tally }
import ./roles { Role }
import ./state { database, Person, State }

pub data Account {
  key id: Text,
  revision: Int,
  name: Text,
  email: Text,
  role: Role,
  is_invited: Bool,
  is_disabled: Bool,
  may_change: Bool,
}

pub data People { accounts: List<Account>, tally: Tally }

export query list(staff: Staff) -> People {
  // A save can come between the two reads. In this order a revision is never newer than its
  // account, though someone who has just been invited may be missing from `db`.
  db = database.state()
  everyone = database.members()
  accounts = everyone.list().items.map(member => Account {
    id: member.id,
    revision: db.people.get(member.id)?.revision else 0,
    name: db.name_of(member.id),
    email: member.name,
    role: roles.with_rank(member.role),
    is_invited: member.invited,
    is_disabled: member.disabled,
    may_change: member.id != staff.id,
  })

  People { accounts, tally: invitations.tally(db, everyone) }
}

// Without `seen_revision`, here and in `enable`, a call that came late could give back what a newer
// one had taken away. Ending someone's access takes none, so that it always goes through.
export mutation set_role(
  staff: Staff,
  edit db: State,
  edit tx: Tx,
  id: Text,
  seen_revision: Seen<Int>,
  role: Role,
) {
  members.set_role(edit tx, id, role.rank(), members.as_staff(staff), database)
  person = person_with(db, id)
  seen_revision.check_unchanged(person.revision)
  if not person.is_active { fail calls.invalid("Restore their access first.") }
  role_change = invitations.next_number(db)
  db.people.put(id, Person { ..person, revision: person.revision + 1, role_change })
}

// Removes someone who hasn't accepted, which ends their link and frees their address.
export mutation withdraw(staff: Staff, edit db: State, edit tx: Tx, id: Text) {
  members.withdraw_invitation(edit tx, id, members.as_staff(staff), database)
  let_go(edit db, tx, access.viewer(db, User.of_staff(staff)), id)
}

// For someone who has left. They're signed out, and can't sign in.
export mutation disable(
  staff: Staff,
  edit db: State,
  edit tx: Tx,
  id: Text,
  _attempt: Attempt = "",
) {
  members.disable(edit tx, id, members.as_staff(staff), database)
  let_go(edit db, tx, access.viewer(db, User.of_staff(staff)), id)
}

export mutation enable(
  staff: Staff,
  edit db: State,
  edit tx: Tx,
  id: Text,
  seen_revision: Seen<Int>,
) {
  members.enable(edit tx, id, members.as_staff(staff), database)
  seen_revision.check_unchanged(person_with(db, id).revision)
  set_active(edit db, id, true)
}

// The leaver's steps go to the lawyer, on the same dates, so that none is left on nobody's list.
fn let_go(edit db: State, tx: Tx, lawyer: Viewer, leaver_id: Str) {
  handover.take_over_steps(edit db, tx, lawyer, leaver_id)
  set_active(edit db, leaver_id, false)
}

fn set_active(edit db: State, id: Str, is_active: Bool) {
  person = person_with(db, id)
  db.people.put(id, Person { ..person, is_active, revision: person.revision + 1 })
}

fn person_with(db: State, id: Str) -> Person {
  db.people.get(id) else fail calls.not_found("There's no such person.")
}
