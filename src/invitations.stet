// Inviting someone to the office, and refusing an invitation that arrives too late.
//
// Nothing here sets a password or an address, since whoever can do that can sign in as anyone.
// People choose their own passwords, by a link that's mailed to them.
import calls { Seen }
import server/backend { After, Staff, Tx }
import server/members
import server/password_reset
import ./account { UserName }
import ./account_mail
import ./roles { Role }
import ./state { database, Person, State }

// How many there have been of each thing that a late invitation could reverse. The list of people
// comes with this, and an invitation sends it back.
//
// Invitations and changes of role are numbered as they're counted, so only those about the person
// who's invited need stop it. A withdrawal removes the address, so any at all has to.
pub data Tally { invitations_and_role_changes: Int, withdrawals: Int }

// Neither count ever falls. A withdrawal removes the account and keeps the person, and inviting
// that address again adds a new one of each.
pub fn tally(db: State, accounts: members.Members) -> Tally {
  Tally {
    invitations_and_role_changes: count_invitations_and_role_changes(db),
    withdrawals: count_withdrawals(db, accounts),
  }
}

fn count_invitations_and_role_changes(db: State) -> Int {
  db.people.all().values().map(it => max(it.invitation, it.role_change)).max() else 0
}

fn count_withdrawals(db: State, accounts: members.Members) -> Int {
  db.people.all().keys().count(id => accounts.get(id) is none)
}

// The number to give a new invitation or change of role.
pub fn next_number(db: State) -> Int { count_invitations_and_role_changes(db) + 1 }

// Adds someone, and mails them a link. Until they've used it, inviting them again sends a new one.
//
// Checking the mail settings needs a port, which a transaction can't use. So this returns `After`,
// and Invitation's `save` is the transaction.
export mutation send(
  _: Staff,
  seen: Seen<Tally>,
  name: UserName,
  email: Text,
  role: Role,
) -> After<Invitation, ()> {
  account.check_name(name)
  account_mail.check_can_send()
  After(Invitation { seen: seen.value, name, email, role })
}

data Invitation { seen: Tally, name: UserName, email: Text, role: Role }

Invitation is backend.Change {
  fn save(self, staff: Staff, edit db: State, edit tx: Tx) {
    check_none_withdrawn(count_withdrawals(db, tx.members), @seen)

    // This finds whose address it is, however it's spelled. A refusal cancels it, mail and all.
    member = password_reset.invite(edit tx, @email, members.as_staff(staff), database)
    if db.people.get(member.id) is some(invited) { check_not_overtaken(invited, @seen) }
    account.check_name_is_free(db, tx, member.id, @name)
    members.set_role(edit tx, member.id, @role.rank(), members.as_staff(staff), database)
    revision = if db.people.get(member.id) is some(invited) { invited.revision + 1 } else { 0 }
    db.people.put(member.id, Person { name: @name, revision, invitation: next_number(db) })
  }
}

// It refuses as `Seen.check_unchanged` would, but for this count alone.
fn check_none_withdrawn(withdrawals: Int, seen: Tally) {
  if withdrawals == seen.withdrawals { return }
  fail calls.invalid(
    "An invitation has been withdrawn since you saw the list of people, so this one wasn't sent. Look at the list, and send it again if you still want to."
  ).with_code("changed_elsewhere")
}

fn check_not_overtaken(invited: Person, seen: Tally) {
  if max(invited.invitation, invited.role_change) <= seen.invitations_and_role_changes { return }
  news = if invited.role_change > invited.invitation {
    "That person's role has been changed"
  } else {
    "That address has been invited"
  }

  fail calls.invalid(
    "{news} since you saw the list of people, so this invitation wasn't sent. Look at the list, and send it again if you still want to."
  )
}
