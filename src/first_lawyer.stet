// The lawyer who's added at start-up. If the role went to whoever came first, a stranger could take
// over a new server.
import server/members
import ./account { UserName }
import ./roles { Role }
import ./state { database, Person }

// She has this name until she enters her own.
pub const starting_name: UserName = "Lawyer"

// A new ADMIN_EMAIL adds another, for when no lawyer can sign in.
pub fn add() {
  members.add_admin_from_env_with(
    "ADMIN_EMAIL",
    "ADMIN_PASSWORD",
    database,
    Role.lawyer.rank(),
    (draft, lawyer) => {
      if draft.tx.role < Role.lawyer.rank() { panic("this change is made as the new lawyer") }
      draft.state.people.insert(lawyer.id, Person { name: starting_name })
    },
  )
}
