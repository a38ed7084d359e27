// A proof that no query tells an outsider anything about a matter. Nothing calls this.
import server/backend { Now, User }
import ./account
import ./agenda
import ./docket
import ./history
import ./matters
import ./office
import ./state { State }
import ./steps

// Two offices with the same people and any matters at all give the same replies and refusals.
// Add each new query here, unless it's only for the lawyer.
pub fn outsider_learns_nothing(
  db: State,
  other: State,
  user: User,
  now: Now,
  id: Text,
  number: Int,
) -> ProofOnly<Bool> fails nothing {
  claim result

  if db.works_here(user.id) { return proof_only(true) }
  answers = [
    is_same(db, other, it => account.is_server_new(it)),
    is_same(db, other, it => account.me(user, it)),
    is_same(db, other, it => agenda.today(user, it, now)),
    is_same(db, other, it => docket.all(user, it, now)),
    is_same(db, other, it => history.done_today(user, it, now)),
    is_same(db, other, it => history.of_matter(user, it, id)),
    is_same(db, other, it => matters.list_closed(user, it)),
    is_same(db, other, it => matters.list_open(user, it, now)),
    is_same(db, other, it => matters.one(user, it, now, id)),
    is_same(db, other, it => office.overview(user, it, now)),
    is_same(db, other, it => steps.latest(user, it, now, id, number)),
  ]

  proof_only(
    if identical(db.people, other.people) {
      every answer in answers { answer }
    }
  )
}

fn is_same<T, E>(db: State, other: State, ask: fn(State) -> T fails E) -> ProofOnly<Bool> {
  (first, second) = (outcome(() => ask(db)), outcome(() => ask(other)))
  proof_only(identical(first, second))
}

type Outcome<T, E> = replied(T) | refused(E)

fn outcome<T, E>(ask: fn() -> T fails E) -> Outcome<T, E> {
  :replied(ask() catch failure { return :refused(failure) })
}
