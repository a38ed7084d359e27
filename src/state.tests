// These tests break each rule in `State.rules` on purpose. The mutations never do, so nothing else
// would notice if a rule were weakened or removed.
import ./fixtures { details, march, plan }
import ./matter { Event, Finish, Step }

const now = march(10).start_of_day()

fn okafor() -> Matter {
  Matter(details("Okafor"), march(1), plan("Call", "ann", march(3)))
}

// Saves the matter's next revision, as Ann.
fn save(edit db: State, changed: Matter, event: Event) {
  db.matters.put("1", Private(row_owner, changed))
  db.history.put(("1", changed.revision), Private(row_owner, Entry {
    at: now,
    author_id: "ann",
    event,
  }))
}

fn office_with_one_matter() -> State {
  var db = State {}
  db.people.insert("ann", Person { name: "Ann" })
  save(edit db, okafor(), :opened(march(1), plan("Call", "ann", march(3))))
  db
}

// Returns the name of the rule that this edit breaks, or "" if it's allowed.
fn broken_by(make_edit: fn(edit State), user_id: Str = "ann", role: Role = :assistant) -> Text {
  before = office_with_one_matter()
  var after = copy before, tx = saved_state.fake_tx(user_id, now, role.rank())
  make_edit(edit after)
  saved_state.run_rules(before, after, edit tx)
  if tx.broken_rule is some(rule) { "{rule.text()}" } else { "" }
}

// Finishes the step properly, and then lets `spoil` change what's saved.
fn finish_step(edit db: State, spoil: fn(edit Matter, edit Finish)) {
  var changed = okafor()
  :finished(proper) =
    changed.finish(march(9), "", plan("Write", "ann", march(12))) else panic("it's a finish")
  var finish = copy proper
  spoil(edit changed, edit finish)
  save(edit db, changed, :finished(finish))
}

test "only the lawyer decides who works here" {
  rule = "only the lawyer decides who works here"
  expect broken_by(db => db.people.put("ann", Person { name: "Annie" })) == ""
  expect broken_by(db => db.people.put("bo", Person { name: "Bo" }), user_id: each("ann", "bo"))
    == rule
  expect broken_by(db => db.people.put("bo", Person { name: "Bo" }), role: :lawyer) == ""
}

test "only the lawyer sets the time zone" {
  expect broken_by(db => { db.time_zone = "Asia/Tokyo" }) == "only the lawyer sets the time zone"
  expect broken_by(db => { db.time_zone = "Asia/Tokyo" }, role: :lawyer) == ""
}

test "not even the lawyer deletes a matter, or rewrites its history" {
  expect broken_by(db => db.matters.remove("1"), role: :lawyer) == "a matter is never deleted"
  expect broken_by(db => db.history.remove(("1", 1)), role: :lawyer)
    == "the history is never rewritten"
}

test "the history has each change under its maker's name, and nothing else" {
  rule = "each change is in the history, under its maker's name"
  expect broken_by(db => finish_step(edit db, (_, _) => {})) == ""
  expect broken_by(db => finish_step(edit db, (_, _) => {}), user_id: "bo") == rule
  renamed = Matter { ..okafor(), details: details("Brandt"), revision: each(1, 2) }
  expect broken_by(db => db.matters.put("1", Private(row_owner, renamed))) == rule

  made_up = Entry {
    at: now,
    author_id: "ann",
    event: :opened(march(1), plan("Call", "ann", march(3))),
  }

  expect broken_by(db => db.history.put(("1", 2), Private(row_owner, made_up)))
    == "the history has only changes that were made"
}

fn close(edit db: State) {
  var changed = okafor()
  event = changed.close(march(10), "")
  save(edit db, changed, event)
}

test "only the lawyer closes a matter" {
  expect broken_by(db => close(edit db)) == "only the lawyer closes or reopens a matter"
  expect broken_by(db => close(edit db), role: :lawyer) == ""
}

fn lengthen_limit(edit db: State) {
  var changed = okafor()
  event = changed.set_details(details("Okafor", limit: 90))
  save(edit db, changed, event)
}

test "only the lawyer changes a limit" {
  expect broken_by(db => lengthen_limit(edit db)) == "only the lawyer changes a limit"
  expect broken_by(db => lengthen_limit(edit db), role: :lawyer) == ""
}

test "only finishing a step resets the silence" {
  rule = "only finishing a step resets the silence"
  expect broken_by(db => finish_step(edit db, (changed, _) => { changed.silent_since = march(10) }))
    == rule
  reset = Matter { ..okafor(), silent_since: march(10), revision: 2 }
  expect broken_by(db => save(edit db, reset, :taken_back(Step {
    number: 1,
    plan: plan("Call", "ann", march(3)),
  }))) == rule

  expect broken_by(db => save(edit db, reset, :opened(march(10), plan("Call", "ann", march(3)))))
    == rule
}

test "a step is finished once, and another takes its place" {
  rule = "a step is finished once, and another takes its place"
  expect broken_by(db => finish_step(edit db, (_, finish) => { finish.step.number = 0 })) == rule
  expect broken_by(db => finish_step(edit db, (changed, _) => { changed.status = okafor().status }))
    == rule
  expect broken_by(
    db => finish_step(edit db, (changed, _) => { changed.status = :closed(march(10)) }),
    role: :lawyer,
  ) == rule
}

test "no work is dated in the future" {
  expect broken_by(db => finish_step(edit db, (changed, finish) => {
    (changed.silent_since, finish.done_on) = (march(11), march(11))
  })) == "no work is dated in the future"
}

test "a step always belongs to someone who works here" {
  expect broken_by(db => {
    var changed = okafor()
    event = changed.replan(plan("Call", "bo", march(3)))
    save(edit db, changed, event)
  }) == "a step goes only to someone who works here"

  expect broken_by(
    db => db.people.put("ann", Person { name: "Ann", is_active: false }),
    role: :lawyer,
  ) == "nobody leaves while they own a step"
}
