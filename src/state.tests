// These tests break each rule in `State.rules` on purpose. The mutations never do, so nothing else
// would notice if a rule were weakened or removed.
import ./fixtures { details, march, plan }

const lawyer = Role.lawyer.rank()

// Returns whether the rules let `user_id` make this edit, starting from a State that has
// one matter.
fn is_allowed(user_id: Str, role: Int = 0, make_edit: fn(edit State)) -> Bool {
  var before = State {}
  before.people.insert("ann", Person { name: "Ann" })
  before.matters.insert(
    "1",
    Private(row_owner, Matter(details("Okafor"), march(1), plan("Call", "ann", march(3)))),
  )
  var after = copy before, tx = saved_state.fake_tx(user_id, Moment.epoch(), role)
  make_edit(edit after)
  saved_state.run_rules(before, after, edit tx)
  tx.broken_rule is none  // It's an Error, whose text() is the rule's message, or else its name.
}

test "only the lawyer decides who works here" {
  expect is_allowed("ann", current => current.people.put("ann", Person { name: "Annie" }))
  expect not is_allowed("ann", current => current.people.put("bo", Person { name: "Bo" }))
  expect not is_allowed("bo", current => current.people.put("bo", Person { name: "Bo" }))
  expect is_allowed("lena", lawyer, current => current.people.put("bo", Person { name: "Bo" }))
}

test "only the lawyer sets the time zone" {
  expect not is_allowed("ann", current => { current.time_zone = "Asia/Tokyo" })
  expect is_allowed("lena", lawyer, current => { current.time_zone = "Asia/Tokyo" })
}

test "a matter is never deleted" {
  expect not is_allowed("ann", current => current.matters.remove("1"))
}
