// These tests break each rule in `State.rules` on purpose. The mutations never do, so nothing else
// would notice if a rule were weakened or removed.
import clock
import ./fixtures { details, march, plan, terms }
import ./matter { Event, Finish, Step }

const now = march(10).start_of_day()

// The library chooses an account's id, so this gives it the same random numbers every time.
fn tx_with_accounts(user_id: Str, role: Role) -> saved_state.Tx {
  with Random = clock.FakeRandom() {
    var tx = saved_state.fake_tx(user_id, now, role.rank())
    for name in ["ann", "bo", "cy"] {
      _ = members.add_account(edit tx, name, members.no_password(), database) catch _ {
        panic("the name is free")
      }
    }

    tx
  }
}

const account_ids = tx_with_accounts("", :lawyer).members.list().items.map(it => copy it.id)
const ann = account_ids[0]
const bo = account_ids[1]
const cy = account_ids[2]

fn okafor() -> Matter {
  Matter(details("Okafor"), march(1), plan("Call", ann, march(3)))
}

// Saves the matter's next revision, as Ann.
fn save(edit db: State, changed: Matter, event: Event) {
  db.matters.put("1", Private(row_owner, changed))
  db.history.put(("1", changed.revision), Private(row_owner, Entry {
    at: now,
    author_id: ann,
    event,
  }))
}

fn office_with_one_matter() -> State {
  var db = State {}
  db.people.insert(ann, Person { name: "Ann" })
  save(edit db, okafor(), :opened(march(1), plan("Call", ann, march(3))))
  db
}

// Returns the name of the rule that this edit breaks, or "" if it's allowed.
fn broken_by(make_edit: fn(edit State), user_id: Str = ann, role: Role = :assistant) -> Text {
  broken_in(office_with_one_matter(), make_edit, user_id: user_id, role: role)
}

fn broken_in(
  before: State,
  make_edit: fn(edit State),
  user_id: Str = ann,
  role: Role = :assistant,
) -> Text {
  var after = copy before
  make_edit(edit after)
  broken_with(before, after, tx_matching(after, user_id, role))
}

// Leaves just the accounts of those who work there.
fn tx_matching(db: State, user_id: Str, role: Role) -> saved_state.Tx {
  var tx = tx_with_accounts(user_id, role)
  for id in account_ids {
    if not db.works_here(id) {
      members.remove_account(edit tx, id, members.allowed_by_app(), database)
    }
  }

  tx
}

fn broken_with(before: State, after: State, take tx: saved_state.Tx) -> Text {
  saved_state.run_rules(before, after, edit tx)
  if tx.broken_rule is some(rule) { "{rule.text()}" } else { "" }
}

// Finishes the step properly, and then lets `spoil` change what's saved.
fn finish_step(edit db: State, spoil: fn(edit Matter, edit Finish)) {
  var changed = okafor()
  :finished(proper) =
    changed.finish(march(9), "", plan("Write", ann, march(12))) else panic("it's a finish")
  var finish = copy proper
  spoil(edit changed, edit finish)
  save(edit db, changed, :finished(finish))
}

test "only the lawyer decides who works here" {
  rule = "only the lawyer decides who works here"
  expect broken_by(db => db.people.put(ann, Person { name: "Annie" })) == ""
  expect broken_by(db => db.people.put(bo, Person { name: "Bo" }), user_id: each(ann, bo)) == rule
  expect broken_by(db => db.people.put(bo, Person { name: "Bo" }), role: :lawyer) == ""
}

test "only the lawyer sets the time zone" {
  expect broken_by(db => { db.time_zone = "Asia/Tokyo" }) == "only the lawyer sets the time zone"
  expect broken_by(db => { db.time_zone = "Asia/Tokyo" }, role: :lawyer) == ""
}

test "not even the lawyer deletes a matter, or rewrites its history" {
  expect broken_by(db => db.matters.remove("1"), role: :lawyer) == "a matter is never deleted"
  expect broken_by(db => db.history.remove(("1", 1)), role: :lawyer)
    == "the history is never rewritten"
}

test "the history has each change under its maker's name, and nothing else" {
  rule = "each change is in the history, under its maker's name"
  expect broken_by(db => finish_step(edit db, (_, _) => {})) == ""
  expect broken_by(db => finish_step(edit db, (_, _) => {}), user_id: bo) == rule
  renamed = Matter { ..okafor(), details: details("Brandt"), revision: each(1, 2) }
  expect broken_by(db => db.matters.put("1", Private(row_owner, renamed))) == rule

  made_up = Entry { at: now, author_id: ann, event: :opened(march(1), plan("Call", ann, march(3))) }

  expect broken_by(db => db.history.put(("1", 2), Private(row_owner, made_up)))
    == "the history has only changes that were made"
}

fn close(edit db: State) {
  var changed = okafor()
  event = changed.close(march(10), "")
  save(edit db, changed, event)
}

test "only the lawyer closes a matter" {
  expect broken_by(db => close(edit db)) == "only the lawyer closes or reopens a matter"
  expect broken_by(db => close(edit db), role: :lawyer) == ""
}

fn lengthen_limit(edit db: State) {
  var changed = okafor()
  event = changed.set_details(details("Okafor", limit: 90))
  save(edit db, changed, event)
}

test "only the lawyer changes a limit" {
  expect broken_by(db => lengthen_limit(edit db)) == "only the lawyer changes a limit"
  expect broken_by(db => lengthen_limit(edit db), role: :lawyer) == ""
}

test "only finishing a step resets the silence" {
  rule = "only finishing a step resets the silence"
  expect broken_by(db => finish_step(edit db, (changed, _) => { changed.silent_since = march(10) }))
    == rule
  expect broken_by(db => finish_step(edit db, (_, finish) => {
    finish.was_silent_since = march(8)
  })) == rule

  reset = Matter { ..okafor(), silent_since: march(10), revision: 2 }
  expect broken_by(db => save(edit db, reset, :taken_back(Step {
    number: 1,
    plan: plan("Call", ann, march(3)),
  }))) == rule

  expect broken_by(db => save(edit db, reset, :opened(march(10), plan("Call", ann, march(3)))))
    == rule
}

test "a step is finished once, and another takes its place" {
  rule = "a step is finished once, and another takes its place"
  expect broken_by(db => finish_step(edit db, (_, finish) => { finish.step.number = 0 })) == rule
  expect broken_by(db => finish_step(edit db, (changed, _) => { changed.status = okafor().status }))
    == rule
  expect broken_by(
    db => finish_step(edit db, (changed, _) => { changed.status = :closed(march(10)) }),
    role: :lawyer,
  ) == rule
}

fn saved_matter(db: State) -> Matter {
  stored = db.matters.get("1") else panic("it was opened")
  stored.read(private_rows.read_as(row_owner)) else panic("it's the office's")
}

// Makes one of a matter's own changes to it, and saves that.
fn change(edit db: State, make: fn(edit Matter) -> Event) {
  var changed = saved_matter(db)
  event = make(edit changed)
  save(edit db, changed, event)
}

fn office_after_finish() -> State {
  var db = office_with_one_matter()
  finish_step(edit db, (_, _) => {})
  db
}

fn first_step(owner_id: Str = ann) -> Step {
  Step { number: 1, plan: plan("Call", owner_id, march(3)) }
}

fn broken_by_taking_back(
  before: State,
  step: Step,
  since: Int = 1,
  role: Role = :assistant,
) -> Text {
  broken_in(before, db => change(edit db, it => it.take_back(step, march(since))), role: role)
}

test "taking back a finish puts the silence back as it was, and no earlier or later" {
  expect broken_by_taking_back(office_after_finish(), first_step()) == ""
  expect broken_by_taking_back(office_after_finish(), first_step(), since: each(0, 2, 9))
    == "only finishing a step resets the silence"
}

type Sequel = closed_and_reopened | finished_again | taken_back

test "only the finish that named the next step is taken back, even by the lawyer" {
  rule = "only finishing a step resets the silence"
  expect broken_by_taking_back(office_with_one_matter(), first_step(), role: :lawyer) == rule
  var db = office_after_finish()
  match each(Sequel.all) {
    :closed_and_reopened => {
      change(edit db, it => it.close(march(10), ""))
      change(edit db, it => it.reopen(plan("Write", ann, march(13))))
    }
    :finished_again => change(edit db, it => it.finish(march(10), "", plan("File", ann, march(13))))
    :taken_back => change(edit db, it => it.take_back(first_step(), march(1)))
  }

  expect broken_by_taking_back(db, first_step(), role: :lawyer) == rule
}

test "only the lawyer takes back a finish that isn't the latest change" {
  var db = office_after_finish()
  change(edit db, it => it.replan(plan("Write", ann, march(13))))
  expect broken_by_taking_back(db, first_step()) == "only the lawyer takes back an earlier change"
  expect broken_by_taking_back(db, first_step(), role: :lawyer) == ""
}

test "taking back a finish brings back its step, with a new owner only if that one has left" {
  rule = "taking back reverses the finish that named the step"
  var db = office_after_finish()
  db.people.put(bo, Person { name: "Bo" })
  other = each(
    first_step(owner_id: bo),
    Step { ..first_step(), number: 2 },
    Step { ..first_step(), postponements: 1 },
    Step { number: 1, plan: plan("Call", ann, march(30)) },
  )
  expect broken_by_taking_back(db, other) == rule

  db.people.put(cy, Person { name: "Cy", is_active: false })
  change(edit db, it => it.replan(plan("Call", cy, march(3))))
  change(edit db, it => it.finish(march(9), "", plan("File", bo, march(12))))
  expect broken_by_taking_back(db, Step { ..first_step(), number: 2 }, since: 9) == ""
  expect broken_by_taking_back(db, Step { ..first_step(owner_id: bo), number: 2 }, since: 9) == rule
}

test "the day last worked on only moves earlier, while no finish stands" {
  rule = "the day last worked on only moves earlier, while no finish stands"
  later = Matter { ..okafor(), silent_since: march(2), revision: 2 }
  expect broken_by(db => save(edit db, later, :backdated(march(1), march(2)))) == rule
  expect broken_by(db => save(edit db, later, :backdated(march(1), march(0))))
    == "only finishing a step resets the silence"
  expect broken_by(db => save(edit db, later, :backdated(march(3), march(2))))
    == "only finishing a step resets the silence"

  var before = office_after_finish()
  expect broken_in(before, db => change(edit db, it => it.backdate(march(0)))) == rule
  change(edit before, it => it.take_back(first_step(), march(1)))
  expect broken_in(before, db => change(edit db, it => it.backdate(march(0)))) == ""
}

test "no work is dated in the future" {
  (tomorrow, first) = (march(11), first_step().plan)
  var empty = State {}
  empty.people.insert(ann, Person { name: "Ann" })
  expect broken_in(empty, db => {
    save(edit db, Matter(details("Okafor"), tomorrow, first), :opened(tomorrow, first))
  }) == "no work is dated in the future"

  expect broken_by(db => finish_step(edit db, (changed, finish) => {
    (changed.silent_since, finish.done_on) = (march(11), march(11))
  })) == "no work is dated in the future"
}

// There's one for each kind of event.
type Kind =
  | opened
  | finished
  | taken_back
  | replanned
  | step_put_back
  | closed
  | reopened
  | edited
  | backdated
  | deadline_added
  | deadline_changed
  | deadline_put_back
  | struck_out

fn office_ready_for(kind: Kind) -> State {
  var db = office_after_finish()
  match kind {
    :opened => db = State { people: db.people }
    :backdated => db = office_with_one_matter()
    :step_put_back => db = office_after_postponing()
    :reopened => change(edit db, it => it.close(march(10), ""))
    :deadline_changed | :struck_out => db = office_with_deadlines()
    :deadline_put_back => {
      db = office_with_deadlines()
      change(edit db, it => it.change_deadline(hearing, terms("Trial", 40), "Adjourned"))
    }
    :finished | :taken_back | :replanned | :closed | :edited | :deadline_added => {}
  }

  db
}

// Makes a proper change of that kind, lets `spoil` alter what's saved, and returns the broken rule.
fn broken_by_spoiling(kind: Kind, spoil: fn(edit Matter, edit Event)) -> Text {
  next = plan("File", ann, march(20))
  broken_in(office_ready_for(kind), role: :lawyer, db => {
    var changed = if kind is :opened {
      Matter(details("Okafor"), march(1), next)
    } else {
      saved_matter(db)
    }

    var event: Event = match kind {
      :opened => :opened(march(1), next)
      :finished => changed.finish(march(10), "", next)
      :taken_back => changed.take_back(first_step(), march(1))
      :replanned => changed.replan(next)
      :step_put_back => changed.put_step_back(first_step())
      :closed => changed.close(march(10), "")
      :reopened => changed.reopen(next)
      :edited => changed.set_details(details("Brandt"))
      :backdated => changed.backdate(march(0))
      :deadline_added => changed.add_deadline(terms("Hearing", 30))
      :deadline_changed => changed.change_deadline(hearing, terms("Trial", 40), "Adjourned")
      :deadline_put_back => changed.put_deadline_back(hearing, terms("Hearing", 30), "")
      :struck_out => changed.strike_out(hearing, "Settled")
    }

    spoil(edit changed, edit event)
    save(edit db, changed, event)
  })
}

fn put_step(edit changed: Matter, number: Int? = none, due: Date? = none) {
  var step = changed.next_step() else first_step()
  (step.number, step.plan.due) = (number else step.number, due else step.plan.due)
  changed.status = :open(step)
}

const described = "the history says what really changed"

test "every kind of proper change is allowed" {
  for kind in Kind.all {
    expect broken_by_spoiling(kind, (_, _) => {}) == ""
  }
}

test "a step or a label can't be swapped under an entry that doesn't say so" {
  // A finish and a take-back each have a rule of their own for the step.
  for kind in Kind.all.filter(it => it is not :finished | :taken_back) {
    expect broken_by_spoiling(kind, (changed, _) => put_step(edit changed, due: march(99)))
      == described
  }

  for kind in Kind.all.filter(it => it is not :opened) {
    expect broken_by_spoiling(kind, (changed, _) => { changed.details.label = "Abara" })
      == described
  }

  for kind in [
    Kind.opened,
    :replanned,
    :step_put_back,
    :reopened,
    :edited,
    :backdated,
    :struck_out,
  ] {
    expect broken_by_spoiling(kind, (changed, _) => { changed.status = :closed(march(10)) })
      == described
  }
}

test "an entry can't misreport what came before it, or be of the wrong kind" {
  (was, next, other) =
    (plan("Write", ann, march(12)), plan("File", ann, march(20)), first_step().plan)
  lies: List<(Kind, Event)> = [
    (:opened, :opened(march(2), next)),
    (:opened, :reopened(next)),
    (:replanned, :replanned(other, next)),
    (:replanned, :reopened(next)),
    (:replanned, :opened(march(9), next)),
    (:replanned, :edited(details("Okafor"), details("Okafor"))),
    (:closed, :closed(other, "")),
    (:reopened, :replanned(was, next)),
    (:edited, :edited(details("Abara"), details("Brandt"))),
  ]

  for (kind, lie) in lies {
    expect broken_by_spoiling(kind, (_, event) => { event = lie }) == described
  }
}

test "a step keeps its number, and no other step gets it" {
  rule = "a step keeps its number, and no other step gets it"
  for (kind, number) in [
    (Kind.opened, 0),
    (:reopened, 1),
    (:reopened, 2),
    (:replanned, 1),
    (:replanned, 3),
  ] {
    expect broken_by_spoiling(kind, (changed, _) => put_step(edit changed, number: number)) == rule
  }

  // Step 2 was taken back, so the step after step 1 can't have that number.
  var before = office_after_finish()
  change(edit before, it => it.take_back(first_step(), march(1)))
  expect broken_in(before, db => change(edit db, it => {
    event = it.finish(march(10), "", plan("File", ann, march(20)))
    put_step(edit it, number: 2)
    event
  })) == rule
}

test "every new step is named" {
  (rule, blank) = ("every new step is named", plan("\u{200b}", ann, march(20)))
  expect broken_by(db => change(edit db, it => it.finish(march(10), "", blank))) == rule
  expect broken_by(db => change(edit db, it => it.replan(blank))) == rule

  var before = office_with_one_matter()
  change(edit before, it => it.replan(blank))
  postponed = plan(blank.task, ann, march(21))
  expect broken_in(before, db => change(edit db, it => it.replan(postponed))) == ""

  change(edit before, it => it.close(march(10), ""))
  expect broken_in(before, db => change(edit db, it => it.reopen(blank)), role: :lawyer) == rule
  expect broken_in(State { people: before.people }, db => {
    save(edit db, Matter(details("Okafor"), march(1), blank), :opened(march(1), blank))
  }) == rule
}

// The numbers of the deadlines below.
const hearing = 0
const answer = 1

// The hearing is pending, and the answer was met by the latest finish.
fn office_with_deadlines() -> State {
  var db = office_with_one_matter()
  change(edit db, it => it.add_deadline(terms("Hearing", 30)))
  change(edit db, it => it.add_deadline(terms("Answer", 9)))
  meet(edit db, answer)
  db
}

fn meet(edit db: State, number: Int) {
  ticked = copy saved_matter(db).deadlines[number]
  change(edit db, it => it.finish(march(9), "", plan("File", ann, march(12)), meets: [ticked]))
}

type Slip = nothing | moved | met | left_met | removed | doubled

test "a deadline only changes as the history says" {
  (rule, before) = ("a deadline only changes as the history says", office_with_deadlines())
  expect broken_in(before, db => meet(edit db, hearing)) == ""
  expect broken_in(before, db => meet(edit db, answer)) == rule
  slip = each(Slip.all)
  expect broken_in(before, role: :lawyer, db => change(edit db, it => {
    event = it.take_back(first_step(), march(1))
    match slip {
      :nothing => {}
      :moved => it.deadlines[hearing].terms.due = march(29)
      :met => it.deadlines[hearing].outcome = :met(march(9))
      :left_met => it.deadlines[answer].outcome = :met(march(9))
      :removed => it.deadlines.clear()
      :doubled => it.deadlines.push(copy it.deadlines[hearing])
    }

    event
  })) == if slip is :nothing { "" } else { rule }
}

test "the history names only deadlines that were pending" {
  expect broken_in(office_with_deadlines(), role: :lawyer, db => change(edit db, it => {
    _ = it.strike_out(hearing, "Settled")
    :struck_out(hearing, terms("Lunch", 30), "Settled")
  })) == "the history names only deadlines that were pending"
}

type Easing = later | shorter_warning | struck_out

fn broken_by_easing(way: Easing, role: Role, reason: Str) -> Text {
  broken_in(office_with_deadlines(), role: role, db => change(edit db, it => match way {
    :later => it.change_deadline(hearing, terms("Hearing", 31), reason)
    :shorter_warning => it.change_deadline(hearing, terms("Hearing", 29, warning: 13), reason)
    :struck_out => it.strike_out(hearing, reason)
  }))
}

test "only the lawyer eases a deadline, and only with a reason" {
  way = each(Easing.all)
  expect broken_by_easing(way, :assistant, "Adjourned") == "only the lawyer eases a deadline"
  expect broken_by_easing(way, :lawyer, " ") == "a deadline is only eased with a reason"
  expect broken_by_easing(way, :lawyer, "Adjourned") == ""
}

const reverses = "an undo reverses the change just before it"

fn office_after_postponing() -> State {
  var db = office_with_one_matter()
  change(edit db, it => it.replan(plan("Call", ann, march(20))))
  db
}

fn broken_by_undoing(before: State, step: Step) -> Text {
  broken_in(before, role: :lawyer, db => change(edit db, it => it.put_step_back(step)))
}

test "an undo of a step reverses the change just before it, and can't itself be undone" {
  var db = office_after_postponing()
  postponed = saved_matter(db).next_step() else panic("it's open")
  expect broken_by_undoing(db, first_step()) == ""
  expect broken_by_undoing(db, Step { number: 1, plan: plan("Call", ann, march(2)) }) == reverses

  var edited = copy db
  change(edit edited, it => it.set_details(details("Brandt")))
  expect broken_by_undoing(edited, first_step()) == reverses

  change(edit db, it => it.put_step_back(first_step()))
  expect broken_by_undoing(db, each(first_step(), postponed)) == reverses
}

test "an undo doesn't move the silence" {
  expect broken_in(office_after_postponing(), db => change(edit db, it => {
    it.silent_since = march(2)
    it.put_step_back(first_step())
  })) == "only finishing a step resets the silence"
}

test "a postponement counts once, until it's undone" {
  rule = "a postponement counts once, until it's undone"
  miscounted = Step { ..first_step(), postponements: each(-1, 1) }
  expect broken_by_undoing(office_after_postponing(), miscounted) == rule
  expect broken_by(db => change(edit db, it => {
    later = plan("Call", ann, march(20))
    event = it.replan(later)
    it.status = :open(Step { number: 1, plan: later })
    event
  })) == rule
}

test "a step that changes takes its matter's new revision, even if it's only put back" {
  stale = each(0, 1, 2)
  expect broken_in(office_after_postponing(), db => change(edit db, it => {
    event = it.put_step_back(first_step())
    it.status = :open(Step { ..first_step(), revision: stale })
    event
  })) == "a step that changes takes its matter's new revision"
}

test "an undo of a deadline reverses the change just before it, and is held to the rules on easing" {
  var before = office_with_one_matter()
  for _ in 0..2 {
    change(edit before, it => it.add_deadline(terms("Hearing", 20)))
  }

  change(edit before, it => it.change_deadline(0, terms("Hearing", 10), ""))
  change(edit before, it => it.change_deadline(1, terms("Hearing", 10), ""))
  for (number, due, role, reason, rule) in [
    (1, 20, Role.lawyer, "Wrong row", ""),
    (0, 20, Role.lawyer, "Wrong row", reverses),
    (1, 21, Role.lawyer, "Wrong row", reverses),
    (1, 20, :assistant, "Wrong row", "only the lawyer eases a deadline"),
    (1, 20, :lawyer, " ", "a deadline is only eased with a reason"),
  ] {
    expect broken_in(before, role: role, db => {
      change(edit db, it => it.put_deadline_back(number, terms("Hearing", due), reason))
    }) == rule
  }
}

fn open_twin(edit db: State, label: Str) {
  first = first_step().plan
  db.matters.put("2", Private(row_owner, Matter(details(label), march(1), first)))
  entry = Entry { at: now, author_id: ann, event: :opened(march(1), first) }
  db.history.put(("2", 1), Private(row_owner, entry))
}

test "no matter is given a label that looks like another's, though old twins can be worked on" {
  rule = "no matter is given a label that looks like another's"
  expect broken_by(db => open_twin(edit db, "Brandt")) == ""
  expect broken_by(db => open_twin(edit db, each("Okafor", "OKAFOR\u{200e}"))) == rule

  var before = office_with_one_matter()
  open_twin(edit before, "Okafor\u{200e}")
  expect broken_in(before, db => finish_step(edit db, (_, _) => {})) == ""
  expect broken_in(before, db => change(edit db, it => it.set_details(details("Okafor\u{200e}"))))
    == rule
}

test "old twins that differ in an apostrophe can be worked on, and each holds the label" {
  var before = office_with_one_matter()
  change(edit before, it => it.set_details(details("O'Brien")))
  open_twin(edit before, "O\u{2019}Brien")
  for edited in [details("O'Brien", limit: 30), details("O'Brien lease")] {
    expect broken_in(before, role: :lawyer, db => change(edit db, it => it.set_details(edited)))
      == ""
  }

  expect broken_in(before, db => change(edit db, it => it.finish(march(9), "", first_step().plan)))
    == ""
  change(edit before, it => it.set_details(details("O'Brien lease")))
  expect broken_in(before, db => change(edit db, it => it.set_details(details("o'brien"))))
    == "no matter is given a label that looks like another's"
}

test "nobody takes a name that looks like a colleague's, though old twins can stay" {
  rule = "nobody takes a name that looks like a colleague's"
  var before = office_with_one_matter()
  expect broken_in(before, db => db.people.put(bo, Person { name: "ANN" }), role: :lawyer) == rule

  // A lawyer who's added at start-up makes that change herself.
  expect broken_in(before, user_id: bo, role: :lawyer, db => {
    db.people.put(bo, Person { name: "Ann" })
  }) == ""

  before.people.put(bo, Person { name: "Bo" })
  expect broken_in(before, db => db.people.put(ann, Person { name: "b\u{200b}o " })) == rule

  before.people.put(bo, Person { name: "Ann" })
  expect broken_in(before, db => db.people.put(ann, Person { name: each("ANN", "Annie") })) == ""
}

test "a step always belongs to someone who works here" {
  expect broken_by(db => {
    var changed = okafor()
    event = changed.replan(plan("Call", bo, march(3)))
    save(edit db, changed, event)
  }) == "a step goes only to someone who works here"

  expect broken_by(
    db => db.people.put(ann, Person { name: "Ann", is_active: false }),
    role: :lawyer,
  ) == "nobody leaves while they own a step"
}

test "no matter is saved where the office can't read it" {
  expect broken_by(db => db.matters.put("2", Private(ann, okafor()))) == "a matter is never deleted"
}

test "only the lawyer gives roles" {
  db = office_with_one_matter()
  for (role, rule) in [(Role.assistant, "only the lawyer gives roles"), (:lawyer, "")] {
    var tx = tx_matching(db, ann, role)
    members.set_role(edit tx, ann, Role.lawyer.rank(), members.allowed_by_app(), database)
    expect broken_with(db, db, tx) == rule
  }
}

type AccountChange = added | disabled | enabled | removed

test "an account can't be added, disabled, enabled or removed unless `people` follows it" {
  rule = "those who work here are those who have an account"
  var db = office_with_one_matter(), tx = tx_with_accounts(ann, :lawyer)
  db.people.put(bo, Person { name: "Bo" })
  db.people.put(cy, Person { name: "Cy", is_active: false })
  permission = members.allowed_by_app()
  members.disable(edit tx, cy, permission, database)
  expect broken_with(db, db, copy tx) == ""

  match each(AccountChange.all) {
    :added => {
      _ = members.add_account(edit tx, "stranger", members.no_password(), database)
    }
    :disabled => members.disable(edit tx, bo, permission, database)
    :enabled => members.enable(edit tx, cy, permission, database)
    :removed => members.remove_account(edit tx, bo, permission, database)
  }

  expect broken_with(db, db, tx) == rule
}
