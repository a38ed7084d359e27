// A matter, its next step and its history, and the ways in which a matter changes.
import time { Date }
import unicode
import ../share/silence { Limit }
import ./deadline { Deadline, Terms }

// A form shows the message that follows each `where`.
pub type Label = Text
  where not unicode.trim(it).is_empty() and it.char_count() <= 80,
    "Enter a file label of up to 80 characters."

pub type Task = Text
  where not unicode.trim(it).is_empty() and it.char_count() <= 200,
    "Say what happens next, in up to 200 characters."

pub type Note = Text where it.char_count() <= 2_000, "Keep this to 2,000 characters."

// What is to be done, by whom and when.
pub data Plan { task: Task, owner_id: Text, due: Date }

// A step's `number` is the revision that named it. It keeps that when it's replanned or comes back,
// and no other step of its matter ever has it. `revision` is the matter's that last changed it, so
// a step that's put back doesn't pass for the one that an old screen shows. It's 0 in a step that
// was saved before steps had one.
pub data Step { number: Int, plan: Plan, postponements: Int = 0, revision: Int = 0 }

// The step is part of being open, so an open matter can't be saved with none, or with two.
pub type Status = open(Step) | closed(Date)

pub data Details { label: Label, about: Note = "", limit: Limit }

// `revision` counts the changes to the matter, starting at 1. Its deadlines are in the order of
// adding, and a closed matter can't be saved with a pending one.
pub data Matter {
  details: Details,
  status: Status,
  silent_since: Date,
  revision: Int,
  deadlines: List<Deadline> = [],
}
  where 1 <= revision
    and (status is not :open(step) or step.number <= revision)
    and (status is :open(_) or deadlines.all(it => it.outcome is not :pending))

// `met` has the deadlines that it met, as they were until then.
pub data Finish {
  step: Step,
  done_on: Date,
  note: Note,
  next: Plan,
  was_silent_since: Date,
  met: List<Deadline> = [],
}

pub type Event =
  | opened(last_worked_on: Date, first: Plan)
  | finished(Finish)
  | replanned(was: Plan, now: Plan)
  | closed(dropped: Plan, note: Note)
  | reopened(next: Plan)
  | edited(was: Details, now: Details)
  | taken_back(Step)                 // the step that came back
  | backdated(was: Date, now: Date)  // the day that it was last worked on
  | deadline_added(Terms)
  | deadline_changed(number: Int, was: Terms, now: Terms, reason: Note)
  | struck_out(number: Int, was: Terms, reason: Note)
  // Each of these undoes the entry before it.
  | step_put_back(was: Plan, now: Plan)
  | deadline_put_back(number: Int, was: Terms, now: Terms, reason: Note)

// The history has one entry for each of a matter's revisions.
pub data Entry { at: Moment, author_id: Text, event: Event }

pub fn Matter.new(details: Details, last_worked_on: Date, first: Plan) -> Matter {
  Matter {
    details,
    status: :open(Step { number: 1, plan: first, revision: 1 }),
    silent_since: last_worked_on,
    revision: 1,
  }
}

pub fn Matter.next_step(self) -> Step? {
  match @status {
    :open(step) => step
    :closed(_) => none
  }
}

pub fn Matter.pending_deadlines(self) -> List<Deadline> {
  deadline.earliest_first(@deadlines.filter(it => it.outcome is :pending))
}

// ## Changes
// Each returns the event to put in the history.

pub fn Matter.finish(
  edit self,
  done_on: Date,
  note: Note,
  next: Plan,
  meets: [Deadline] = [],
) -> Event {
  require @status is :open(_)
  claim @next_step()?.plan == next and @silent_since == done_on
  claim @deadlines.size == (old @deadlines).size
  claim every i, was in old @deadlines {
    if meets.has(was) {
      @deadlines[i] == Deadline { ..was, revision: @revision, outcome: :met(done_on) }
    } else {
      @deadlines[i] == was
    }
  }

  claim result is :finished(made)
    and (every it in made.met { meets.has(it) and (old @deadlines).has(it) })
    and every it in old @deadlines { made.met.has(it) == meets.has(it) }

  step = @next_step() else panic("it's open")
  met = @deadlines.filter(it => meets.has(it))
  finish = Finish { step, done_on, note, next, was_silent_since: @silent_since, met }
  @revision += 1
  @status = :open(Step { number: @revision, plan: next, revision: @revision })
  @silent_since = done_on
  @deadlines = @deadlines.map(it => {
    if meets.has(it) {
      Deadline { ..it, revision: @revision, outcome: :met(done_on) }
    } else {
      copy it
    }
  })

  :finished(finish)
}

// Reverses a finish that was entered by mistake, so that it no longer hides the matter's silence.
pub fn Matter.take_back(edit self, step: Step, was_silent_since: Date) -> Event {
  require @status is :open(_) and step.number <= @revision
  claim @next_step() == Step { ..step, revision: @revision } and @silent_since == was_silent_since

  // A step's number is the revision that named it.
  finish_revision = copy @next_step()?.number
  @revision += 1
  returned = Step { ..step, revision: @revision }
  @status = :open(returned)
  @silent_since = was_silent_since
  @deadlines = @deadlines.map(it => {
    was_met_by_it = it.outcome is :met(_) and it.revision == finish_revision
    if was_met_by_it { Deadline { ..it, revision: @revision, outcome: :pending } } else { copy it }
  })

  :taken_back(returned)
}

// Corrects the day that the matter was last worked on, which can only lengthen its silence.
pub fn Matter.backdate(edit self, day: Date) -> Event {
  require day < @silent_since

  was = replace(edit @silent_since, day)
  @revision += 1
  :backdated(was, day)
}

// Postpones, reassigns or rewords the next step.
pub fn Matter.replan(edit self, plan: Plan) -> Event {
  require @status is :open(_)
  claim @next_step()?.plan == plan and @silent_since == old @silent_since

  step = @next_step() else panic("it's open")
  postponements = step.postponements + (if plan.due > step.plan.due { 1 } else { 0 })
  @revision += 1
  @status = :open(Step { number: step.number, plan, postponements, revision: @revision })
  :replanned(step.plan, plan)
}

// Undoes the latest change, which replanned the step. `earlier` is the step as it was until then.
pub fn Matter.put_step_back(edit self, earlier: Step) -> Event {
  require @next_step()?.number == earlier.number

  step = @next_step() else panic("it's open")
  @revision += 1
  @status = :open(Step { ..earlier, revision: @revision })
  :step_put_back(step.plan, earlier.plan)
}

pub fn Matter.close(edit self, today: Date, note: Note) -> Event {
  require @status is :open(_) and @deadlines.all(it => it.outcome is not :pending)

  step = @next_step() else panic("it's open")
  @revision += 1
  @status = :closed(today)
  :closed(step.plan, note)
}

pub fn Matter.reopen(edit self, next: Plan) -> Event {
  require @status is :closed(_)

  @revision += 1
  @status = :open(Step { number: @revision, plan: next, revision: @revision })
  :reopened(next)
}

pub fn Matter.set_details(edit self, details: Details) -> Event {
  was = replace(edit @details, details)
  @revision += 1
  :edited(was, details)
}

pub fn Matter.add_deadline(edit self, terms: Terms) -> Event {
  require @status is :open(_)

  @revision += 1
  @deadlines.push(Deadline {
    number: @deadlines.size,
    revision: @revision,
    terms,
    outcome: :pending,
  })

  :deadline_added(terms)
}

pub fn Matter.change_deadline(edit self, number: Int, terms: Terms, reason: Note) -> Event {
  require @deadlines.get(number)?.outcome is some(:pending)

  was = copy @deadlines[number]
  @revision += 1
  @deadlines[number] = Deadline { ..was, revision: @revision, terms }
  :deadline_changed(number, was.terms, terms, reason)
}

// Undoes the latest change, which was to this deadline. `earlier` has its terms until then.
pub fn Matter.put_deadline_back(edit self, number: Int, earlier: Terms, reason: Note) -> Event {
  require @deadlines.get(number)?.outcome is some(:pending)

  was = copy @deadlines[number].terms
  _ = @change_deadline(number, earlier, reason)
  :deadline_put_back(number, was, earlier, reason)
}

pub fn Matter.strike_out(edit self, number: Int, reason: Note) -> Event {
  require @deadlines.get(number)?.outcome is some(:pending)

  was = copy @deadlines[number]
  @revision += 1
  @deadlines[number] = Deadline { ..was, revision: @revision, outcome: :struck_out }
  :struck_out(number, was.terms, reason)
}
