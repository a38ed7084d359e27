// Random weeks at the office, played on the real server and on a plain model of the brief.
import calls { Edit, ExportCall, Seen }
import time
import server/scenarios { TestClient, kill, move_clock, start }
import ./account { signed_in }
import ./agenda
import ./closing { Reopening }
import ./deadline { Outcome }
import ./deadlines
import ./docket { Listing }
import ./fixtures { details, in_firm, march, plan, terms }
import ./history
import ./matter { Plan }
import ./matters { MatterFile, Opening }
import ./next_step { NextStep }
import ./office
import ./people { invited }
import ./steps { Report }
import ./undo

table Who | title: Str {
  lena    | "Lena"
  ann     | "Ann"
  bo      | "Bo"
}

table Label  | text: Str {
  abara      | "Abara"
  brandt     | "Brandt"
  castellano | "Castellano"
}

// None of these has summer time.
table Zone   | id: Str              | hours_ahead: Int {
  utc        | "UTC"                | 0
  honolulu   | "Pacific/Honolulu"   | -10
  kiritimati | "Pacific/Kiritimati" | 14
}

// Each range goes one past what's allowed.
type Days = Int where -1 <= it <= 9
type DaysAgo = Int where -1 <= it <= 2

type Limit = Int where 1 <= it <= 9
type Hours = Int where 1 <= it <= 72

// How many of its matter's changes the sender's screen has missed.
type Behind = Int where 0 <= it <= 3

type Warning = Int where 0 <= it <= 3

// One of a matter's deadlines, counting round from the first that was added.
type Which = Int where 0 <= it <= 3
type Ticks = nothing | one(Which) | all_pending

type Request =
  | finish(done_ago: DaysAgo, owner: Who, due_in: Days, ticks: Ticks)
  | add_deadline(due_in: Days, warning: Warning)
  | change_deadline(which: Which, due_in: Days, warning: Warning, has_reason: Bool)
  | strike_out(which: Which, has_reason: Bool)
  | take_back
  | undo(has_reason: Bool)
  | replan(owner: Who, due_in: Days)
  | set_limit(Limit)
  | backdate(earlier_by: DaysAgo)
  | close_or_reopen(owner: Who, due_in: Days)

type Move =
  | let_time_pass(Hours)
  | set_zone(by: Who, zone: Zone)
  | end_or_restore_access(by: Who, of: Who)
  | restart
  | send(by: Who, about: Label, request: Request)
  | send_late(by: Who, about: Label, request: Request, behind: Behind)
  | finish_and_regret(about: Label, owner: Who, ticks: Ticks, meanwhile: [Meanwhile; 2])
  | stall(by: Who, about: Label, request: Request, detour: Detour)
  | slip_and_undo(about: Label, slip: Slip, by: Who, has_reason: Bool, owner_leaves: Bool)

type Slip = step(owner: Who, due_in: Days) | deadline(which: Which, due_in: Days, warning: Warning)

// What's done and put back while a request is on its way.
type Detour = slip(Slip) | finish(owner: Who, ticks: Ticks)

// Chance alone seldom puts these between a finish and its taking back.
type Meanwhile =
  | nothing
  | owner_leaves
  | heir_leaves
  | zone_changes(Zone)
  | postponed
  | edited(Limit)
  | finished_too
  | deadline_added
  | deadline_struck(Which)

// ## The model
// Days are counted as `march` counts them.

// Every step has the same words, so only `serial` tells one from the next.
data Todo { serial: Int, owner: Who, due: Int, postponements: Int = 0 }

// `place` is where its finish comes among the matter's changes, counting from 0.
data Finished { step: Todo, place: Int, met: List<Int> }

data Deadline { due: Int, warning: Int, outcome: Outcome = :pending, changes: Int = 0 }

// What a change to the step, or to one of the deadlines, replaced.
type Replaced = step(Todo) | deadline(at: Int, was: Deadline)

data File {
  limit: Int,
  worked: List<Int>,  // its "last worked on" day, and then that of each finish that stands
  step: Todo?,
  authors: List<Who>,             // one for each change
  finished: List<Finished> = [],  // those that stand, since it was last closed
  taken_back: List<Int> = [],     // their places
  deadlines: List<Deadline> = [],
  replaced: Replaced? = none,  // by its latest change
  undone: List<Int> = [],      // their places
  step_changes: Int = 0,       // even those that were put back
}

fn File.since(self) -> Int { @worked.last() else panic("it was opened") }

// The place that its next change will have.
fn File.next_place(self) -> Int { @authors.size }

fn File.record(edit self, by: Who, step: Todo?, replaced: Replaced? = none) {
  if step != @step { @step_changes += 1 }
  @step = step
  @replaced = replaced
  @authors.push(by)
}

fn File.settle(edit self, at: Int, outcome: Outcome) {
  @deadlines[at].outcome = outcome
  @deadlines[at].changes += 1
}

fn File.pick(self, which: Int) -> Int? {
  if @deadlines.is_empty() { none } else { which % @deadlines.size }
}

fn File.ticked(self, ticks: Ticks) -> List<Int> {
  List.filled_by(@deadlines.size, i => Int(i)).filter(at => match ticks {
    :nothing => false
    :one(which) => @pick(which) == at
    :all_pending => @deadlines[at].outcome is :pending
  })
}

fn File.has_step_as_seen(self, seen: File) -> Bool { @step_changes == seen.step_changes }

fn File.is_pending_as_seen(self, seen: File, at: Int) -> Bool {
  @deadlines[at] == seen.deadlines[at] and @deadlines[at].outcome is :pending
}

fn File.would_ease(self) -> Bool {
  @replaced is some(:deadline(at, was))
    and (was.due > @deadlines[at].due or was.warning < @deadlines[at].warning)
}

// `hour` counts from the start of March 1 in UTC.
data Model {
  files: List<File>,
  hour: Int = 9,
  zone: Zone = :utc,
  has_left: List<Bool> = [false, false, false],
}

fn Model.today(self) -> Int { 1 + (@hour + @zone.hours_ahead).floor_div(24) }
fn Model.works_here(self, who: Who) -> Bool { not @has_left[Int(who)] }

fn Model.offers_undo(self, who: Who, file: File) -> Bool {
  match file.replaced {
    some(:step(was)) => @works_here(was.owner)
    some(:deadline(_, _)) => who is :lena or not file.would_ease()
    none => false
  }
}

// ## What the model makes of each request

// `seen` is the file as their screen had it.
data Sender { who: Who, seen: File }

fn Sender.is_lawyer(self) -> Bool { @who is :lena }

// Returns whether the request is accepted, as does each of the methods that it calls.
fn Model.apply(edit self, by: Sender, label: Label, request: Request) -> Bool {
  if not @works_here(by.who) { return false }
  var file = copy @files[Int(label)]
  is_accepted = match request {
    :finish(ago, owner, due_in, ticks) => @finish(edit file, by, ago, owner, due_in, ticks)
    :take_back => @take_back(edit file, by)
    :replan(owner, due_in) => @replan(edit file, by, owner, @today() + due_in)
    :undo(has_reason) => @undo(edit file, by, has_reason)
    :add_deadline(due_in, warning) => file.add_deadline(by, @today() + due_in, warning)
    :change_deadline(which, due_in, warning, has_reason) =>
      file.change_deadline(by, which, @today() + due_in, warning, has_reason)
    :strike_out(which, has_reason) => file.strike_out(by, which, has_reason)
    :set_limit(limit) => file.set_limit(by, limit)
    :backdate(earlier_by) => file.backdate(by, earlier_by)
    :close_or_reopen(_, _) if by.seen.step is not none => file.close(by)
    :close_or_reopen(owner, due_in) => @reopen(edit file, by, owner, due_in)
  }

  if is_accepted { @files[Int(label)] = file }
  is_accepted
}

fn Model.finish(
  self,
  edit file: File,
  by: Sender,
  ago: Int,
  owner: Who,
  due_in: Int,
  ticks: Ticks,
) -> Bool {
  (today, place, met) = (@today(), file.next_place(), by.seen.ticked(ticks))
  if not met.all(at => file.is_pending_as_seen(by.seen, at)) { return false }
  step = copy file.step else return false
  if not file.has_step_as_seen(by.seen) { return false }
  if ago < 0 or (ago > 0 and today - ago < file.since()) { return false }
  if due_in < 0 or not @works_here(owner) { return false }
  file.record(by.who, Todo { serial: place, owner, due: today + due_in })
  file.worked.push(today - ago)
  for at in met { file.settle(at, :met(march(today - ago))) }

  file.finished.push(Finished { step, place, met })
  true
}

fn Model.take_back(self, edit file: File, by: Sender) -> Bool {
  if file != by.seen { return false }
  mistake = file.finished.pop() else return false
  if not by.is_lawyer() and mistake.place != file.next_place() - 1 { return false }
  var step = copy mistake.step
  if not @works_here(step.owner) { step.owner = by.who }
  file.record(by.who, step)
  _ = file.worked.pop()
  file.taken_back.push(mistake.place)
  for at in mistake.met { file.settle(at, :pending) }

  true
}

fn Model.replan(self, edit file: File, by: Sender, owner: Who, due: Int) -> Bool {
  step = copy file.step else return false
  if not file.has_step_as_seen(by.seen) { return false }
  if (owner, due) == (step.owner, step.due) { return true }
  if not @works_here(owner) or (due < @today() and due != step.due) { return false }
  postponements = step.postponements + Int(due > step.due)
  file.record(by.who, Todo { ..step, owner, due, postponements }, replaced: :step(step))
  true
}

fn Model.undo(self, edit file: File, by: Sender, has_reason: Bool) -> Bool {
  if file != by.seen or not @offers_undo(by.who, file) { return false }
  if file.would_ease() and not has_reason { return false }
  file.undone.push(file.next_place() - 1)
  match by.seen.replaced else panic("it's offered") {
    :step(was) => file.record(by.who, was)
    :deadline(at, was) => {
      file.record(by.who, copy file.step)
      file.deadlines[at] = Deadline { ..was, changes: by.seen.deadlines[at].changes + 1 }
    }
  }

  true
}

fn File.add_deadline(edit self, by: Sender, due: Int, warning: Int) -> Bool {
  if @step is none { return false }
  @record(by.who, copy @step)
  @deadlines.push(Deadline { due, warning })
  true
}

fn File.change_deadline(
  edit self,
  by: Sender,
  which: Int,
  due: Int,
  warning: Int,
  has_reason: Bool,
) -> Bool {
  at = by.seen.pick(which) else return false
  if not @is_pending_as_seen(by.seen, at) { return false }
  was = by.seen.deadlines[at]
  if due == was.due and warning == was.warning { return true }
  eases = due > was.due or warning < was.warning
  if eases and not (by.is_lawyer() and has_reason) { return false }
  @record(by.who, copy @step, replaced: :deadline(at, was))
  @deadlines[at] = Deadline { due, warning, changes: was.changes + 1 }
  true
}

fn File.strike_out(edit self, by: Sender, which: Int, has_reason: Bool) -> Bool {
  at = by.seen.pick(which) else return false
  if not (by.is_lawyer() and has_reason and @is_pending_as_seen(by.seen, at)) { return false }
  @record(by.who, copy @step)
  @settle(at, :struck_out)
  true
}

fn File.set_limit(edit self, by: Sender, limit: Int) -> Bool {
  if @limit != by.seen.limit { return false }
  if limit == @limit { return true }
  if not by.is_lawyer() { return false }
  @record(by.who, copy @step)
  @limit = limit
  true
}

fn File.backdate(edit self, by: Sender, earlier_by: Int) -> Bool {
  if @worked.size > 1 { return false }
  if earlier_by == 0 and @since() == by.seen.since() { return true }
  if earlier_by < 0 or @since() != by.seen.since() { return false }
  @record(by.who, copy @step)
  @worked = [@since() - earlier_by]
  true
}

fn File.close(edit self, by: Sender) -> Bool {
  if not by.is_lawyer() or not @has_step_as_seen(by.seen) { return false }
  if @deadlines.any(it => it.outcome is :pending) { return false }
  @record(by.who, none)
  @finished.clear()
  true
}

fn Model.reopen(self, edit file: File, by: Sender, owner: Who, due_in: Int) -> Bool {
  if not by.is_lawyer() or file != by.seen or due_in < 0 or not @works_here(owner) { return false }
  file.record(by.who, Todo { serial: file.next_place(), owner, due: @today() + due_in })
  true
}

fn Model.end_or_restore_access(edit self, by: Who, who: Who) -> Bool {
  if by is not :lena or who is :lena { return false }
  @has_left[Int(who)] = @works_here(who)
  for edit file in @files {
    step = copy file.step else continue
    if step.owner == who {
      file.record(by, Todo { ..step, owner: by }, replaced: :step(step))
    }
  }

  true
}

// ## Playing both

// One matter at one time, as the model had it and as the server showed it.
data Screen { file: File, shown: MatterFile }

// The model and the real server. `screens` has every revision of each matter, oldest first.
data SideBySide {
  model: Model,
  clients: List<TestClient>,
  person_ids: List<Text>,
  matter_ids: List<Text> = [],
  screens: List<List<Screen>> = [[], [], []],
}

fn SideBySide.lena(self) -> TestClient { @clients[Int(Who.lena)] }

// A 500 would mean that a rule had to stop what the mutation should have refused.
fn SideBySide.is_accepted<T: Owned>(self, by: Who, call: ExportCall<T>) -> Bool {
  status = @clients[Int(by)].post_call(call).status()
  expect status < 500
  status == 200
}

fn SideBySide.plan(self, owner: Who, due_in: Int) -> Plan {
  plan("Call", @person_ids[Int(owner)], march(@model.today() + due_in))
}

fn SideBySide.post(self, by: Who, screen: Screen, request: Request) -> Bool {
  Screen { file, shown } = screen
  listed = shown.deadlines.sorted_by(it => it.number)
  (id, step) = (shown.id, shown.next?.step)
  match request {
    :add_deadline(due_in, warning) => @is_accepted(
      by,
      Server.deadlines.add(id, terms("Hearing", @model.today() + due_in, warning: warning)),
    )
    :change_deadline(which, due_in, warning, has_reason) => {
      at = file.pick(which) else return false
      change =
        Edit.of(listed[at].terms, terms("Hearing", @model.today() + due_in, warning: warning))
      @is_accepted(by, Server.deadlines.change(id, Seen.of(listed[at]), change, reason(has_reason)))
    }
    :strike_out(which, has_reason) => {
      at = file.pick(which) else return false
      @is_accepted(by, Server.deadlines.strike_out(id, Seen.of(listed[at]), reason(has_reason)))
    }
    :finish(ago, owner, due_in, ticks) => {
      meets = file.ticked(ticks).map(at => copy listed[at])
      report = Report { done_on: march(@model.today() - ago), next: @plan(owner, due_in), meets }
      step is some(seen) and @is_accepted(by, Server.steps.finish(id, Seen.of(seen), report))
    }
    :take_back => @is_accepted(by, Server.steps.take_back(id, shown.revision))
    :undo(has_reason) =>
      @is_accepted(by, Server.undo.latest(id, shown.revision, reason(has_reason)))
    :replan(owner, due_in) => {
      seen = step else return false
      @is_accepted(
        by,
        Server.steps.replan(id, Seen.of(seen), Edit.of(seen.plan, @plan(owner, due_in))),
      )
    }
    :set_limit(limit) => {
      change = Edit.of(shown.details, details(shown.details.label, limit: limit))
      @is_accepted(by, Server.matters.edit_details(id, change))
    }
    :backdate(earlier_by) => {
      day = shown.silent_since.plus_days(-earlier_by) else panic("that's not a date")
      @is_accepted(by, Server.matters.backdate(id, Edit.of(shown.silent_since, day)))
    }
    :close_or_reopen(owner, due_in) => {
      if step is some(seen) {
        return @is_accepted(by, Server.closing.close(id, Seen.of(seen), ""))
      }

      reopening = Reopening { next: @plan(owner, due_in) }
      @is_accepted(by, Server.closing.reopen(id, Seen.of(shown.revision), reopening))
    }
  }
}

fn reason(is_given: Bool) -> Text {
  if is_given { "Adjourned" } else { "" }
}

// Makes the move in both, and expects the server to refuse just what the model does.
fn SideBySide.play(edit self, move: Move) {
  match move {
    :let_time_pass(hours) => @let_time_pass(hours)
    :set_zone(by, zone) => @set_zone(by, zone)
    :end_or_restore_access(by, who) => @end_or_restore_access(by, who)
    :restart => {
      kill()
      start([])
    }
    :send(by, label, request) => @send(by, label, request, 0)
    :send_late(by, label, request, behind) => @send(by, label, request, behind)
    :finish_and_regret(label, owner, ticks, meanwhile) =>
      @finish_and_regret(label, owner, ticks, meanwhile)
    :stall(by, label, request, detour) => @stall(by, label, request, detour)
    :slip_and_undo(label, slip, by, has_reason, owner_leaves) =>
      @slip_and_undo(label, slip, by, has_reason, owner_leaves)
  }

  @compare()
}

fn SideBySide.let_time_pass(edit self, hours: Hours) {
  move_clock(1h * hours)
  @model.hour += hours
  for who in Who.all { @sign_in(who) }  // A session lasts 30 days.
}

fn SideBySide.set_zone(edit self, by: Who, zone: Zone) {
  change = Edit.of(Text(@model.zone.id), Text(zone.id))
  expect @is_accepted(by, Server.office.set_time_zone(change)) == (by is :lena)
  if by is :lena { @model.zone = zone }
}

fn SideBySide.end_or_restore_access(edit self, by: Who, who: Who) {
  id = @person_ids[Int(who)]
  call = if @model.works_here(who) {
    Server.people.disable(id)
  } else {
    listed = @lena().send(Server.people.list()).accounts.first_where(it => it.id == id)
    Server.people.enable(id, Seen.of(listed?.revision else panic("everyone is listed")))
  }

  expect @is_accepted(by, call) == @model.end_or_restore_access(by, who)
  @sign_in(who)
}

// Someone who has left keeps their old session, and goes on trying with that.
fn SideBySide.sign_in(edit self, who: Who) {
  if @model.works_here(who) { @clients[Int(who)] = signed_in(who.name) }
}

fn SideBySide.send(edit self, by: Who, label: Label, request: Request, behind: Int) {
  screens = @screens[Int(label)]
  screen = copy screens[max(0, screens.size - 1 - behind)]
  expect @post(by, screen, request)
    == @model.apply(Sender { who: by, seen: screen.file }, label, request)
}

// ## Moves that are made of others

fn SideBySide.finish_and_regret(
  edit self,
  label: Label,
  owner: Who,
  ticks: Ticks,
  meanwhile: [Meanwhile],
) {
  was_owner = @model.files[Int(label)].step?.owner else :lena
  @play(:send(:lena, label, :finish(0, owner, 1, ticks)))
  for happening in meanwhile {
    if happening.move(label, was_owner, owner) is some(move) { @play(move) }
  }

  @play(:send(owner, label, :take_back))
  @send(:lena, label, :take_back, 0)
}

// `owner` had the step that was finished, and `heir` has the next.
fn Meanwhile.move(self, label: Label, owner: Who, heir: Who) -> Move? {
  match self {
    :nothing => none
    :owner_leaves => :end_or_restore_access(:lena, owner)
    :heir_leaves => :end_or_restore_access(:lena, heir)
    :zone_changes(zone) => :set_zone(:lena, zone)
    :postponed => :send(heir, label, :replan(heir, 9))
    :edited(limit) => :send(:lena, label, :set_limit(limit))
    :finished_too => :send(heir, label, :finish(0, :lena, 2, :all_pending))
    :deadline_added => :send(heir, label, :add_deadline(5, 2))
    :deadline_struck(which) => :send(:lena, label, :strike_out(which, true))
  }
}

fn SideBySide.stall(edit self, by: Who, label: Label, request: Request, detour: Detour) {
  shown = @screens[Int(label)].size
  @play(match detour {
    :slip(slip) => :slip_and_undo(label, slip, :lena, true, false)
    :finish(owner, ticks) => :finish_and_regret(label, owner, ticks, [:nothing, :nothing])
  })

  @send(by, label, request, @screens[Int(label)].size - shown)
}

fn SideBySide.slip_and_undo(
  edit self,
  label: Label,
  slip: Slip,
  by: Who,
  has_reason: Bool,
  owner_leaves: Bool,
) {
  was_owner = @model.files[Int(label)].step?.owner else :lena
  @play(:send(:lena, label, match slip {
    :step(owner, due_in) => :replan(owner, due_in)
    :deadline(which, due_in, warning) => :change_deadline(which, due_in, warning, true)
  }))

  if owner_leaves { @play(:end_or_restore_access(:lena, was_owner)) }
  @send(by, label, :undo(has_reason), 0)
}

// ## Comparing them

data Row { label: Text, owner: Text, due: Int, postponements: Int, since: Int, limit: Int }

fn rows(steps: [NextStep]) -> List<Row> {
  steps.map(it => Row {
    label: it.label,
    owner: it.owner,
    due: time.days_between(march(0), it.step.plan.due),
    postponements: it.step.postponements,
    since: time.days_between(march(0), it.silence.since),
    limit: it.silence.limit,
  })
}

// They're in the order of their labels.
fn Model.rows(self) -> List<Row> {
  Label.all.filter_map(label => {
    file = @files[Int(label)]
    Todo { owner, due, postponements, .. } = try file.step
    Row {
      label: label.text,
      owner: owner.title,
      due,
      postponements,
      since: file.since(),
      limit: file.limit,
    }
  })
}

data Dated { label: Text, number: Int, due: Int, warning: Int, step_due: Int }

fn dated(listings: [Listing]) -> List<Dated> {
  listings.map(it => Dated {
    label: it.label,
    number: it.deadline.number,
    due: time.days_between(march(0), it.deadline.terms.due),
    warning: it.deadline.terms.warning,
    step_due: time.days_between(march(0), it.next.due),
  })
}

fn Model.pending(self) -> List<Dated> {
  var found = List<Dated>()
  for label in Label.all {
    file = @files[Int(label)]
    for number in file.ticked(:all_pending) {
      Deadline { due, warning, .. } = file.deadlines[number]
      step_due = file.step?.due else panic("a closed matter has no pending deadline")
      found.push(Dated { label: label.text, number, due, warning, step_due })
    }
  }

  found.sorted_by(it => it.due)
}

fn SideBySide.compare(edit self) {
  (today, open) = (@model.today(), @model.rows())
  by_date = open.sorted_by(it => it.due)
  day = @lena().send(Server.agenda.today())
  expect day.open_count == open.size
  expect rows(day.due) == by_date.filter(it => it.due <= today)
  expect rows(day.coming_up) == by_date.filter(it => today < it.due <= today + 7)
  expect rows(day.too_quiet)
    == open
      .filter(it => max(today, it.due) - it.since > it.limit)
      .sorted_by(it => it.limit - max(0, today - it.since))
  expect rows(@lena().send(Server.matters.list_open())).sorted_by(it => it.label[..]) == open

  pending = @model.pending()
  expect dated(@lena().send(Server.docket.all())) == pending
  expect dated(day.deadlines)
    == pending.filter(it => it.due < today or it.due - today <= it.warning or it.due < it.step_due)

  done = @lena().send(Server.history.done_today())
  for label in Label.all {
    (file, id) = (@model.files[Int(label)], @matter_ids[Int(label)])
    expect done.count(it => it.matter_id == id) == file.worked[1..].count(it => it == today)
    shown = @lena().send(Server.matters.one(id))
    expect (shown.undo is :undo(_)) == @model.offers_undo(:lena, file)
    if @screens[Int(label)].last()?.file == file { continue }
    lines = @lena().send(Server.history.of_matter(id)).lines
    expect lines.reversed().map(it => copy it.author) == file.authors.map(it => Text(it.title))
    expect lines.reversed().filter(it => it.is_taken_back).map(it => it.revision - 1)
      == file.taken_back.sorted()
    expect lines.reversed().filter(it => it.is_undone).map(it => it.revision - 1) == file.undone
    expect shown.deadlines.sorted_by(it => it.number).map(it => it.outcome)
      == file.deadlines.map(it => it.outcome)
    @screens[Int(label)].push(Screen { file, shown })
  }
}

fn SideBySide.open(edit self, label: Label, owner: Who, limit: Int, since: Int, due_in: Int) {
  @matter_ids.push(@lena().send(Server.matters.open(Opening {
    details: details(label.text, limit: limit),
    last_worked_on: march(since),
    next: @plan(owner, due_in),
  })))

  step = Todo { serial: 0, owner, due: @model.today() + due_in }
  @model.files.push(File { limit, worked: [since], step, authors: [:lena] })
}

fn play_weeks(moves: [Move]) {
  in_firm(firm => {
    (bo, bo_id) = invited("Bo")
    var both = SideBySide {
      model: Model { files: [] },
      clients: [firm.lena, firm.ann, bo],
      person_ids: [firm.lena_id, firm.ann_id, bo_id],
    }

    both.open(:abara, :ann, 5, 1, 0)
    both.open(:brandt, :bo, 3, -2, 1)
    both.open(:castellano, :bo, 9, 0, 8)
    both.compare()
    for due_in in [6, 3] { both.play(:send(:ann, :brandt, :add_deadline(due_in, 2))) }

    for move in moves { both.play(move) }
  })
}

test "the day's lists agree with a plain model, whatever is done" (moves: [Move; 40])
    with scenarios {
  set_time_limit(5m)
  play_weeks(moves)
}

test "each kind of request agrees with the model when it stalls over each kind of detour"
    with scenarios {
  set_time_limit(2m)
  request = each(
    Request.finish(0, :ann, 2, :nothing),
    Request.replan(:ann, 5),
    Request.close_or_reopen(:ann, 5),
  )
  detour = each(
    Detour.slip(:step(:ann, 5)),
    Detour.slip(:step(:bo, 0)),
    Detour.slip(:deadline(0, 9, 1)),
    Detour.finish(:ann, :nothing),
  )
  play_weeks([:stall(:lena, :abara, request, detour), :stall(:lena, :brandt, request, detour)])
}
