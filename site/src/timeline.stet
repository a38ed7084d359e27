// A matter's history, newest first.
import icons { Icon }
import time { Date, days_between }
import widgets/dialog
import ../../src/deadline { Terms }
import ../../src/history { History, Line }
import ../../src/matter { Finish, Plan }
import ../../src/matters { MatterFile }
import ../../src/steps
import ./undo_dialog { UndoDialog, Undoing }
import ./words

pub view Timeline(file: MatterFile, history: History, today: Date) {
  var undoing: Undoing? = none

  <ol class="timeline">
    for line in history.lines {
      is_work = line.event is :finished(_) and not line.is_taken_back
      <li
        class.is-work={is_work}
        class.is-taken-back={line.is_taken_back}
        class.is-undone={line.is_undone}
      >
        <span class="mark">
          if is_work { <Icon name={icons.check}/> }
        </span>
        <div>
          <Happening line={line} names={history.names} today={today}/>
          if line.is_taken_back { <span class="badge">"Taken back"</span> }
          if line.is_undone { <span class="badge">"Undone"</span> }
          if file.may_take_back
              and file.next?.step is some(step)
              and step.number == line.revision
              and line.event is :finished(finish) {
            <TakeBackButton file={file} finish={finish} dropped={step.plan}/>
          }
          if line.revision == file.revision {
            match file.undo {
              :undo(undo) => <button
                class="link"
                on.click={@undoing = Undoing { revision: line.revision, undo }}
              >
                "Undo"
              </button>
              :barred(why) => <small>{why}</small>
              :nothing => {}
            }
          }
        </div>
        <small class="day">{words.date(line.day, today)}</small>
      </li>
    }
  </ol>
  if @undoing is some(undoing) {
    <UndoDialog
      matter_id={file.id}
      undoing={undoing}
      names={history.names}
      today={today}
      on.close={@undoing = none}
    />
  }
}

view TakeBackButton(file: MatterFile, finish: Finish, dropped: Plan) {
  <button
    class="link take-back"
    on.click={
      // The matter may change while the question is open, and the answer is about what it said.
      revision = copy file.revision
      if await dialog.confirm(
        "Was that step finished by mistake?",
        detail: taking_back(finish, dropped),
        accept: "Take it back",
      ) {
        await Server.steps.take_back(file.id, revision)
      }
    }
  >
    "Finished by mistake?"
  </button>
}

fn taking_back(finish: Finish, dropped: Plan) -> Text {
  var said = "“{finish.step.plan.task}” becomes the next step again, and the silence is counted as it was before. The current step, “{dropped.task}”, is dropped."
  if not finish.met.is_empty() {
    names = finish.met.map(it => "“{it.terms.words}”").join(" and ")
    said.add(" {names} will be pending again.")
  }

  said
}

view Happening(line: Line, names: Map<Text, Text>, today: Date) {
  match line.event {
    :opened(last_worked_on, first) => {
      <p class="headline">"{line.author} opened the matter"</p>
      if last_worked_on != line.day {
        <small>"It was last worked on {words.date(last_worked_on, today)}."</small>
      }
      <small>"First: {planned(first, names, today)}"</small>
    }
    :finished(finish) => {
      <p class="headline">"{line.author} finished “{finish.step.plan.task}”"</p>
      if not finish.note.is_blank() { <p class="written">{finish.note}</p> }
      <small>{when_done(finish, today)}</small>
      for met in finish.met {
        <small>
          "{words.met(finish.done_on, met.terms.due)}: “{met.terms.words}”, due {words.date(met.terms.due, today)}"
        </small>
      }
      <small>"Next: {planned(finish.next, names, today)}"</small>
    }
    :replanned(was, now) => {
      <p class="headline">"{line.author} {replanning_verb(was, now)} “{was.task}”"</p>
      <PlanChanges was={was} now={now} names={names} today={today}/>
    }
    :step_put_back(was, now) => {
      <p class="headline">"{line.author} undid the change to “{now.task}”"</p>
      <PlanChanges was={was} now={now} names={names} today={today}/>
    }
    :taken_back(step) => {
      <p class="headline">"{line.author} took back the finishing of “{step.plan.task}”"</p>
      <small>"Next: {planned(step.plan, names, today)}"</small>
    }
    :backdated(was, now) => {
      <p class="headline">"{line.author} corrected the day it was last worked on"</p>
      <small>"From {words.date(was, today)} to {words.date(now, today)}"</small>
    }
    :closed(dropped, note) => {
      <p class="headline">"{line.author} closed the matter"</p>
      if not note.is_blank() { <p class="written">{note}</p> }
      <small>"Its last planned step was “{dropped.task}”."</small>
    }
    :reopened(next) => {
      <p class="headline">"{line.author} reopened the matter"</p>
      <small>"Next: {planned(next, names, today)}"</small>
    }
    :edited(was, now) => {
      <p class="headline">"{line.author} edited the matter"</p>
      if now.label != was.label { <small>"Label: from “{was.label}” to “{now.label}”"</small> }
      if now.limit != was.limit {
        <small>"Limit: from {was.limit} to {words.days(now.limit)}"</small>
      }
      if now.about != was.about {
        <small>
          if was.about.is_blank() {
            "Added a description"
          } else {
            "The description was “{was.about}”"
          }
        </small>
      }
    }
    :deadline_added(terms) => {
      <p class="headline">"{line.author} added the deadline “{terms.words}”"</p>
      <small>
        "Due {words.date(terms.due, today)}, with a warning of {words.days(terms.warning)}."
      </small>
    }
    :deadline_changed(_, was, now, reason) => {
      <p class="headline">"{line.author} changed the deadline “{was.words}”"</p>
      <TermsChanges was={was} now={now} reason={reason} today={today}/>
    }
    :deadline_put_back(_, was, now, reason) => {
      <p class="headline">"{line.author} undid the change to the deadline “{now.words}”"</p>
      <TermsChanges was={was} now={now} reason={reason} today={today}/>
    }
    :struck_out(_, was, reason) => {
      <p class="headline">"{line.author} struck out the deadline “{was.words}”"</p>
      <small>"It was due {words.date(was.due, today)}."</small>
      <p class="written">"Reason: {reason}"</p>
    }
  }
}

view PlanChanges(was: Plan, now: Plan, names: Map<Text, Text>, today: Date) {
  if now.task != was.task { <small>"Now reads “{now.task}”"</small> }
  if now.owner_id != was.owner_id {
    <small>"From {words.owner(was, names)} to {words.owner(now, names)}"</small>
  }
  if now.due != was.due {
    <small>"From {words.date(was.due, today)} to {words.date(now.due, today)}"</small>
  }
}

view TermsChanges(was: Terms, now: Terms, reason: Str, today: Date) {
  if now.words != was.words { <small>"Now reads “{now.words}”"</small> }
  if now.due != was.due {
    <small>"From {words.date(was.due, today)} to {words.date(now.due, today)}"</small>
  }
  if now.warning != was.warning {
    <small>"Warning: from {was.warning} to {words.days(now.warning)}"</small>
  }
  if not reason.is_blank() { <p class="written">"Reason: {reason}"</p> }
}

fn replanning_verb(was: Plan, now: Plan) -> Str {
  if now.due > was.due { return "postponed" }
  if now.owner_id != was.owner_id { "reassigned" } else { "changed" }
}

fn planned(plan: Plan, names: Map<Text, Text>, today: Date) -> Text {
  "{plan.task} · {words.owner(plan, names)} · {words.date(plan.due, today)}"
}

fn when_done(finish: Finish, today: Date) -> Text {
  silent_for = days_between(finish.was_silent_since, finish.done_on)
  ending = if silent_for > 0 { ", after {words.days(silent_for)} of silence" } else { "" }
  "Done {words.date(finish.done_on, today)}{ending}."
}
