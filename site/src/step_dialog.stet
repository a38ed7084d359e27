// The dialog in which someone acts on a step. The shell draws it, and not the step's row, so that
// it stays open with what was typed if the other person's change takes that row away.
import router
import widgets/dialog
import ../../src/next_step { NextStep }
import ../../src/office { Office }
import ../../src/steps
import ./closing_forms { CloseForm }
import ./finish_form { FinishForm }
import ./replan_form { ReplanForm }

pub table Purpose | title: Str {
  finish          | "Finish this step"
  replan          | "Postpone or reassign"
  close           | "Close this matter"
}

var opened: (Purpose, NextStep)? = none

pub fn open(purpose: Purpose, next: NextStep) { @opened = (purpose, next) }

pub view StepDialogHost(office: Office) {
  task close_on_leaving {
    restart on router.url

    @opened = none
  }

  if @opened is some((purpose, next)) {
    <StepDialog
      key={(next.matter_id, next.step.number)}
      purpose={purpose}
      first_seen={next}
      office={office}
    />
  }
}

// It stays with the step that it was opened for. If it followed the matter, a second press could
// finish a step that someone else had only just planned.
view StepDialog(purpose: Purpose, first_seen: NextStep, office: Office) {
  live latest = Server.steps.latest(first_seen.matter_id, first_seen.step.number)
  live next = if @latest is some(:current(current)) { current } else { first_seen }
  live too_late: Text? = if @latest is some(:gone(why)) { why } else { none }

  fn close() { @opened = none }

  <dialog.AlertDialog class="step-dialog" aria-label={purpose.title} on.close={close()}>
    <hgroup>
      if purpose is :close {
        <p class="eyebrow">{purpose.title}</p>
        <h2>{@next.label}</h2>
      } else {
        <p class="eyebrow">"{purpose.title} · {@next.label}"</p>
        <h2>{@next.step.plan.task}</h2>
      }
    </hgroup>
    match purpose {
      :finish => <FinishForm next={@next} office={office} too_late={@too_late} on.close={close()}/>
      :replan => <ReplanForm next={@next} office={office} too_late={@too_late} on.close={close()}/>
      :close => <CloseForm next={@next} too_late={@too_late} on.close={close()}/>
    }
  </dialog.AlertDialog>
}

// The end of each of those forms. `too_late` says what became of the step, if it has gone.
pub view Buttons(label: Str, too_late: Text?, on.close) {
  if too_late is some(why) {
    <p class="alert danger too-late" role="alert">"{why} This form can no longer be sent."</p>
  }
  <footer>
    <button type="button" on.click={on.close()}>"Cancel"</button>
    <button class="primary" disabled={too_late is not none}>{label}</button>
  </footer>
}
