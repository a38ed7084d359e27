// The dialog in which someone acts on a step. The screen draws it, and not the step's row, so that
// it stays open with what was typed if the other person's change takes that row away. If the shell
// drew it, the page wouldn't keep that typing through Back and Forward.
import form_state
import widgets/dialog
import ../../src/next_step { NextStep }
import ../../src/office { Office }
import ../../src/steps
import ./closing_forms { CloseForm }
import ./finish_form { FinishForm }
import ./replan_form { ReplanForm }

pub table Purpose | title: Str {
  finish          | "Finish this step"
  replan          | "Postpone or reassign"
  close           | "Close this matter"
}

pub data Intent { purpose: Purpose, next: NextStep }

// It stays with the step that it was opened for. If it followed the matter, a second press could
// finish a step that someone else had only just planned.
pub view StepDialog(intent: Intent, office: Office, on.close) {
  live latest = Server.steps.latest(intent.next.matter_id, intent.next.step.number)
  live next = if @latest is some(:current(current)) { current } else { intent.next }
  live too_late: Text? = if @latest is some(:gone(why)) { why } else { none }
  var purpose = intent.purpose

  // Entering the note, and not making it a default, has the page keep it as it does any typing.
  action close_instead(note: Text) {
    skip if running

    @purpose = :close
    await form_state.enter("closing", "note", note)
  }

  <dialog.AlertDialog class="step-dialog" aria-label={@purpose.title} on.close={on.close()}>
    <hgroup>
      if @purpose is :close {
        <p class="eyebrow">{@purpose.title}</p>
        <h2>{@next.label}</h2>
      } else {
        <p class="eyebrow">"{@purpose.title} · {@next.label}"</p>
        <h2>{@next.step.plan.task}</h2>
      }
    </hgroup>
    match @purpose {
      :finish => <FinishForm
        next={@next}
        office={office}
        too_late={@too_late}
        on.close={on.close()}
        on.close_instead={close_instead(value)}
      />
      :replan => <ReplanForm
        key={@next.matter_id}
        next={@next}
        office={office}
        too_late={@too_late}
        on.close={on.close()}
      />
      :close => <CloseForm next={@next} too_late={@too_late} on.close={on.close()}/>
    }
  </dialog.AlertDialog>
}

// The end of each of those forms. `too_late` says what became of the step, if it has gone.
pub view Buttons(label: Str, too_late: Text?, on.close) {
  if too_late is some(why) {
    <p class="alert danger too-late" role="alert">"{why} This form can no longer be sent."</p>
  }
  <footer>
    <button type="button" on.click={on.close()}>"Cancel"</button>
    <button class="primary" disabled={too_late is not none}>{label}</button>
  </footer>
}
