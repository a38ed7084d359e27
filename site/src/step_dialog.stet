// The dialog in which someone acts on a step. The screen draws it, and not the step's row, so that
// it stays open with what was typed if the other person's change takes that row away. If the shell
// drew it, the page wouldn't keep that typing through Back and Forward.
import form_state
import ../../src/next_step { NextStep }
import ../../src/office { Office }
import ../../src/steps
import ./closing_forms { CloseForm }
import ./finish_form { FinishForm }
import ./form_dialog { FormDialog }
import ./replan_form { ReplanForm }

pub table Purpose | title: Str {
  finish          | "Finish this step"
  replan          | "Postpone or reassign"
  close           | "Close this matter"
}

pub data Intent { purpose: Purpose, next: NextStep }

// It stays with the step that it was opened for. If it followed the matter, a second press could
// finish a step that someone else had only just planned.
pub view StepDialog(intent: Intent, office: Office, on.close) {
  live latest = Server.steps.latest(intent.next.matter_id, intent.next.step.number)
  live next = if @latest is some(:current(current)) { current } else { intent.next }
  live too_late: Text? = if @latest is some(:gone(why)) { why } else { none }
  var purpose = intent.purpose

  // Entering the note, and not making it a default, has the page keep it as it does any typing.
  action close_instead(note: Text) {
    skip if running

    @purpose = :close
    await form_state.enter("closing", "note", note)
  }

  <FormDialog
    name={@purpose.title}
    eyebrow={if @purpose is :close { @purpose.title } else { "{@purpose.title} · {@next.label}" }}
    heading={if @purpose is :close { @next.label } else { @next.step.plan.task }}
    on.close={on.close()}
  >
    match @purpose {
      :finish => <FinishForm
        next={@next}
        office={office}
        too_late={@too_late}
        on.close={on.close()}
        on.close_instead={close_instead(value)}
      />
      :replan => <ReplanForm
        key={@next.matter_id}
        next={@next}
        office={office}
        too_late={@too_late}
        on.close={on.close()}
      />
      :close => <CloseForm next={@next} too_late={@too_late} on.close={on.close()}/>
    }
  </FormDialog>
}
