// Postponing, reassigning or rewording a step. seen.stet says why this form holds its step.
import calls
import editing { Draft }
import widgets/toasts
import ../../src/next_step { NextStep }
import ../../src/office { Office }
import ../../src/steps
import ./form_dialog { Buttons }
import ./plan_fields { PlanFields }
import ./seen
import ./words

pub view ReplanForm(next: NextStep, office: Office, too_late: Text?, on.close) {
  var held = next.step
  var draft = Draft.of(@held.plan)
  live is_edited = @draft.value() != @held.plan

  // Once they've begun, the form stays with the step as it was then. A draft that followed a change
  // just like theirs would count it as saved, and lose it if that change were undone.
  task follow_step {
    restart on next.step

    if not @is_edited { @held = next.step }
  }

  // After a press that fails, the next is for the step as it is now. If the server can't be asked,
  // that press is checked against the old one again.
  fn renew_step() {
    latest = await seen.ask_again(next) catch _ { return }
    if latest is some(current) { @held = current.step }
  }

  <form
    edits={edit @draft}
    key={next.matter_id}
    on.submit={
      is_change = copy @is_edited

      // allow(unchecked-edit): `held` is left behind by a change, so the server refuses the press.
      await Server.steps.replan(next.matter_id, calls.Seen.of(@held), form) catch refusal {
        await renew_step()
        fail refusal
      }

      if is_change { toasts.show("The step for {next.label} has been changed.") }
      on.close()
    }
  >
    <p class="muted">
      "This doesn't reset the silence, which still counts from {words.date(next.silence.since, office.today)}."
    </p>
    <PlanFields
      plan={edit @draft}
      office={office}
      since={next.silence.since}
      limit={next.silence.limit}
      deadlines={next.deadlines}
    />
    <Buttons label="Save step" too_late={too_late} on.close={on.close()}/>
  </form>
}
