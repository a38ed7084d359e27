import editing { Draft }
import widgets/toasts
import ../../src/next_step { NextStep }
import ../../src/office { Office }
import ../../src/steps
import ./plan_fields { PlanFields }
import ./step_dialog { Buttons }
import ./words

pub view ReplanForm(next: NextStep, office: Office, too_late: Text?, on.close) {
  var draft = Draft.of(next.step.plan)

  <form
    edits={edit @draft}
    key={next.matter_id}
    on.submit={
      await Server.steps.replan(next.matter_id, next.step.number, form)
      toasts.show("The step for {next.label} has been changed.")
      on.close()
    }
  >
    <p class="muted">
      "This doesn't reset the silence, which still counts from {words.date(next.silence.since, office.today)}."
    </p>
    <PlanFields
      plan={edit @draft}
      office={office}
      since={next.silence.since}
      limit={next.silence.limit}
      deadlines={next.deadlines}
    />
    <Buttons label="Save step" too_late={too_late} on.close={on.close()}/>
  </form>
}
