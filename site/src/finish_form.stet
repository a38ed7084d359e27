import calls
import editing { Draft }
import widgets/toasts
import ../../src/next_step { NextStep }
import ../../src/office { Office }
import ../../src/steps { Report }
import ./layout { Field }
import ./plan_fields { PlanFields }
import ./step_dialog { Buttons }

// `on.close_instead` is given the note that has been typed.
pub view FinishForm(
  next: NextStep,
  office: Office,
  too_late: Text?,
  on.close,
  on.close_instead: Text,
) {
  live decision = calls.deciding_on(next.step)
  var draft = Draft<Report>.blank().preset((edit new) => {
    new.done_on.set(office.today)
    new.next.owner_id.set(office.my_id)
  })

  <form
    edits={edit @draft}
    key={next.matter_id}
    on.submit={
      await Server.steps.finish(next.matter_id, @decision.seen, form)
      toasts.show("Done. {next.label} has its next step.", kind: :success)
      on.close()
    }
  >
    <div class="pair outcome">
      <label>
        "What happened (optional)" <textarea rows="1" value={edit @draft.note} autofocus></textarea>
      </label>
      <Field label="Done on" type="date" value={edit @draft.done_on} required/>
    </div>
    <hr/>
    <PlanFields
      plan={edit @draft.next}
      office={office}
      since={@draft.done_on.value()}
      limit={next.silence.limit}
    />
    <p class="last-step">
      "Nothing left to do? "
      if office.is_lawyer {
        <button type="button" class="link" on.click={on.close_instead(@draft.note.text())}>
          "Close the matter instead"
        </button>
      } else {
        "Give the lawyer “Review for closing”."
      }
    </p>
    <Buttons label="Finish and plan next" too_late={too_late} on.close={on.close()}/>
  </form>
}
