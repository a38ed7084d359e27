// The lawyer's forms for closing a matter and reopening it.
import calls
import editing { Draft }
import widgets/toasts
import ../../src/closing { Reopening }
import ../../src/matters { MatterFile }
import ../../src/next_step { NextStep }
import ../../src/office { Office }
import ./form_dialog { Buttons, FormDialog }
import ./plan_fields { PlanFields }
import ./words

pub view CloseForm(next: NextStep, too_late: Text?, on.close) {
  live decision = calls.deciding_on(next.step)

  <form
    id="closing"
    key={next.matter_id}
    on.submit={
      await Server.closing.close(next.matter_id, @decision.seen, form)
      toasts.show("{next.label} is closed.", kind: :success)
      on.close()
    }
  >
    <p class="muted">
      "“{next.step.plan.task}” will come off {next.owner}'s list, and no other step will follow. The history stays, and you can reopen the matter."
    </p>
    <label>"Closing note (optional)" <textarea name="note" autofocus></textarea></label>
    <Buttons label="Close the matter" too_late={too_late} on.close={on.close()}/>
  </form>
}

pub view ReopenDialog(file: MatterFile, office: Office, on.close) {
  live decision = calls.deciding_on(file.revision)
  var draft = Draft<Reopening>.blank().preset((edit new) => new.next.owner_id.set(office.my_id))

  <FormDialog name="Reopen this matter" heading="Reopen {file.details.label}" on.close={on.close()}>
    <form
      edits={edit @draft}
      key={file.id}
      on.submit={
        await Server.closing.reopen(file.id, @decision.seen, form)
        on.close()
      }
    >
      <p class="muted">
        "Its silence still counts from {words.date(file.silent_since, office.today)}, until a step is finished."
      </p>
      <PlanFields
        plan={edit @draft.next}
        office={office}
        since={file.silent_since}
        limit={file.details.limit}
      />
      <Buttons label="Reopen the matter" on.close={on.close()}/>
    </form>
  </FormDialog>
}
