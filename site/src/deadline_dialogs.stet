// Adding a deadline, changing one and striking one out.
import calls
import editing { Draft }
import time { Date }
import ../../src/deadline { Deadline, Outcome, Terms }
import ../../src/deadlines
import ../../src/matters { MatterFile }
import ./attempts
import ./form_dialog { Buttons, FormDialog }
import ./layout { Field }
import ./words

pub view AddDialog(file: MatterFile, on.close) {
  var attempt = attempts.fresh()
  var draft = Draft<Terms>.blank()

  <FormDialog
    name="New deadline"
    heading="Add a deadline to {file.details.label}"
    on.close={on.close()}
  >
    <form
      edits={edit @draft}
      key={file.id}
      on.submit={
        await Server.deadlines.add(file.id, form, _attempt: @attempt)
        on.close()
      }
    >
      <TermsFields terms={edit @draft}/>
      <Buttons
        label="Add deadline"
        too_late={if file.next is none { "This matter has been closed." } else { none }}
        on.close={on.close()}
      />
    </form>
  </FormDialog>
}

pub view ChangeDialog(matter_id: Text, shown: Deadline, is_lawyer: Bool, on.close) {
  var draft = Draft.of(shown.terms)

  <FormDialog name="Change this deadline" heading="Change this deadline" on.close={on.close()}>
    <form
      edits={edit @draft}
      key={shown.number}
      on.submit={
        // allow(unchecked-edit): the draft already stops a press after someone else's change.
        await Server.deadlines.change(matter_id, calls.Seen.of(shown), form)
        on.close()
      }
    >
      <TermsFields terms={edit @draft}/>
      <label>"Reason" <textarea name="reason"></textarea></label>
      <p class="hint">
        if is_lawyer {
          "A reason is only needed to move it later or shorten its warning."
        } else {
          "A reason is optional. Only the lawyer can move it later or shorten its warning."
        }
      </p>
      <Buttons label="Save deadline" too_late={too_late(shown.outcome)} on.close={on.close()}/>
    </form>
  </FormDialog>
}

pub view StrikeDialog(matter_id: Text, shown: Deadline, today: Date, on.close) {
  live decision = calls.deciding_on(shown)

  <FormDialog
    name="Strike out this deadline"
    heading="Strike out “{shown.terms.words}”"
    on.close={on.close()}
  >
    <form
      key={shown.number}
      on.submit={
        await Server.deadlines.strike_out(matter_id, @decision.seen, form)
        on.close()
      }
    >
      <p class="muted">
        "It's due {words.date(shown.terms.due, today)}. It will come off Today and the list of deadlines, and can't be brought back."
      </p>
      <label>"Reason" <textarea name="reason" required autofocus></textarea></label>
      <Buttons label="Strike it out" too_late={too_late(shown.outcome)} on.close={on.close()}/>
    </form>
  </FormDialog>
}

view TermsFields(edit terms: Draft<Terms>) {
  <Field label="Deadline" value={edit @terms.words} required autofocus autocomplete="off"/>
  <div class="pair">
    <Field label="Date" type="date" value={edit @terms.due} required/>
    <Field label="Warning, in days" type="number" value={edit @terms.warning} required/>
  </div>
}

fn too_late(outcome: Outcome) -> Text? {
  match outcome {
    :pending => none
    :met(_) => "This deadline has been met."
    :struck_out => "This deadline has been struck out."
  }
}
