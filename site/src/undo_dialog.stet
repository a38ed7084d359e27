// Asks before a matter's latest change is undone, and says what will come back.
import time { Date }
import ../../src/undo { Undo }
import ./form_dialog { Buttons, FormDialog }
import ./words

// The matter may change while the question is open, and the answer is about what it said.
pub data Undoing { revision: Int, undo: Undo }

pub view UndoDialog(
  matter_id: Text,
  undoing: Undoing,
  names: Map<Text, Text>,
  today: Date,
  on.close,
) {
  <FormDialog name="Undo this change" heading="Undo this change?" on.close={on.close()}>
    <form
      key={(matter_id, undoing.revision)}
      on.submit={
        await Server.undo.latest(matter_id, undoing.revision, form)
        on.close()
      }
    >
      <p class="muted">{coming_back(undoing.undo, names, today)}</p>
      if undoing.undo is :deadline(_, _, needs_reason) and needs_reason {
        <label>"Reason" <textarea name="reason" required autofocus></textarea></label>
        <p class="hint">"A reason is needed, since this moves it later or shortens its warning."</p>
      }
      <Buttons label="Undo the change" on.close={on.close()}/>
    </form>
  </FormDialog>
}

fn coming_back(undo: Undo, names: Map<Text, Text>, today: Date) -> Text {
  match undo {
    :step(step) => {
      plan = step.plan
      count = words.postponed(step.postponements).lower_ascii()
      "The step goes back to “{plan.task}”, for {words.owner(plan, names)} on {words.date(plan.due, today)}, {count}."
    }
    :deadline(_, terms, _) => "The deadline goes back to “{terms.words}”, due {words.date(terms.due, today)}, with a warning of {words.days(terms.warning)}."
  }
}
