// Correcting the day that a matter was last worked on.
import editing { Draft }
import time { Date }
import ../../share/silence { days_silent }
import ../../src/matters { MatterFile }
import ./form_dialog { Buttons, FormDialog }
import ./layout { Field }
import ./words

pub view BackdateDialog(file: MatterFile, today: Date, on.close) {
  var draft = Draft.of(file.silent_since)

  <FormDialog
    name="Correct this day"
    heading="When was “{file.details.label}” last worked on?"
    on.close={on.close()}
  >
    <form
      edits={edit @draft}
      key={file.id}
      on.submit={
        await Server.matters.backdate(file.id, form)
        on.close()
      }
    >
      <p class="muted">
        "This day can only be moved earlier. Nobody can move it later again, so check it before you save."
      </p>
      <Field label="Last worked on" type="date" value={edit @draft} required autofocus/>
      <div role="status">
        if file.may_backdate and @draft.value() is some(day) and day < file.silent_since {
          so_far = days_silent(day, today)
          <p class="alert forecast">
            "That makes {words.days(so_far)} of silence so far. The limit is {file.details.limit}."
          </p>
        }
      </div>
      <Buttons
        label="Save day"
        too_late={if file.may_backdate { none } else { "A step has now been finished." }}
        on.close={on.close()}
      />
    </form>
  </FormDialog>
}
