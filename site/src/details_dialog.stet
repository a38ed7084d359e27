// Correcting a matter's label and description, and changing its limit.
import editing { Draft }
import ../../src/matters { MatterFile }
import ./attempts
import ./form_dialog { Buttons, FormDialog }
import ./layout { Field }

pub view DetailsDialog(file: MatterFile, may_change_limit: Bool, on.close) {
  live attempt = attempts.changing(file.details)
  var draft = Draft.of(file.details)

  <FormDialog name="Edit this matter" heading="Edit this matter" on.close={on.close()}>
    <form
      edits={edit @draft}
      key={file.id}
      on.submit={
        await Server.matters.edit_details(file.id, form, _attempt: @attempt.current)
        on.close()
      }
    >
      <Field label="File label" value={edit @draft.label} required autocomplete="off"/>
      <label>"About (optional)" <textarea value={edit @draft.about}></textarea></label>
      <Field
        label="Longest silence, in days"
        type="number"
        value={edit @draft.limit}
        required
        disabled={not may_change_limit}
      />
      if not may_change_limit {
        <p class="hint">"Only the lawyer can change the limit."</p>
      }
      <Buttons label="Save matter" on.close={on.close()}/>
    </form>
  </FormDialog>
}
