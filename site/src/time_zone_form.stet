import editing { Draft }
import locale
import widgets/toasts
import ../../src/office
import ./attempts

pub view TimeZoneForm(saved: Text, names: [Text]) {
  live attempt = attempts.changing(saved)
  var draft = Draft.of(saved)

  <form
    edits={edit @draft}
    key={1}
    on.submit={
      await Server.office.set_time_zone(form, _attempt: @attempt.current)
      toasts.show("The time zone has been saved.", kind: :success)
    }
  >
    <label>
      "Time zone"
      <select value={edit @draft}>
        for name in names { <option value={name}>{name}</option> }
      </select>
    </label>
    <p class="hint">"Each day begins at midnight here, wherever you sign in from."</p>
    <div class="row">
      <button>"Save time zone"</button>
      if locale.zone_name() is some(own) and own != @draft.text() and names.has(own) {
        <button type="button" class="link" on.click={@draft.set(own)}>"Use {own}"</button>
      }
    </div>
  </form>
}
