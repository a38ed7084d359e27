// The frame of a dialog that holds a form, and the buttons that end the form.
import widgets/dialog

// `name` is what a screen reader calls it. `eyebrow` is a small line above the heading.
pub view FormDialog(name: Str, heading: Str, eyebrow: Text? = none, on.close, children: view()) {
  <dialog.AlertDialog class="form-dialog" aria-label={name} on.close={on.close()}>
    if eyebrow is some(line) {
      <hgroup><p class="eyebrow">{line}</p><h2>{heading}</h2></hgroup>
    } else {
      <h2>{heading}</h2>
    }
    children()
  </dialog.AlertDialog>
}

// `too_late` says what became of whatever the form is about, if the form can no longer be sent.
pub view Buttons(label: Str, too_late: Text? = none, on.close) {
  if too_late is some(why) {
    <p class="alert danger too-late" role="alert">"{why} This form can no longer be sent."</p>
  }
  <footer>
    <button type="button" on.click={on.close()}>"Cancel"</button>
    <button class="primary" disabled={too_late is not none}>{label}</button>
  </footer>
}
