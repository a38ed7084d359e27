// Going straight to a matter by typing part of its label, as when its client is on the phone.
import router
import widgets/combobox { Combobox }
import widgets/dialog
import ../../src/matters
import ./label_search { Choice }

// It's lazy to keep Unicode's tables out of the first download.
pub lazy view Finder(on.close) {
  var typed = ""
  live open = Server.matters.list_open()
  live closed = Server.matters.list_closed()
  live choices = (@open else []).map(it => Choice(it.matter_id, it.label))
    + (@closed else []).map(it => Choice(it.id, it.label, is_closed: true))

  <dialog.Dialog class="palette" aria-label="Find a matter" on.close={on.close()}>
    <Combobox
      aria-label="File label"
      placeholder="Type part of a file label"
      mode={:always_open}
      text={@typed}
      options={label_search.best_matches(@choices, @typed)}
      no_options={
        if @open is none or @closed is none {
          "Looking…"
        } else {
          "No matter has that in its label."
        }
      }
      on.input={@typed = value}
      on.pick={
        router.push("/matters/{value.id}")
        on.close()
      }
    >
      view row(choice) {
        if choice.is_closed { "{choice.label} (closed)" } else { {choice.label} }
      }
    </Combobox>
  </dialog.Dialog>
}
