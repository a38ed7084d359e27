// Going straight to a matter by typing part of its label, as when its client is on the phone.
import router
import text_search
import widgets/combobox { Combobox }
import widgets/dialog
import ../../src/matters

const most_shown = 10

data Found { id: Text, label: Text, is_closed: Bool = false }

pub view Finder(on.close) {
  var typed = ""
  live open = Server.matters.list_open()
  live closed = Server.matters.list_closed()
  live everything = (@open else []).map(it => Found { id: it.matter_id, label: it.label })
    + (@closed else []).map(it => Found { id: it.id, label: it.label, is_closed: true })

  <dialog.Dialog class="palette" aria-label="Find a matter" on.close={on.close()}>
    <Combobox
      aria-label="File label"
      placeholder="Type part of a file label"
      mode={:always_open}
      text={@typed}
      options={best_matches(@everything, @typed)}
      no_options={
        if @open is none or @closed is none {
          "Looking…"
        } else {
          "No matter has that in its label."
        }
      }
      on.input={@typed = value}
      on.pick={
        router.push("/matters/{value.id}")
        on.close()
      }
    >
      view row(found) {
        if found.is_closed { "{found.label} (closed)" } else { {found.label} }
      }
    </Combobox>
  </dialog.Dialog>
}

fn best_matches(everything: [Found], typed: Str) -> List<Found> {
  var matches = everything.filter(it => text_search.contains(it.label, typed.trim()))
  matches.sort_by(it => (it.is_closed, it.label[..]))
  matches.truncate(min(matches.size, most_shown))
  matches
}
