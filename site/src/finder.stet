// Going straight to a matter by typing part of its label, as when its client is on the phone.
import router
import text_search
import unicode
import widgets/combobox { Combobox }
import widgets/dialog
import ../../src/matters

const most_shown = 10

data Found { id: Text, label: Text, is_closed: Bool = false }

pub view Finder(on.close) {
  var typed = ""
  live open = Server.matters.list_open()
  live closed = Server.matters.list_closed()
  live everything = (@open else []).map(it => Found { id: it.matter_id, label: it.label })
    + (@closed else []).map(it => Found { id: it.id, label: it.label, is_closed: true })

  <dialog.Dialog class="palette" aria-label="Find a matter" on.close={on.close()}>
    <Combobox
      aria-label="File label"
      placeholder="Type part of a file label"
      mode={:always_open}
      text={@typed}
      options={best_matches(@everything, @typed)}
      no_options={
        if @open is none or @closed is none {
          "Looking…"
        } else {
          "No matter has that in its label."
        }
      }
      on.input={@typed = value}
      on.pick={
        router.push("/matters/{value.id}")
        on.close()
      }
    >
      view row(found) {
        if found.is_closed { "{found.label} (closed)" } else { {found.label} }
      }
    </Combobox>
  </dialog.Dialog>
}

// The label that was typed comes first, so that it can't be crowded out by those that contain it.
fn best_matches(everything: [Found], typed: Str) -> List<Found> {
  wanted = single_spaced(typed)
  var matches = everything.filter(it => text_search.contains(single_spaced(it.label), wanted))
  matches.sort_by(it => (distance(single_spaced(it.label), wanted), it.is_closed, it.label[..]))
  matches.truncate(min(matches.size, most_shown))
  matches
}

fn distance(label: Str, wanted: Str) -> Int {
  if label == wanted { return 0 }
  if text_search.fold(label) == text_search.fold(wanted) { 1 } else { 2 }
}

fn single_spaced(text: Str) -> Text { unicode.words(text).join(" ") }
