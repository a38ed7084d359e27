// Going straight to a matter by typing part of its label, as when its client is on the phone.
import router
import text_search
import unicode
import widgets/combobox { Combobox }
import widgets/dialog
import ../../share/look_alikes
import ../../src/matters
import ./label_search { Spellings }

const most_shown = 10

data Found { id: Text, label: Text, spellings: Spellings, is_closed: Bool }

fn Found.new(id: Str, label: Str, is_closed: Bool = false) -> Found {
  Found { id, label, spellings: Spellings(label), is_closed }
}

// It's lazy to keep Unicode's tables out of the first download.
pub lazy view Finder(on.close) {
  var typed = ""
  live open = Server.matters.list_open()
  live closed = Server.matters.list_closed()
  live everything = (@open else []).map(it => Found(it.matter_id, it.label))
    + (@closed else []).map(it => Found(it.id, it.label, is_closed: true))

  <dialog.Dialog class="palette" aria-label="Find a matter" on.close={on.close()}>
    <Combobox
      aria-label="File label"
      placeholder="Type part of a file label"
      mode={:always_open}
      text={@typed}
      options={best_matches(@everything, @typed)}
      no_options={
        if @open is none or @closed is none {
          "Looking…"
        } else {
          "No matter has that in its label."
        }
      }
      on.input={@typed = value}
      on.pick={
        router.push("/matters/{value.id}")
        on.close()
      }
    >
      view row(found) {
        if found.is_closed { "{found.label} (closed)" } else { {found.label} }
      }
    </Combobox>
  </dialog.Dialog>
}

// The label that was typed comes first, so that it can't be crowded out by those that contain it.
// Nor do those that only have look-alikes of what was typed crowd out any that have the real thing.
fn best_matches(everything: [Found], typed: Str) -> List<Found> {
  (wanted, spellings) = (single_spaced(typed), Spellings(typed))
  var matches = everything.filter_map(found => {
    is_plain = text_search.contains(single_spaced(found.label), wanted)
    if not is_plain and not found.spellings.contains(spellings) { return none }
    Match { distance: distance(found, wanted, spellings), is_plain, found }
  })

  matches.sort_by(it => (it.distance, not it.is_plain, it.found.is_closed, it.found.label[..]))
  matches.truncate(min(matches.size, most_shown))
  matches.sort_by(it => (it.distance, it.found.is_closed, it.found.label[..]))
  matches.map(it => copy it.found)
}

data Match { found: Found, distance: Int, is_plain: Bool }

fn distance(found: Found, wanted: Str, spellings: Spellings) -> Int {
  if not found.spellings.matches(spellings) { return 3 }
  if single_spaced(found.label) == wanted { return 0 }
  if look_alikes.are_same(found.label, wanted) { 1 } else { 2 }
}

fn single_spaced(text: Str) -> Text { unicode.words(text).join(" ") }
