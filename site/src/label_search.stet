// Searching labels, in Find and on the Matters screen.
//
// A label matches *plainly* if it has what was typed, apart from capitals and accents. Otherwise it
// may match *by a look-alike*, which is any other spelling that the server counts as the same.
import text_search
import unicode
import extra/data_table { Query }
import ../../share/look_alikes

// A label or something typed, as its keys without their accents. They're slow to work out, so each
// label's are kept from one keystroke to the next.
type Spellings { keys: List<Text> }

fn Spellings.new(text: Str) -> Spellings {
  Spellings { keys: look_alikes.keys_of(text).map(key => text_search.fold(unicode.nfc(key))) }
}

fn Spellings.has_part(self, part: Spellings) -> Bool {
  @keys.any(whole => part.keys.any(it => whole.contains(it)))
}

fn Spellings.has_whole(self, other: Spellings) -> Bool { @keys.any(it => other.keys.has(it)) }

// ## Find

const most_offered = 10

pub type Choice {
  pub readonly id: Text,
  pub readonly label: Text,
  pub readonly is_closed: Bool,
  spellings: Spellings,
}

pub fn Choice.new(id: Str, label: Str, is_closed: Bool = false) -> Choice {
  Choice { id, label, is_closed, spellings: Spellings(label) }
}

// How closely a label fits what was typed. The closest is first.
type Fit =
  | as_typed
  | same_label  // The server would refuse what was typed as taken.
  | other_accents
  | part

data Match { choice: read Choice, fit: Fit, is_plain: Bool }

// A closer fit gets its places first, so that the label that was typed can't be crowded out by
// those that contain it.
pub fn best_matches(choices: [Choice], typed: Str) -> List<Choice> {
  matches = all_matches(choices, typed).sorted_by(it => (it.choice.is_closed, it.choice.label[..]))
  var best = List<Choice>()
  for fit in Fit.all {
    best.append(fill(most_offered - best.size, matches.filter(it => it.fit == fit)))
  }

  best
}

fn all_matches(choices: [Choice], typed: Str) -> List<Match> {
  (wanted, spellings) = (single_spaced(typed), Spellings(typed))
  choices.filter_map(choice => {
    is_plain = text_search.contains(single_spaced(choice.label), wanted)
    if not is_plain and not choice.spellings.has_part(spellings) { return none }
    fit = if choice.spellings.has_whole(spellings) {
      whole_fit(choice.label, wanted)
    } else {
      :part
    }

    Match { choice, fit, is_plain }
  })
}

fn whole_fit(label: Str, wanted: Str) -> Fit {
  if single_spaced(label) == wanted { return :as_typed }
  if look_alikes.are_same(label, wanted) { :same_label } else { :other_accents }
}

fn single_spaced(text: Str) -> Text { unicode.words(text).join(" ") }

// Keeps their order. Those that match by a look-alike only get the places that the others leave.
fn fill(places: Int, matches: [Match]) -> List<Choice> {
  var filled = List<Choice>(), spare = places - matches.count(it => it.is_plain)
  for it in matches {
    if filled.size == places { break }
    if it.is_plain or spare > 0 { filled.push(it.choice) }
    if not it.is_plain { spare -= 1 }
  }

  filled
}

// ## The Matters screen

// A table's rows, and its search. The table itself only matches plainly. So `row_of` is also given
// the words of the search that the matter's label has by a look-alike, to put in a field that the
// table searches and doesn't draw.
pub helper searched<M: Owned + Copy, Row: Owned + Copy>(
  matters: List<M>,
  label_of: fn(M) -> Text,
  row_of: fn(M, Str) -> Row,
) {
  pub var query = Query {}
  live labels = matters.map(it => plain_and_spellings(label_of(it)))
  live wanted = @query.search_words().map(it => (copy it, Spellings(it)))

  // Most keystrokes leave this as it was, which saves making the rows and reading them all again.
  live alike = @labels.map(((plain, spellings)) => alike_words(plain, spellings, @wanted))
  pub live rows: List<Row> = List.filled_by(matters.size, i => row_of(matters[i], @alike[i]))

  pub fn show(next: Query) { @query = next }
}

fn plain_and_spellings(label: Str) -> (Text, Spellings) {
  (text_search.fold(label), Spellings(label))
}

fn alike_words(plain: Str, label: Spellings, wanted: [(Text, Spellings)]) -> Text {
  words = wanted.filter(((word, part)) => not plain.contains(word) and label.has_part(part))
  words.map(it => copy it.0).join(" ")
}
