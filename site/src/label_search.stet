// Searching labels by any spelling that the server counts as the same.
import text_search
import unicode
import ../../share/look_alikes

// A label or something typed, as its keys without their accents.
pub type Spellings { folded: List<Text> }

pub fn Spellings.new(text: Str) -> Spellings {
  Spellings { folded: look_alikes.keys_of(text).map(key => text_search.fold(unicode.nfc(key))) }
}

pub fn Spellings.contains(self, part: Spellings) -> Bool {
  @folded.any(whole => part.folded.any(it => whole.contains(it)))
}

pub fn Spellings.matches(self, other: Spellings) -> Bool { @folded.any(it => other.folded.has(it)) }
