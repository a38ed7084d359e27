// What a text shows on the screen. Pasted text often has odd spaces and invisible characters.
//
// The saved types don't ask for any of this, so that rows from an earlier release still load.
import unicode

// Invisible characters are left out, and one plain space is left between words.
pub fn as_shown(text: Str) -> Text {
  var kept = ""
  for char in text.chars {
    if char.is_space() or not is_invisible(char) { kept.push_char(char) }
  }

  unicode.words(kept).join(" ")
}

fn is_invisible(char: Char) -> Bool {
  unicode.is_default_ignorable(char) or unicode.category(char) is :control
}

pub fn is_blank(text: Str) -> Bool { as_shown(text).is_empty() }
