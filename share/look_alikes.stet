// Which file labels, and which people's names, look the same. NOTES.md has the rule in words.
//
// The saved types don't ask for any of this, so that rows from an earlier release still load.
import unicode
import ./visible

// Two texts are the same if they share a key. Nearly all have just one. But a Greek nu is an N as a
// capital and a v otherwise, and a single key would have to make N and V the same.
pub fn keys_of(text: Str) -> List<Text> {
  shown = unicode.nfd(visible.as_shown(text))
  as_drawn = replace_chars(shown, small_letter_drawn_as)
  if as_drawn == shown { [folded(shown)] } else { [folded(shown), folded(as_drawn)] }
}

pub fn are_same(first: Str, second: Str) -> Bool {
  keys = keys_of(first)
  keys_of(second).any(it => keys.has(it))
}

// Accents are split from their letters, so that they stay when a letter is replaced.
fn folded(shown: Str) -> Text {
  replace_chars(unicode.nfd(unicode.name_key(shown)), counts_as)
}

fn replace_chars(text: Str, replacement: fn(Char) -> Char) -> Text {
  var replaced = ""
  for char in text.chars { replaced.push_char(replacement(char)) }

  replaced
}

// This is given small letters, and lists those whose capital or whose own shape is a Latin one's.
// Greek ones are from 370 to 3ff, and Cyrillic ones from 400 on.
fn counts_as(char: Char) -> Char {
  match char {
    '\u{3b1}' | '\u{430}' => 'a'
    '\u{3b2}' | '\u{432}' => 'b'
    '\u{3f2}' | '\u{441}' => 'c'
    '\u{501}' => 'd'
    '\u{3b5}' | '\u{435}' => 'e'
    '\u{3dd}' => 'f'
    '\u{50d}' => 'g'
    '\u{3b7}' | '\u{43d}' | '\u{4bb}' => 'h'
    '\u{3b9}' | '\u{456}' | '\u{4cf}' => 'i'
    '\u{3f3}' | '\u{458}' => 'j'
    '\u{3ba}' | '\u{43a}' => 'k'
    '\u{3bc}' | '\u{3fb}' | '\u{43c}' => 'm'
    '\u{3bd}' => 'n'
    '\u{3bf}' | '\u{43e}' => 'o'
    '\u{3c1}' | '\u{440}' => 'p'
    '\u{51b}' => 'q'
    '\u{455}' => 's'
    '\u{3c4}' | '\u{442}' => 't'
    '\u{475}' => 'v'
    '\u{51d}' => 'w'
    '\u{3c7}' | '\u{445}' => 'x'
    '\u{3c5}' | '\u{443}' | '\u{4af}' => 'y'
    '\u{3b6}' => 'z'
    '\u{2bb}' | '\u{2bc}' | '\u{2018}' | '\u{2019}' | '\u{201b}' | '\u{ff07}' => '\''
    '\u{201c}'..='\u{201f}' | '\u{ff02}' => '"'
    '\u{2d7}' | '\u{2043}' | '\u{2053}' | '\u{207b}' | '\u{208b}' | '\u{2212}' | '\u{2796}' => '-'
    else => if unicode.category(char) is :dash_punctuation { '-' } else { char }
  }
}

// These are drawn like one Latin letter, and their capitals like another or like none.
table small_letter_drawn_as(char: Char) -> Char {
  '\u{3b3}' => 'y'  // gamma
  '\u{3bd}' => 'v'  // nu
  '\u{3c5}' => 'u'  // upsilon
  '\u{4cf}' => 'l'  // the Cyrillic palochka
  else      => char
}
