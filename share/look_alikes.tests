// Each string's characters are drawn like its first. Greek comes before Cyrillic.
const drawn_alike: List<Text> = [
  "'\u{2018}\u{2019}\u{201b}\u{2bb}\u{2bc}\u{ff07}",
  "\"\u{201c}\u{201d}\u{201e}\u{201f}\u{ff02}",
  "-\u{2010}\u{2011}\u{2012}\u{2013}\u{2014}\u{2043}\u{2212}\u{2d7}\u{2796}",
  "A\u{391}\u{410}",
  "B\u{392}\u{412}",
  "C\u{3f9}\u{421}",
  "E\u{395}\u{415}",
  "F\u{3dc}",
  "G\u{50c}",
  "H\u{397}\u{41d}",
  "I\u{399}\u{406}\u{4c0}",
  "J\u{37f}\u{408}",
  "K\u{39a}\u{41a}",
  "M\u{39c}\u{3fa}\u{41c}",
  "N\u{39d}",
  "O\u{39f}\u{41e}",
  "P\u{3a1}\u{420}",
  "Q\u{51a}",
  "S\u{405}",
  "T\u{3a4}\u{422}",
  "V\u{474}",
  "W\u{51c}",
  "X\u{3a7}\u{425}",
  "Y\u{3a5}\u{423}\u{4ae}",
  "Z\u{396}",
  "a\u{3b1}\u{430}",
  "c\u{3f2}\u{441}",
  "d\u{501}",
  "e\u{435}",
  "h\u{4bb}",
  "i\u{3b9}\u{456}",
  "j\u{3f3}\u{458}",
  "k\u{3ba}\u{43a}",
  "l\u{4cf}",
  "o\u{3bf}\u{43e}",
  "p\u{3c1}\u{440}",
  "q\u{51b}",
  "s\u{455}",
  "u\u{3c5}",
  "v\u{3bd}\u{475}",
  "w\u{51d}",
  "x\u{3c7}\u{445}",
  "y\u{3b3}\u{443}",
  "Ë\u{401}",
  "ë\u{451}",
  "ï\u{3ca}\u{457}",
  "ó\u{3cc}",
  "ú\u{3cd}",
]

fn letters_of(text: Str) -> List<Text> {
  var letters = List<Text>()
  for char in text.chars { letters.push("{char}") }

  letters
}

test "every character that's drawn like another counts as that one" {
  for group in drawn_alike.map(it => letters_of(it)) {
    for letter in group { expect are_same("No. {letter}1", "No. {group[0]}1") }
  }

  dashes = unicode.property_ranges("Dash") else panic("that's a property")
  for range in dashes.chunks(2) {
    for code in range[0]..=range[1] { expect are_same("1{Char(code)}2", "1-2") }
  }
}

test "two spellings that are drawn alike are the same, whatever they mix" (picks: List<[u8; 3]>) {
  var first = "", second = ""
  for [which, one, other] in picks {
    group = letters_of(drawn_alike[Int(which) % drawn_alike.size])
    first.add(group[Int(one) % group.size])
    second.add(group[Int(other) % group.size])
  }

  expect are_same(first, second)
}

test "capitals still make no difference in Greek or Cyrillic" {
  for code in 0x370..0x530 {
    word = "x{Char(code)}x"
    expect are_same(word, unicode.upper(word)) and are_same(word, unicode.lower(word))
  }
}

test "the letters of one alphabet, digits, accents and other marks still tell labels apart" {
  for alphabet in [
    "abcdefghijklmnopqrstuvwxyzéèëó0123456789 -'\"_.,/",
    "абвгдеёжзийклмнопрстуфхцчшщъыьэюя",
    "ΑΒΓΔΕΖΗΘΙΚΛΜΝΞΟΠΡΣΤΥΦΧΨΩΆΌ",
  ] {
    letters = letters_of(alphabet)
    for first in letters {
      for second in letters {
        expect are_same("1{first}2", "1{second}2") == (first == second)
      }
    }
  }
}
