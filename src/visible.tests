import calls { Edit, Seen }
import server/scenarios
import ./account
import ./closing { Reopening }
import ./fixtures { details, in_firm, march, plan }
import ./matters { Opening }
import ./people { invite_as }
import ./steps

with scenarios

// A tab, a space, and the no-break, thin and ideographic spaces.
const spaces: List<Text> = ["\t", " ", "\u{a0}", "\u{2009}", "\u{3000}"]

// Controls, a soft hyphen, zero-width characters, direction marks, a filler and a selector.
const unseen: List<Text> = [
  "\u{0}", "\u{7f}", "\u{ad}", "\u{200b}", "\u{200d}", "\u{200e}", "\u{202a}", "\u{2060}",
  "\u{3164}", "\u{fe0f}",
]

fn pick(choices: [Text], picks: [u8]) -> Text {
  picks.map(it => copy choices[Int(it) % choices.size]).join("")
}

test "no request saves a step, a label or a name that shows nothing" {
  blank = "{unseen[each(0..unseen.size)]} \u{a0}"
  in_firm(firm => {
    (id, closed_id) = (firm.open("Okafor"), firm.open("Brandt"))
    firm.close(closed_id)
    (step, next) = (firm.next(id).step, plan(blank, firm.ann_id, march(2)))
    opening = Opening { details: details("Abara"), last_worked_on: march(1), next }
    (lena, no_step) = (copy firm.lena, "Say what happens next.")
    expect lena.send(Server.matters.open(opening)) fails e and e.message == no_step
    expect firm.finish(id, blank) fails e and e.message == no_step
    expect lena.send(Server.steps.replan(id, Seen.of(step), Edit.of(step.plan, next))) fails e
      and e.message == no_step
    expect lena.send(Server.closing.reopen(closed_id, Seen.of(2), Reopening { next })) fails e
      and e.message == no_step

    relabeling = Edit.of(details("Okafor"), details(blank))
    expect firm.open(blank) fails e and e.message == "Enter a file label."
    expect lena.send(Server.matters.edit_details(id, relabeling)) fails e
      and e.message == "Enter a file label."

    name = account.UserName.of(blank) else return  // Its type refuses some of these already.
    expect lena.send(Server.account.rename(Edit.of("Lena", name))) fails e
      and e.message == "Enter a name."
    expect invite_as(lena, name, "bo@example.com") fails e and e.message == "Enter a name."
  })
}

test "a label is taken exactly when another shows the same words" (gap: [u8; 2], hidden: [u8; 3]) {
  (space, nothing) = (pick(spaces, gap), pick(unseen, hidden))
  in_firm(firm => {
    (_, id) = (firm.open("Okafor estate"), firm.open("Brandt"))
    for (label, is_taken) in [
      ("Okafor{space}estate", true),
      ("{nothing}{space}oka{nothing}for{space}{nothing} Estate{nothing}", true),
      ("Okafor{nothing}estate", false),
      ("Oka{space}for estate", false),
    ] {
      was = firm.ann.send(Server.matters.one(id)).details
      edit_status =
        firm.ann.post_call(Server.matters.edit_details(id, Edit.of(was, details(label)))).status()
      expect edit_status == if is_taken { 400 } else { 200 }
      expect firm.open(label) fails e and e.message.starts_with("Another matter")
    }
  })
}

// ## Characters that are drawn alike

fn are_same(first: Str, second: Str) -> Bool {
  label_keys(first).any(key => label_keys(second).has(key))
}

// Each string's characters are drawn like its first. Greek comes before Cyrillic.
const drawn_alike: List<Text> = [
  "'\u{2018}\u{2019}\u{201b}\u{2bb}\u{2bc}\u{ff07}",
  "\"\u{201c}\u{201d}\u{201e}\u{201f}\u{ff02}",
  "-\u{2010}\u{2011}\u{2012}\u{2013}\u{2014}\u{2043}\u{2212}\u{2d7}\u{2796}",
  "A\u{391}\u{410}",
  "B\u{392}\u{412}",
  "C\u{3f9}\u{421}",
  "E\u{395}\u{415}",
  "F\u{3dc}",
  "G\u{50c}",
  "H\u{397}\u{41d}",
  "I\u{399}\u{406}\u{4c0}",
  "J\u{37f}\u{408}",
  "K\u{39a}\u{41a}",
  "M\u{39c}\u{3fa}\u{41c}",
  "N\u{39d}",
  "O\u{39f}\u{41e}",
  "P\u{3a1}\u{420}",
  "Q\u{51a}",
  "S\u{405}",
  "T\u{3a4}\u{422}",
  "V\u{474}",
  "W\u{51c}",
  "X\u{3a7}\u{425}",
  "Y\u{3a5}\u{423}\u{4ae}",
  "Z\u{396}",
  "a\u{3b1}\u{430}",
  "c\u{3f2}\u{441}",
  "d\u{501}",
  "e\u{435}",
  "h\u{4bb}",
  "i\u{3b9}\u{456}",
  "j\u{3f3}\u{458}",
  "k\u{3ba}\u{43a}",
  "l\u{4cf}",
  "o\u{3bf}\u{43e}",
  "p\u{3c1}\u{440}",
  "q\u{51b}",
  "s\u{455}",
  "u\u{3c5}",
  "v\u{3bd}\u{475}",
  "w\u{51d}",
  "x\u{3c7}\u{445}",
  "y\u{3b3}\u{443}",
  "Ë\u{401}",
  "ë\u{451}",
  "ï\u{3ca}\u{457}",
  "ó\u{3cc}",
  "ú\u{3cd}",
]

fn letters_of(text: Str) -> List<Text> {
  var letters = List<Text>()
  for char in text.chars { letters.push("{char}") }

  letters
}

test "every character that's drawn like another counts as that one" {
  for group in drawn_alike.map(it => letters_of(it)) {
    for letter in group { expect are_same("No. {letter}1", "No. {group[0]}1") }
  }

  dashes = unicode.property_ranges("Dash") else panic("that's a property")
  for range in dashes.chunks(2) {
    for code in range[0]..=range[1] { expect are_same("1{Char(code)}2", "1-2") }
  }
}

test "two spellings that are drawn alike are the same, whatever they mix" (picks: List<[u8; 3]>) {
  var first = "", second = ""
  for [which, one, other] in picks {
    group = letters_of(drawn_alike[Int(which) % drawn_alike.size])
    first.add(pick(group, [one]))
    second.add(pick(group, [other]))
  }

  expect are_same(first, second)
}

test "capitals still make no difference in Greek or Cyrillic" {
  for code in 0x370..0x530 {
    word = "x{Char(code)}x"
    expect are_same(word, unicode.upper(word)) and are_same(word, unicode.lower(word))
  }
}

test "the letters of one alphabet, digits, accents and other marks still tell labels apart" {
  for alphabet in [
    "abcdefghijklmnopqrstuvwxyzéèëó0123456789 -'\"_.,/",
    "абвгдеёжзийклмнопрстуфхцчшщъыьэюя",
    "ΑΒΓΔΕΖΗΘΙΚΛΜΝΞΟΠΡΣΤΥΦΧΨΩΆΌ",
  ] {
    letters = letters_of(alphabet)
    for first in letters {
      for second in letters {
        expect are_same("1{first}2", "1{second}2") == (first == second)
      }
    }
  }
}
