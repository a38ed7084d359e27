// So few words make many labels that contain one another.
const label_words: List<Text> = ["1", "11", "21", "Lee", "Ashlee", "Lée"]

fn label_of(picks: [u8], gap: Str) -> Text {
  picks.map(it => copy label_words[Int(it) % label_words.size]).join(gap)
}

test "typing a matter's label as it looks puts that matter first" (
  files: List<([u8; 2], Bool, Bool)>,
) {
  var choices = List<Choice>()
  for (picks, is_short, is_closed) in files {
    chosen = picks[..if is_short { 1 } else { 2 }]
    looks = label_of(chosen, " ")
    if choices.any(it => it.id == looks) { continue }
    label = label_of(chosen, if is_closed { " \u{a0}" } else { " " })
    choices.push(Choice(looks, label, is_closed: is_closed))
  }

  for choice in choices {
    expect best_matches(choices, choice.id).first()?.id == choice.id
    expect best_matches(choices, " {choice.id.lower_ascii()}").any(it => it.id == choice.id)
  }
}

fn labels_found(labels: [Str], typed: Str) -> List<Text> {
  best_matches(labels.map(it => Choice(it, it)), typed).map(it => copy it.label)
}

test "the label that's taken comes before one that differs in an accent, and twins are both offered" {
  expect labels_found(["Lée", "l\u{435}e", "Lee 2"], "LEE") == ["l\u{435}e", "Lée", "Lee 2"]
  expect labels_found(["O'Brien", "O’Brien"], "O’Brien") == ["O’Brien", "O'Brien"]
}

test "look-alikes don't crowd out a label that has just what was typed" {
  halls = List.filled_by(12, i => "Hall {i}")
  found = labels_found(halls.map(it => it[..]) + ["Нана"], "на")
  expect found.size == 10 and found.has("Нана")
}

test "look-alikes take the places that are left, and are listed in order among the rest" {
  plain = List.filled_by(8, i => "Нана {i}")
  labels = ["Hall 3", "Hall 2", "Hall 1"] + plain.map(it => it[..])
  expect labels_found(labels, "на") == ["Hall 1", "Hall 2"] + plain

  // One whose whole label was typed has its place first, even by a look-alike.
  expect labels_found(labels + ["Ha", "Нана 8", "Нана 9"], "на") == ["Ha"] + plain + ["Нана 8"]
}
