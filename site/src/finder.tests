// So few words make many labels that contain one another.
const label_words: List<Text> = ["1", "11", "21", "Lee", "Ashlee", "Lée"]

fn label_of(picks: [u8], gap: Str) -> Text {
  picks.map(it => copy label_words[Int(it) % label_words.size]).join(gap)
}

test "typing a matter's label as it looks puts that matter first" (
  files: List<([u8; 2], Bool, Bool)>,
) {
  var everything = List<Found>()
  for (picks, is_short, is_closed) in files {
    chosen = picks[..if is_short { 1 } else { 2 }]
    looks = label_of(chosen, " ")
    if everything.any(it => it.id == looks) { continue }
    label = label_of(chosen, if is_closed { " \u{a0}" } else { " " })
    everything.push(Found { id: looks, label, is_closed })
  }

  for found in everything {
    expect best_matches(everything, found.id).first()?.id == found.id
    expect best_matches(everything, " {found.id.lower_ascii()}").any(it => it.id == found.id)
  }
}
