// No matter is given a label that looks the same as another's.
import calls { Edit }
import server/scenarios { anonymous }
import ./fixtures { details, in_firm, unseen }
import ./matters

with scenarios

const taken = "Another matter, open or closed, has that label."

test "no two matters have the same label, however it's typed" {
  in_firm(firm => {
    _ = firm.open("Okafor estate")
    expect firm.open(" OKAFOR Estate ") fails e and e.message == taken
    expect firm.ann.send(Server.matters.list_open()).map(it => it.label) == ["Okafor estate"]
    expect anonymous().send(Server.matters.list_open()) fails e and e.kind is :signed_out
  })
}

test "a label isn't new for having a second space, or one that was pasted" {
  in_firm(firm => {
    _ = firm.open("Okafor estate")
    expect firm.open(each("Okafor  estate", "Okafor\u{a0}estate", "Okafor estate\u{200e}")) fails e
      and e.message == taken
  })
}

// A tab, a space, and the no-break, thin and ideographic spaces.
const spaces: List<Text> = ["\t", " ", "\u{a0}", "\u{2009}", "\u{3000}"]

fn pick(choices: [Text], picks: [u8]) -> Text {
  picks.map(it => copy choices[Int(it) % choices.size]).join("")
}

test "a label is taken exactly when another shows the same words" (gap: [u8; 2], hidden: [u8; 3]) {
  (space, nothing) = (pick(spaces, gap), pick(unseen, hidden))
  in_firm(firm => {
    (_, id) = (firm.open("Okafor estate"), firm.open("Brandt"))
    for (label, is_taken) in [
      ("Okafor{space}estate", true),
      ("{nothing}{space}oka{nothing}for{space}{nothing} Estate{nothing}", true),
      ("Okafor{nothing}estate", false),
      ("Oka{space}for estate", false),
    ] {
      was = firm.ann.send(Server.matters.one(id)).details
      edit_status =
        firm.ann.post_call(Server.matters.edit_details(id, Edit.of(was, details(label)))).status()
      expect edit_status == if is_taken { 400 } else { 200 }
      expect firm.open(label) fails e and e.message.starts_with("Another matter")
    }
  })
}

test "a label that differs only in its hyphen, its apostrophe or an alphabet is taken" {
  in_firm(firm => {
    (_, _, id) = (firm.open("2027-014"), firm.open("O'Brien"), firm.open("Brandt"))
    for label in [
      "2027\u{2011}014",
      "2027\u{2013}014",
      "2027\u{2212}014",
      "O\u{2019}Brien",
      "\u{41e}'Brien",
    ] {
      expect firm.open(label) fails e and e.message == taken
      correction = Edit.of(details("Brandt"), details(label))
      expect firm.ann.send(Server.matters.edit_details(id, correction)) fails e
        and e.message == taken
    }
  })
}

test "spaces, digits and accents still tell labels apart, and each is saved as it was typed" {
  labels: List<Text> = ["2027 014", "2027-O14", "OBrien", "O'Brién", "Иванов", "D\u{2019}Arcy"]
  in_firm(firm => {
    (_, _, id) = (firm.open("2027-014"), firm.open("O'Brien"), firm.open("Brandt"))
    for label in labels {
      for correction in [("Brandt", label[..]), (label[..], "Brandt")] {
        (was, now) = (details(correction.0), details(correction.1))
        expect firm.ann.send(Server.matters.edit_details(id, Edit.of(was, now))) == now
      }

      expect firm.next(firm.open(label)).label == label
    }
  })
}

test "a Greek nu is taken for an N or a v, which still differ from each other" {
  in_firm(firm => {
    for label in ["Ivan", "Inan", "\u{3bd}era"] { _ = firm.open(label) }

    for label in ["I\u{3bd}an", "I\u{39d}AN", "Vera", "\u{39d}ERA"] {
      expect firm.open(label) fails e and e.message == taken
    }
  })
}
