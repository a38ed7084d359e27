// Labels and names that look the same are the same.
import calls { Edit }
import server/scenarios
import ./account
import ./fixtures { details, in_firm }
import ./matters
import ./people { invite_as }

with scenarios

const label_taken = "Another matter, open or closed, has that label."
const name_taken = "Someone else in the office has that name, or had it when they left."

test "a label that differs only in its hyphen, its apostrophe or an alphabet is taken" {
  in_firm(firm => {
    (_, _, id) = (firm.open("2027-014"), firm.open("O'Brien"), firm.open("Brandt"))
    for label in [
      "2027\u{2011}014",
      "2027\u{2013}014",
      "2027\u{2212}014",
      "O\u{2019}Brien",
      "\u{41e}'Brien",
    ] {
      expect firm.open(label) fails e and e.message == label_taken
      correction = Edit.of(details("Brandt"), details(label))
      expect firm.ann.send(Server.matters.edit_details(id, correction)) fails e
        and e.message == label_taken
    }
  })
}

test "spaces, digits and accents still tell labels apart, and each is saved as it was typed" {
  labels: List<Text> = ["2027 014", "2027-O14", "OBrien", "O'Brién", "Иванов", "D\u{2019}Arcy"]
  in_firm(firm => {
    (_, _, id) = (firm.open("2027-014"), firm.open("O'Brien"), firm.open("Brandt"))
    for label in labels {
      for correction in [("Brandt", label[..]), (label[..], "Brandt")] {
        (was, now) = (details(correction.0), details(correction.1))
        expect firm.ann.send(Server.matters.edit_details(id, Edit.of(was, now))) == now
      }

      expect firm.next(firm.open(label)).label == label
    }
  })
}

test "nobody is renamed or invited as Lena with a Cyrillic e" {
  in_firm(firm => {
    expect firm.ann.send(Server.account.rename(Edit.of("Ann", "L\u{435}na"))) fails e
      and e.message == name_taken
    expect invite_as(firm.lena, "L\u{435}na", "bo@example.com") fails e and e.message == name_taken
  })
}

test "a Greek nu is taken for an N or a v, which still differ from each other" {
  in_firm(firm => {
    for label in ["Ivan", "Inan", "\u{3bd}era"] { _ = firm.open(label) }

    for label in ["I\u{3bd}an", "I\u{39d}AN", "Vera", "\u{39d}ERA"] {
      expect firm.open(label) fails e and e.message == label_taken
    }

    // Nor can someone get to a colleague's name by respelling their own.
    _ = firm.lena.send(Server.account.rename(Edit.of("Lena", "Ivy")))
    _ = firm.ann.send(Server.account.rename(Edit.of("Ann", "Iny")))
    expect firm.ann.send(Server.account.rename(Edit.of("Iny", "I\u{3bd}y"))) fails e
      and e.message == name_taken
  })
}
