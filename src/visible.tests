import calls { Edit, Seen }
import server/scenarios
import ./account
import ./closing { Reopening }
import ./fixtures { details, in_firm, march, plan }
import ./matters { Opening }
import ./people { invite_as }
import ./steps

with scenarios

// A tab, a space, and the no-break, thin and ideographic spaces.
const spaces: List<Text> = ["\t", " ", "\u{a0}", "\u{2009}", "\u{3000}"]

// Controls, a soft hyphen, zero-width characters, direction marks, a filler and a selector.
const unseen: List<Text> = [
  "\u{0}", "\u{7f}", "\u{ad}", "\u{200b}", "\u{200d}", "\u{200e}", "\u{202a}", "\u{2060}",
  "\u{3164}", "\u{fe0f}",
]

fn pick(choices: [Text], picks: [u8]) -> Text {
  picks.map(it => copy choices[Int(it) % choices.size]).join("")
}

test "no request saves a step, a label or a name that shows nothing" {
  blank = "{unseen[each(0..unseen.size)]} \u{a0}"
  in_firm(firm => {
    (id, closed_id) = (firm.open("Okafor"), firm.open("Brandt"))
    firm.close(closed_id)
    (step, next) = (firm.next(id).step, plan(blank, firm.ann_id, march(2)))
    opening = Opening { details: details("Abara"), last_worked_on: march(1), next }
    (lena, no_step) = (copy firm.lena, "Say what happens next.")
    expect lena.send(Server.matters.open(opening)) fails e and e.message == no_step
    expect firm.finish(id, blank) fails e and e.message == no_step
    expect lena.send(Server.steps.replan(id, Seen.of(step), Edit.of(step.plan, next))) fails e
      and e.message == no_step
    expect lena.send(Server.closing.reopen(closed_id, Seen.of(2), Reopening { next })) fails e
      and e.message == no_step

    relabeling = Edit.of(details("Okafor"), details(blank))
    expect firm.open(blank) fails e and e.message == "Enter a file label."
    expect lena.send(Server.matters.edit_details(id, relabeling)) fails e
      and e.message == "Enter a file label."

    name = account.UserName.of(blank) else return  // Its type refuses some of these already.
    expect lena.send(Server.account.rename(Edit.of("Lena", name))) fails e
      and e.message == "Enter a name."
    expect invite_as(lena, name, "bo@example.com") fails e and e.message == "Enter a name."
  })
}

test "a label is taken exactly when another shows the same words" (gap: [u8; 2], hidden: [u8; 3]) {
  (space, nothing) = (pick(spaces, gap), pick(unseen, hidden))
  in_firm(firm => {
    (_, id) = (firm.open("Okafor estate"), firm.open("Brandt"))
    for (label, is_taken) in [
      ("Okafor{space}estate", true),
      ("{nothing}{space}oka{nothing}for{space}{nothing} Estate{nothing}", true),
      ("Okafor{nothing}estate", false),
      ("Oka{space}for estate", false),
    ] {
      was = firm.ann.send(Server.matters.one(id)).details
      edit_status =
        firm.ann.post_call(Server.matters.edit_details(id, Edit.of(was, details(label)))).status()
      expect edit_status == if is_taken { 400 } else { 200 }
      expect firm.open(label) fails e and e.message.starts_with("Another matter")
    }
  })
}
