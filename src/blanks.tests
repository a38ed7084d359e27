// A step, a label or a name has to show something.
import calls { Edit, Seen }
import server/scenarios
import ./account
import ./closing { Reopening }
import ./fixtures { details, in_firm, march, plan, unseen }
import ./matters { Opening }
import ./people { invite_as }
import ./steps

with scenarios

test "a label has to show something" {
  in_firm(firm => {
    expect firm.open("\u{200b}") fails e and e.message.starts_with("Enter a file label")
  })
}

test "a next step that shows nothing doesn't count as naming one" {
  in_firm(firm => {
    id = firm.open("Okafor", since: -19)
    expect firm.finish(id, "\u{200b}") fails e and e.message.starts_with("Say what happens next")
  })
}

test "no request saves a step, a label or a name that shows nothing" {
  blank = "{unseen[each(0..unseen.size)]} \u{a0}"
  in_firm(firm => {
    (id, closed_id) = (firm.open("Okafor"), firm.open("Brandt"))
    firm.close(closed_id)
    (step, next) = (firm.next(id).step, plan(blank, firm.ann_id, march(2)))
    opening = Opening { details: details("Abara"), last_worked_on: march(1), next }
    (lena, no_step) = (copy firm.lena, "Say what happens next.")
    expect lena.send(Server.matters.open(opening)) fails e and e.message == no_step
    expect firm.finish(id, blank) fails e and e.message == no_step
    expect lena.send(Server.steps.replan(id, Seen.of(step), Edit.of(step.plan, next))) fails e
      and e.message == no_step
    expect lena.send(Server.closing.reopen(closed_id, Seen.of(2), Reopening { next })) fails e
      and e.message == no_step

    relabeling = Edit.of(details("Okafor"), details(blank))
    expect firm.open(blank) fails e and e.message == "Enter a file label."
    expect lena.send(Server.matters.edit_details(id, relabeling)) fails e
      and e.message == "Enter a file label."

    name = account.UserName.of(blank) else return  // Its type refuses some of these already.
    expect lena.send(Server.account.rename(Edit.of("Lena", name))) fails e
      and e.message == "Enter a name."
    expect invite_as(lena, name, "bo@example.com") fails e and e.message == "Enter a name."
  })
}
