// Postponing, reassigning and rewording a step.
import calls { Edit, Seen }
import test_tabs { css }
import server/scenarios { becomes_true, move_clock }
import ./fixtures { in_firm, march }
import ./matter { Plan }
import ./steps

with scenarios

test "postponing and reassigning never reset the silence" {
  in_firm(firm => {
    id = firm.open("Okafor", since: -9)
    for (owner_id, due) in [(firm.lena_id[..], 1), (firm.lena_id[..], 20), (firm.ann_id[..], 3)] {
      firm.replan(id, owner_id, due)
      expect firm.next(id).silence.days_so_far() == 10
    }

    expect firm.next(id).step.postponements == 1
    firm.finish(id, "File")
    expect firm.next(id).step.postponements == 0
  })
}

test "an overdue step can be reassigned, but not moved to another day that has passed" {
  in_firm(firm => {
    id = firm.open("Okafor")
    move_clock(72h)
    firm.replan(id, firm.lena_id, 1)
    expect firm.next(id).owner == "Lena"
    expect firm.replan(id, firm.lena_id, 3) fails e and e.message == "Choose today or a later date."
    expect firm.replan(id, "nobody", 1) fails e and e.message.starts_with("Choose someone")
  })
}

test "a late postponement doesn't move the following step, even if that's just like it" {
  in_firm(firm => {
    id = firm.open("Okafor")
    step = firm.next(id).step
    firm.finish(id, step.plan.task, due: 1)
    change = Edit.of(step.plan, Plan { ..step.plan, due: march(30) })
    expect firm.lena.send(Server.steps.replan(id, Seen.of(step), change)) fails e
      and e.message.starts_with("Ann has already finished")
    expect firm.next(id).step.plan.due == march(1)
  })
}

// ## Through the page

test "postponing a step shows what it costs, and goes in the history" with test_tabs {
  in_firm(firm => {
    tab = firm.ann.open_tab("/matters/{firm.open("Okafor", since: -9)}")
    tab.click("Postpone or reassign")
    tab.type("Date", "2027-02-27")
    tab.click("Save step")
    expect tab.texts(css(".field-error")) == ["Choose today or a later date."]
      and tab.is_focused("Date")
    tab.click("In a week")
    tab.type("Owner", firm.lena_id)
    expect tab.has_text(css(".forecast"), "17 days of silence, 3 over the limit of 14.")
    tab.click("Save step")
    expect tab.texts(css(".postponed, .outlook"))
      == ["Postponed once", "The next step comes 3 days too late."]
    expect tab.texts(css(".timeline li:first-child div > *")) == [
      "Ann postponed “Call the client”",
      "From Ann to Lena",
      "From Mon, Mar 1 to Mon, Mar 8",
      "Undo",
    ]
  })
}

test "each postponement is counted, and a reassignment isn't one" with test_tabs {
  in_firm(firm => {
    id = firm.open("Okafor")
    tab = firm.ann.open_tab("/matters/{id}")
    for (due, badge) in [(2, "Postponed once"), (3, "Postponed twice"), (4, "Postponed 3 times")] {
      firm.replan(id, firm.ann_id, due)
      expect becomes_true(5s, () => tab.texts(css(".postponed")) == [badge])
    }

    firm.replan(id, firm.lena_id, 4)
    expect becomes_true(5s, () => tab.is_visible("Ann reassigned “Call the client”"))
    tab.visit("/")
    expect tab.texts(css("#coming-up small")) == ["Okafor · Lena · Postponed 3 times"]
  })
}
