// Postponing, reassigning and rewording a step.
import calls { Edit, Seen }
import test_tabs { css }
import server/scenarios { becomes_true, move_clock, wait }
import ./fixtures { begin_postponing, in_firm, march, with_brandt }
import ./matter { Plan }
import ./steps

with scenarios

test "postponing and reassigning never reset the silence" {
  in_firm(firm => {
    id = firm.open("Okafor", since: -9)
    for (owner_id, due) in [(firm.lena_id[..], 1), (firm.lena_id[..], 20), (firm.ann_id[..], 3)] {
      firm.replan(id, owner_id, due)
      expect firm.next(id).silence.days_so_far() == 10
    }

    expect firm.next(id).step.postponements == 1
    firm.finish(id, "File")
    expect firm.next(id).step.postponements == 0
  })
}

test "an overdue step can be reassigned, but not moved to another day that has passed" {
  in_firm(firm => {
    id = firm.open("Okafor")
    move_clock(72h)
    firm.replan(id, firm.lena_id, 1)
    expect firm.next(id).owner == "Lena"
    expect firm.replan(id, firm.lena_id, 3) fails e and e.message == "Choose today or a later date."
    expect firm.replan(id, "nobody", 1) fails e and e.message.starts_with("Choose someone")
  })
}

test "a late postponement doesn't move the following step, even if that's just like it" {
  in_firm(firm => {
    id = firm.open("Okafor")
    step = firm.next(id).step
    firm.finish(id, step.plan.task, due: 1)
    change = Edit.of(step.plan, Plan { ..step.plan, due: march(30) })
    expect firm.lena.send(Server.steps.replan(id, Seen.of(step), change)) fails e
      and e.message.starts_with("Ann has already finished")
    expect firm.next(id).step.plan.due == march(1)
  })
}

// ## Through the page

test "postponing a step shows what it costs, and goes in the history" with test_tabs {
  in_firm(firm => {
    tab = firm.ann.open_tab("/matters/{firm.open("Okafor", since: -9)}")
    tab.click("Postpone or reassign")
    tab.type("Date", "2027-02-27")
    tab.click("Save step")
    expect tab.texts(css(".field-error")) == ["Choose today or a later date."]
      and tab.is_focused("Date")
    tab.click("In a week")
    tab.type("Owner", firm.lena_id)
    expect tab.has_text(css(".forecast"), "17 days of silence, 3 over the limit of 14.")
    tab.click("Save step")
    expect tab.texts(css(".postponed, .outlook"))
      == ["Postponed once", "The next step comes 3 days too late."]
    expect tab.texts(css(".timeline li:first-child div > *")) == [
      "Ann postponed “Call the client”",
      "From Ann to Lena",
      "From Mon, Mar 1 to Mon, Mar 8",
      "Undo",
    ]
  })
}

test "each postponement is counted, and a reassignment isn't one" with test_tabs {
  in_firm(firm => {
    id = firm.open("Okafor")
    tab = firm.ann.open_tab("/matters/{id}")
    for (due, badge) in [(2, "Postponed once"), (3, "Postponed twice"), (4, "Postponed 3 times")] {
      firm.replan(id, firm.ann_id, due)
      expect becomes_true(5s, () => tab.texts(css(".postponed")) == [badge])
    }

    firm.replan(id, firm.lena_id, 4)
    expect becomes_true(5s, () => tab.is_visible("Ann reassigned “Call the client”"))
    tab.visit("/")
    expect tab.texts(css("#coming-up small")) == ["Okafor · Lena · Postponed 3 times"]
  })
}

test "the history calls a change a postponement first, then a reassignment, and else a change"
    with test_tabs {
  with_brandt((firm, id) => {
    tab = firm.ann.open_tab("/matters/{id}")
    for (owner_id, due, headline) in [
      (firm.ann_id[..], "2027-03-10", "Ann changed “Draft the brief”"),
      (firm.lena_id[..], "2027-03-12", "Ann postponed “File the brief”"),
      (firm.ann_id[..], "2027-03-11", "Ann reassigned “File the brief”"),
    ] {
      tab.click("Postpone or reassign")
      tab.type("Next step", "File the brief")
      tab.type("Owner", owner_id)
      tab.type("Date", due)
      tab.click("Save step")
      expect tab.texts(css(".timeline li:first-child .headline")) == [headline]
    }

    expect tab.texts(css(".postponed")) == ["Postponed once"]
  })
}

// ## While someone else changes the step

test "if both people changed the date, the form asks whose to keep" with test_tabs {
  keeps_own = each(true, false)
  with_brandt((firm, id) => {
    tab = firm.ann.open_tab("/matters/{id}")
    begin_postponing(tab)
    firm.replan(id, firm.ann_id, 18)
    wait(5s)
    tab.click("Save step")
    expect tab.count(css(".form-error")) == 1 and firm.revision(id) == 2
    expect tab.is_visible("Keep mine") and tab.is_visible("Use theirs")

    tab.click(if keeps_own { "Keep mine" } else { "Use theirs" })
    expect tab.value("Date") == if keeps_own { "2027-03-25" } else { "2027-03-18" }
    tab.click("Save step")
    step = firm.next(id).step
    expect tab.count(css("dialog")) == 0
    expect (step.plan.due, step.postponements, firm.revision(id))
      == if keeps_own { (march(25), 2, 3) } else { (march(18), 1, 2) }
  })
}

test "a new owner comes into the form with the refusal, beside the date that was typed"
    with test_tabs {
  with_brandt((firm, id) => {
    tab = firm.ann.open_tab("/matters/{id}")
    begin_postponing(tab)
    firm.replan(id, firm.lena_id, 15)
    wait(5s)
    expect tab.value("Owner") == firm.ann_id
    tab.click("Save step")
    expect tab.count(css(".form-error")) == 1 and firm.revision(id) == 2
    expect tab.value("Owner") == firm.lena_id and tab.value("Date") == "2027-03-25"

    tab.click("Save step")
    expect (firm.next(id).owner, firm.next(id).step.plan.due) == ("Lena", march(25))
    expect tab.has_text(css("body"), "The step for Brandt has been changed.")
  })
}

test "a form that nothing was typed in follows the step, and a press just closes it"
    with test_tabs {
  with_brandt((firm, id) => {
    tab = firm.ann.open_tab("/matters/{id}")
    tab.click("Postpone or reassign")
    firm.replan(id, firm.ann_id, 18)
    wait(5s)
    expect tab.value("Date") == "2027-03-18"
    tab.click("Save step")
    expect tab.count(css("dialog")) == 0 and firm.revision(id) == 2
    expect not tab.has_text(css("body"), "has been changed")
  })
}
