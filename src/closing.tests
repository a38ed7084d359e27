import calls { Edit, Seen }
import tasks
import test_tabs { css }
import server/scenarios { becomes_true, wait }
import ./fixtures { Firm, in_firm, march, plan, with_brandt }
import ./steps { Report }
import ./matters

with scenarios

fn reopen_call(firm: Firm, id: Str, due: Int = 2) -> calls.ExportCall<()> {
  revision = firm.lena.send(Server.matters.one(id)).revision
  Server.closing.reopen(id, Seen.of(revision), Reopening {
    next: plan("Appeal", firm.ann_id, march(due)),
  })
}

test "the assistant can't close a matter or reopen one, by the page or round it" with test_tabs {
  in_firm(firm => {
    id = firm.open("Okafor")
    tab = firm.ann.open_tab("/matters/{id}")
    expect tab.is_visible("Finish") and not tab.is_visible("Close matter")
    expect firm.ann.send(Server.closing.close(id, Seen.of(firm.next(id).step), "")) fails e
      and e.message == "Only the lawyer can close a matter."

    firm.close(id)
    tab.reload()
    expect tab.is_visible("Closed on Mon, Mar 1") and not tab.is_visible("Reopen")
    expect firm.ann.send(reopen_call(firm, id)) fails e
      and e.message == "Only the lawyer can reopen a matter."
  })
}

test "a closed matter's last step can't be finished, replanned or closed again" {
  in_firm(firm => {
    id = firm.open("Okafor")
    step = firm.next(id).step
    firm.close(id)
    (other, closed) = (plan("File", firm.ann_id, march(2)), "This matter has been closed.")
    expect firm.ann.send(Server.steps.finish(id, Seen.of(step), Report {
      done_on: march(1),
      next: other,
    })) fails e and e.message == closed

    expect firm.ann.send(Server.steps.replan(id, Seen.of(step), Edit.of(step.plan, other))) fails e
      and e.message == closed
    expect firm.lena.send(Server.closing.close(id, Seen.of(step), "")) fails e
      and e.message == closed
  })
}

test "if a matter is closed just as its step is finished, only one of those happens" {
  in_firm(firm => {
    id = firm.open("Okafor")
    seen = Seen.of(firm.next(id).step)
    report = Report { done_on: march(1), next: plan("File", firm.ann_id, march(2)) }
    simulate(only: [], () => {
      (was_closed, was_finished) = tasks.all(
        () => firm.lena.post_call(Server.closing.close(id, seen, "")).status() == 200,
        () => firm.ann.post_call(Server.steps.finish(id, seen, report)).status() == 200,
      )
      expect was_closed != was_finished
      expect (firm.lena.send(Server.matters.one(id)).next is none) == was_closed
    })
  })
}

test "reopening takes a step that's still to come, and can't reverse a newer closing" {
  in_firm(firm => {
    id = firm.open("Okafor")
    firm.close(id)
    expect firm.lena.send(reopen_call(firm, id, due: 0)) fails e
      and e.message == "Choose today or a later date."
    reopening = reopen_call(firm, id)
    firm.lena.send(reopening)
    expect firm.lena.send(reopening) fails e and e.message == "This matter is already open."
    firm.close(id)
    expect firm.lena.send(reopening) fails e and e.message.contains("changed since you saw it")
  })
}

test "the lawyer closes a matter and reopens it, and its silence carries on" with test_tabs {
  in_firm(firm => {
    tab = firm.lena.open_tab("/matters/{firm.open("Okafor", since: -19)}")
    tab.click("Close matter")
    tab.type("Closing note (optional)", "Settled.")
    tab.click("Close the matter")
    expect tab.is_visible("Closed on Mon, Mar 1") and not tab.is_visible("Finish")

    tab.click("Reopen")
    tab.type("Next step", "Appeal")
    tab.click("Tomorrow")
    tab.click("Reopen the matter")
    expect tab.texts(css(".task, .owner, .due, .outlook"))
      == ["Appeal", "Lena", "Tomorrow", "Already 6 days over its limit."]
    expect tab.texts(css(".timeline li:not(:last-child) div > *")) == [
      "Lena reopened the matter",
      "Next: Appeal · Lena · Tue, Mar 2",
      "Lena closed the matter",
      "Settled.",
      "Its last planned step was “Call the client”.",
    ]
  })
}

test "someone who has no next step to name is shown the way to closing" with test_tabs {
  in_firm(firm => {
    _ = firm.open("Okafor")
    (lena, ann) = (firm.lena.open_tab("/"), firm.ann.open_tab("/"))
    ann.click("Finish the step for Okafor")
    expect ann.texts(css(".last-step"))
      == ["Nothing left to do? Give the lawyer “Review for closing”."]
    lena.click("Finish the step for Okafor")
    lena.click("Close the matter instead")
    lena.click("Close the matter")
    expect lena.is_visible("Nothing is due today.")
    expect becomes_true(5s, () => ann.has_text(css("dialog"), "This matter has been closed."))
  })
}

test "what happened isn't lost when the lawyer closes the matter instead" with test_tabs {
  in_firm(firm => {
    tab = firm.lena.open_tab("/matters/{firm.open("Okafor")}")
    tab.click("Finish")
    tab.type("What happened (optional)", "Settled for 40,000.")
    tab.click("Close the matter instead")
    tab.click("Close the matter")
    expect tab.texts(css(".timeline .written")) == ["Settled for 40,000."]
  })
}

test "after a last hearing, the lawyer keeps her tick and her note, and is shown how to close"
    with test_tabs {
  with_brandt((firm, id) => {
    firm.add_deadline(id, "Hearing", 3)
    tab = firm.lena.open_tab("/matters/{id}")
    tab.click("Finish")
    tab.click("Hearing · Wed, Mar 3")
    tab.type("What happened (optional)", "Won")
    tab.click("Close the matter instead")
    expect tab.is_visible("Finish and plan next") and firm.revision(id) == 2
    expect tab.is_checked("Hearing · Wed, Mar 3") and tab.value("What happened (optional)") == "Won"
    expect tab.texts(css(".still-pending")) == [
      "“Hearing”, on Wed, Mar 3, is still pending. To meet it, tick it and finish with “Review for closing”. Then close the matter.",
    ]

    tab.click("Review for closing")
    tab.click(css("dialog button", text: "Today"))
    tab.click("Finish and plan next")
    tab.click("Close matter")
    tab.click("Close the matter")
    expect tab.is_visible("Closed on Wed, Mar 3") and firm.outcomes(id) == [:met(march(3))]
    expect tab.texts(css(".timeline .written")) == ["Won"]
  })
}

type Fate = met | struck_out | pending | ticked | added_since | added_unseen

test "“Close the matter instead” leads to a closing that works, or else leaves the form as it was"
    with test_tabs {
  set_time_limit(2m)
  (fate, has_later) = (Fate.all[each(0..Fate.all.size)], each(false, true))
  with_brandt((firm, id) => {
    if has_later { firm.add_deadline(id, "Trial", 30) }
    if fate is not :added_since | :added_unseen { firm.add_deadline(id, "Hearing", 10) }
    if fate is :met { firm.finish(id, "File", meets: ["Hearing"]) }
    if fate is :struck_out { firm.strike_out(firm.lena, id, "Hearing") }
    tab = firm.lena.open_tab("/matters/{id}")
    tab.click("Finish")
    entries = [
      ("What happened (optional)", "Won"),
      ("Done on", "2027-03-02"),
      ("Next step", "Send the bill"),
      ("Owner", firm.ann_id[..]),
      ("Date", "2027-03-05"),
    ]
    for (field, text) in entries { tab.type(field, text) }

    if fate is :ticked { tab.click("Hearing · Wed, Mar 10") }
    if fate is :added_unseen {
      tab.set_network(:lost_request(1_000), only: "/_calls/live")
      wait(1m)  // for the request that's already waiting to end
    }

    if fate is :added_since | :added_unseen { firm.add_deadline(id, "Hearing", 10) }
    wait(1s)
    if fate is :added_unseen { expect not tab.has_text(css("dialog"), "Hearing") }
    revision = firm.revision(id)
    tab.click("Close the matter instead")
    wait(1s)
    is_settled = fate is :met | :struck_out
    if is_settled and not has_later {
      tab.click("Close the matter")
      expect tab.is_visible("Closed on Wed, Mar 3") and tab.is_visible("Won")
    } else {
      expect tab.is_visible("Finish and plan next") and firm.revision(id) == revision
      expect tab.has_text(css(".still-pending"), if is_settled { "“Trial”" } else { "“Hearing”" })
      expect is_settled or tab.is_checked("Hearing · Wed, Mar 10") == (fate is :ticked)
      for (field, text) in entries { expect tab.value(field) == text }
    }
  })
}
