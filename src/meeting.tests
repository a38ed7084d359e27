// Meeting deadlines by finishing a step, and taking that back.
import calls { Seen }
import tasks
import test_tabs { BrowserTab, css }
import server/scenarios { move_clock, wait }
import ./fixtures { begin_finishing, in_firm, march, plan, terms, with_hearing }
import ./steps { Report }

with scenarios

test "a finish meets the deadlines that are ticked, and taking it back reverses just that"
    with test_tabs {
  in_firm(firm => {
    move_clock(48h)
    id = firm.open("Okafor", since: -8, due: 3)
    for (words, due) in [("Answer due", 1), ("Serve the answer", 2), ("Inventory", 61)] {
      firm.add_deadline(id, words, due)
    }

    firm.finish(id, "Check for a reply", done_on: 2, due: 10, meets: [
      "Answer due", "Serve the answer",
    ])
    expect firm.outcomes(id) == [:met(march(2)), :met(march(2)), :pending]
    expect firm.next(id).silence.days_so_far() == 1

    firm.add_deadline(id, "Mediation", 66)
    expect firm.take_back(firm.ann, id) fails e and e.kind is :forbidden
    firm.change_deadline(firm.lena, id, terms("Inventory", 75), reason: "Extended")
    tab = firm.lena.open_tab("/matters/{id}")
    expect tab.is_visible("Met late: “Answer due”, due Mon, Mar 1")
    expect tab.is_visible("Met in time: “Serve the answer”, due Tue, Mar 2")
    tab.click("Finished by mistake?")
    expect tab.has_text(css("dialog"), "“Answer due” and “Serve the answer” will be pending again.")
    tab.click("Take it back")
    expect firm.outcomes(id) == [:pending, :pending, :pending, :pending]
    expect firm.deadline(id, "Answer due").terms == terms("Answer due", 1)
    expect firm.deadline(id, "Inventory").terms.due == march(75)
    expect firm.next(id).silence.days_so_far() == 11
  })
}

test "taking back leaves what an earlier finish met, and what has been struck out since" {
  with_hearing((firm, id) => {
    firm.add_deadline(id, "Reply", 31)
    firm.add_deadline(id, "Trial", 32)
    firm.finish(id, "File", meets: ["Hearing", "Hearing"])
    firm.finish(id, "Serve", meets: ["Reply"])
    firm.strike_out(firm.lena, id, "Trial")
    firm.take_back(firm.lena, id)
    expect firm.outcomes(id) == [:met(march(1)), :pending, :struck_out]

    expect firm.finish(id, "Serve", meets: ["Reply", "Hearing"]) fails e
      and e.message == "“Hearing” has already been met."
    expect firm.finish(id, "Serve", meets: ["Reply", "Trial"]) fails e
      and e.message == "“Trial” has been struck out."
    expect firm.change_deadline(firm.ann, id, terms("Hearing", 20)) fails e
      and e.message == "“Hearing” has already been met."
    firm.take_back(firm.lena, id)
    expect firm.outcomes(id) == [:pending, :pending, :struck_out]
  })
}

test "when both finish a step at once, only the deadline of the one who succeeds is met" {
  with_hearing((firm, id) => {
    firm.add_deadline(id, "Trial", 40)
    (seen, clients) = (Seen.of(firm.next(id).step), [copy firm.lena, copy firm.ann])
    reports = ["Hearing", "Trial"].map(words => Report {
      done_on: march(3),
      next: plan("File", firm.ann_id, march(8)),
      meets: [firm.deadline(id, words)],
    })

    simulate(only: [], () => {
      went_through = tasks.map_index(2, i => {
        clients[i].post_call(Server.steps.finish(id, seen, reports[i])).status() == 200
      })

      expect went_through[0] != went_through[1]
      expect firm.outcomes(id).map(it => it is :met(_)) == went_through
    })
  })
}

// ## Through the page

const hearing = "Hearing · Tue, Mar 30"
const after_hearing = "That's after the deadline “Hearing”, on Tue, Mar 30."

fn warnings(tab: BrowserTab) -> List<Text> { tab.texts(css(".after-deadline")) }

test "postponing a step past a deadline warns of it, and is still saved" with test_tabs {
  with_hearing((firm, id) => {
    tab = firm.ann.open_tab("/matters/{id}")
    tab.click("Postpone or reassign")
    tab.type("Date", "2027-03-30")
    expect warnings(tab).is_empty()
    tab.type("Date", "2027-03-31")
    expect warnings(tab) == [after_hearing]
    tab.click("Save step")
    expect firm.next(id).step.plan.due == march(31)
  })
}

test "the finish form warns of the earliest deadline that isn't ticked" with test_tabs {
  with_hearing((firm, id) => {
    firm.add_deadline(id, "Answer due", 1)
    (tab, answer) = (firm.ann.open_tab("/matters/{id}"), "Answer due · Mon, Mar 1")
    tab.click("Finish")
    expect not tab.is_checked(answer) and not tab.is_checked(hearing)
    tab.click("Check for a reply")
    tab.type("Date", "2027-03-31")
    expect warnings(tab) == ["That's after the deadline “Answer due”, on Mon, Mar 1."]
    tab.click(answer)
    expect warnings(tab) == [after_hearing]
    tab.click(hearing)
    expect warnings(tab).is_empty()
    tab.click(hearing)
    tab.click("Finish and plan next")
    expect firm.outcomes(id) == [:met(march(3)), :pending]
  })
}

test "a finish is refused once if a ticked deadline has changed, before the press or after it"
    with test_tabs {
  (is_ticked, is_in_flight, is_struck) = (each(true, false), each(true, false), each(false, true))
  with_hearing((firm, id) => {
    (before, tab) = (firm.next(id), firm.ann.open_tab("/matters/{id}"))
    begin_finishing(tab)
    tab.type("What happened (optional)", "Argued it.")
    if is_ticked { tab.click(hearing) }
    tab.set_network(:late_request(5s), only: "/_calls/steps/finish")
    if is_in_flight { tab.click("Finish and plan next") }
    if is_struck {
      firm.strike_out(firm.lena, id, "Hearing")
    } else {
      firm.change_deadline(firm.lena, id, terms("Hearing", 51), reason: "Adjourned")
    }

    wait(3s)
    if not is_in_flight { tab.click("Finish and plan next") }
    wait(20s)
    if is_ticked {
      why = if is_struck { "“Hearing” has been struck out." } else { "“Hearing” has been changed" }
      expect tab.has_text(css(".form-error"), why)
      expect (firm.next(id).step, firm.next(id).silence) == (before.step, before.silence)
      expect tab.value("What happened (optional)") == "Argued it."
      expect is_struck or tab.is_checked("Hearing · Tue, Apr 20")
      tab.click("Finish and plan next")
      wait(20s)
    }

    expect firm.next(id).step.plan.task == "Check for a reply"
    expect (firm.outcomes(id) == [:met(march(3))]) == (is_ticked and not is_struck)
  })
}
