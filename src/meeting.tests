// Meeting deadlines by finishing a step, and taking that back.
import calls { Seen }
import tasks
import test_tabs { css }
import server/scenarios { move_clock }
import ./fixtures { in_firm, march, plan, terms, with_hearing }
import ./steps { Report }

with scenarios

test "a finish meets the deadlines that are ticked, and taking it back undoes just that"
    with test_tabs {
  in_firm(firm => {
    move_clock(48h)
    id = firm.open("Okafor", since: -8, due: 3)
    for (words, due) in [("Answer due", 1), ("Serve the answer", 2), ("Inventory", 61)] {
      firm.add_deadline(id, words, due)
    }

    firm.finish(id, "Check for a reply", done_on: 2, due: 10, meets: [
      "Answer due", "Serve the answer",
    ])
    expect firm.outcomes(id) == [:met(march(2)), :met(march(2)), :pending]
    expect firm.next(id).silence.days_so_far() == 1

    firm.add_deadline(id, "Mediation", 66)
    expect firm.ann.send(Server.steps.take_back(id, firm.revision(id))) fails e
      and e.kind is :forbidden
    firm.change_deadline(firm.lena, id, terms("Inventory", 75), reason: "Extended")
    tab = firm.lena.open_tab("/matters/{id}")
    expect tab.is_visible("Met late: “Answer due”, due Mon, Mar 1")
    expect tab.is_visible("Met in time: “Serve the answer”, due Tue, Mar 2")
    tab.click("Finished by mistake?")
    expect tab.has_text(css("dialog"), "“Answer due” and “Serve the answer” will be pending again.")
    tab.click("Take it back")
    expect firm.outcomes(id) == [:pending, :pending, :pending, :pending]
    expect firm.deadline(id, "Answer due").terms == terms("Answer due", 1)
    expect firm.deadline(id, "Inventory").terms.due == march(75)
    expect firm.next(id).silence.days_so_far() == 11
  })
}

test "taking back leaves what an earlier finish met, and what has been struck out since" {
  with_hearing((firm, id) => {
    firm.add_deadline(id, "Reply", 31)
    firm.add_deadline(id, "Trial", 32)
    firm.finish(id, "File", meets: ["Hearing", "Hearing"])
    firm.finish(id, "Serve", meets: ["Reply"])
    firm.strike_out(firm.lena, id, "Trial")
    firm.lena.send(Server.steps.take_back(id, firm.revision(id)))
    expect firm.outcomes(id) == [:met(march(1)), :pending, :struck_out]

    expect firm.finish(id, "Serve", meets: ["Reply", "Hearing"]) fails e
      and e.message == "“Hearing” has already been met."
    expect firm.finish(id, "Serve", meets: ["Reply", "Trial"]) fails e
      and e.message == "“Trial” has been struck out."
    expect firm.change_deadline(firm.ann, id, terms("Hearing", 20)) fails e
      and e.message == "“Hearing” has already been met."
    firm.lena.send(Server.steps.take_back(id, firm.revision(id)))
    expect firm.outcomes(id) == [:pending, :pending, :struck_out]
  })
}

test "when both finish a step at once, only the deadline of the one who succeeds is met" {
  with_hearing((firm, id) => {
    firm.add_deadline(id, "Trial", 40)
    (seen, clients) = (Seen.of(firm.next(id).step), [copy firm.lena, copy firm.ann])
    reports = ["Hearing", "Trial"].map(words => Report {
      done_on: march(3),
      next: plan("File", firm.ann_id, march(8)),
      meets: [firm.deadline(id, words)],
    })

    simulate(only: [], () => {
      went_through = tasks.map_index(2, i => {
        clients[i].post_call(Server.steps.finish(id, seen, reports[i])).status() == 200
      })

      expect went_through[0] != went_through[1]
      expect firm.outcomes(id).map(it => it is :met(_)) == went_through
    })
  })
}
