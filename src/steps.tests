// Finishing a step. replanning.tests and take_back.tests have the rest of this module.
import calls { Seen }
import tasks
import test_tabs { css }
import server/scenarios { anonymous, power_loss, start, becomes_true, wait }
import ./fixtures { begin_finishing, in_firm, march, plan }

with scenarios

test "finishing a step puts the next in its place, and restarts the silence from the day it was done" {
  in_firm(firm => {
    id = firm.open("Okafor", since: -9)
    report = Report { done_on: march(-2), next: plan("File the petition", firm.lena_id, march(8)) }
    firm.lena.send(Server.steps.finish(id, Seen.of(firm.next(id).step), report))
    next = firm.next(id)
    expect next.step.plan == report.next and next.owner == "Lena"
    expect next.silence.days_so_far() == 3
  })
}

test "a step isn't finished without a proper next one, or on an impossible day" {
  in_firm(firm => {
    id = firm.open("Okafor", since: -9)
    before = firm.next(id)
    for (done_on, owner_id, due, message) in [
      (1, "nobody", 2, "Choose someone who works in the office."),
      (1, firm.ann_id[..], 0, "Choose today or a later date."),
      (2, firm.ann_id[..], 2, "That day hasn't come yet."),
      (-10, firm.ann_id[..], 2, "That's before the matter was last worked on."),
    ] {
      report = Report { done_on: march(done_on), next: plan("File", owner_id, march(due)) }
      expect firm.ann.send(Server.steps.finish(id, Seen.of(before.step), report)) fails e
        and e.message == message
    }

    expect firm.next(id) == before
  })
}

test "a caller who goes round the page can't leave out the next step" {
  in_firm(firm => {
    id = firm.open("Okafor")
    report = Report { done_on: march(1), next: plan("File", firm.ann_id, march(2)) }
    finishing = Server.steps.finish(id, Seen.of(firm.next(id).step), report)
    body = firm.ann.new_call(finishing).body
    for broken in [body.replace(`"File"`, `" "`), body.replace(`"next"`, `"nothing"`)] {
      expect firm.ann.post("/_calls/steps/finish", broken).status() == 400
    }

    expect anonymous().send(finishing) fails e and e.kind is :signed_out
    expect firm.ann.post("/_calls/steps/finish", body).status() == 200
  })
}

test "when both finish a step at once, one succeeds, and the other is told who" {
  in_firm(firm => {
    id = firm.open("Okafor")
    simulate(only: [], () => {
      (seen, people) =
        (Seen.of(firm.next(id).step), [("Lena", copy firm.lena), ("Ann", copy firm.ann)])
      refusals = tasks.map_index(2, i => {
        (name, client) = people[i]
        report = Report { done_on: march(1), next: plan("{name}'s idea", firm.ann_id, march(2)) }
        client.send(Server.steps.finish(id, seen, report)) catch e { return e.message }
        ""
      })

      winner = people[refusals.find("") else panic("both were refused")].0
      expect refusals.sorted()
        == ["", "{winner} has already finished this step. The next one is “{winner}'s idea”."]
      expect firm.next(id).step
        == Step { number: 2, plan: plan("{winner}'s idea", firm.ann_id, march(2)), revision: 2 }
    })
  })
}

test "a step that's finished once stays finished once, through a power failure and a retry" {
  in_firm(firm => {
    id = firm.open("Okafor", since: -9)
    same_plan = firm.next(id).step.plan
    finishing = Server.steps.finish(id, Seen.of(firm.next(id).step), Report {
      done_on: march(1),
      next: same_plan,
    })

    retrying = firm.ann.with_header("idempotency-key", "k1")
    retrying.send(finishing)
    power_loss()
    start([])
    retrying.send(finishing)
    expect firm.ann.send(finishing) fails e and e.message.starts_with("Ann has already finished")
    expect firm.next(id).step.number == 2 and firm.next(id).silence.since == march(1)
  })
}

test "a step that has been replanned since it was seen isn't finished unread" {
  in_firm(firm => {
    id = firm.open("Okafor")
    seen = Seen.of(firm.next(id).step)
    firm.replan(id, firm.lena_id, 5)
    report = Report { done_on: march(1), next: plan("File", firm.ann_id, march(2)) }
    expect firm.lena.send(Server.steps.finish(id, seen, report)) fails e
      and e.message.contains("changed since you saw it")
  })
}

// ## Through the page

test "finishing asks for the next step, and the history tells what happened" with test_tabs {
  in_firm(firm => {
    tab = firm.lena.open_tab("/matters/{firm.open("Okafor", since: -9)}")
    tab.click("Finish")
    tab.type("What happened (optional)", "She'll send the will.")
    tab.click("Finish and plan next")
    expect tab.count(css(".field-error")) == 2 and tab.texts(css(".task")) == ["Call the client"]

    tab.click("Check for a reply")
    tab.type("Done on", "2027-02-26")
    tab.type("Owner", firm.ann_id)
    tab.click("In a week")
    expect tab.is_visible("That makes 10 days of silence, within the limit of 14.")
    tab.click("Finish and plan next")
    expect tab.texts(css(".task, .owner, .due")) == ["Check for a reply", "Ann", "Mon, Mar 8"]
    expect tab.texts(css(".timeline p, .timeline small")) == [
      "Lena finished “Call the client”",
      "She'll send the will.",
      "Done Fri, Feb 26, after 7 days of silence.",
      "Next: Check for a reply · Ann · Mon, Mar 8",
      "Mon, Mar 1",
      "Ann opened the matter",
      "It was last worked on Fri, Feb 19.",
      "First: Call the client · Ann · Mon, Mar 1",
      "Mon, Mar 1",
    ]
  })
}

test "someone who is still typing hears that the step is finished, and keeps their words"
    with test_tabs {
  in_firm(firm => {
    id = firm.open("Okafor")
    (lena, ann) = (firm.lena.open_tab("/matters/{id}"), firm.ann.open_tab("/matters/{id}"))
    begin_finishing(lena, "File the petition")
    begin_finishing(ann, "Send the bill")
    ann.click("Finish and plan next")
    notice = "Ann has already finished this step. The next one is “Send the bill”."
    expect becomes_true(5s, () => lena.has_text(css("dialog"), notice))
    expect lena.is_disabled("Finish and plan next")
      and lena.value("Next step") == "File the petition"
  })
}

test "a screen that's out of date can't finish the following step, however often it's pressed"
    with test_tabs {
  in_firm(firm => {
    id = firm.open("Okafor")
    (lena, ann) = (firm.lena.open_tab("/matters/{id}"), firm.ann.open_tab("/matters/{id}"))
    begin_finishing(lena, "File the petition")
    lena.set_network(:late_request(5s))
    lena.click("Finish and plan next")
    begin_finishing(ann, "Send the bill")
    ann.click("Finish and plan next")
    lena.set_network(:ok)
    wait(20s)
    expect lena.has_text(css("dialog"), "Ann has already finished this step.")
    expect lena.is_disabled("Finish and plan next")
    expect firm.next(id).step.plan.task == "Send the bill" and firm.next(id).step.number == 2
  })
}

test "a lost reply finishes the step once, and the dialog closes" with test_tabs {
  in_firm(firm => {
    tab = firm.ann.open_tab("/matters/{firm.open("Okafor")}")
    begin_finishing(tab, "Send the bill")
    tab.set_network(:lost_reply(1), only: "/_calls/steps/finish")
    tab.click("Finish and plan next")
    wait(20s)
    expect tab.count(css("dialog")) == 0
    expect tab.texts(css(".headline"))
      == ["Ann finished “Call the client”", "Ann opened the matter"]
  })
}

test "Back closes a step's dialog, and saves nothing" with test_tabs {
  in_firm(firm => {
    id = firm.open("Okafor")
    tab = firm.ann.open_tab("/")
    tab.click("Okafor")
    begin_finishing(tab, "Send the bill")
    tab.back()
    expect tab.count(css("dialog")) == 0 and firm.next(id).step.number == 1
  })
}

test "a note isn't lost by a slip of the Back button" with test_tabs {
  in_firm(firm => {
    _ = firm.open("Okafor")
    tab = firm.ann.open_tab("/")
    tab.click("Okafor")
    tab.click("Finish")
    tab.type("What happened (optional)", "She'll send the will.")
    tab.back()
    tab.forward()
    expect tab.has_text(css("body"), "You had typed: “She'll send the will.”")
  })
}
