import calls { Edit, Seen }
import tasks
import test_tabs { BrowserTab, css }
import server/scenarios { anonymous, move_clock, power_loss, start, becomes_true, wait }
import ./closing { Reopening }
import ./fixtures { begin_finishing, in_firm, march, plan }
import ./people
import ./matters

with scenarios

test "finishing a step puts the next in its place, and restarts the silence from the day it was done" {
  in_firm(firm => {
    id = firm.open("Okafor", since: -9)
    report = Report { done_on: march(-2), next: plan("File the petition", firm.lena_id, march(8)) }
    firm.lena.send(Server.steps.finish(id, Seen.of(firm.next(id).step), report))
    next = firm.next(id)
    expect next.step.plan == report.next and next.owner == "Lena"
    expect next.silence.days_so_far() == 3
  })
}

test "a step isn't finished without a proper next one, or on an impossible day" {
  in_firm(firm => {
    id = firm.open("Okafor", since: -9)
    before = firm.next(id)
    for (done_on, owner_id, due, message) in [
      (1, "nobody", 2, "Choose someone who works in the office."),
      (1, firm.ann_id[..], 0, "Choose today or a later date."),
      (2, firm.ann_id[..], 2, "That day hasn't come yet."),
      (-10, firm.ann_id[..], 2, "That's before the matter was last worked on."),
    ] {
      report = Report { done_on: march(done_on), next: plan("File", owner_id, march(due)) }
      expect firm.ann.send(Server.steps.finish(id, Seen.of(before.step), report)) fails e
        and e.message == message
    }

    expect firm.next(id) == before
  })
}

test "a caller who goes round the page can't leave out the next step" {
  in_firm(firm => {
    id = firm.open("Okafor")
    report = Report { done_on: march(1), next: plan("File", firm.ann_id, march(2)) }
    finishing = Server.steps.finish(id, Seen.of(firm.next(id).step), report)
    body = firm.ann.new_call(finishing).body
    for broken in [body.replace(`"File"`, `" "`), body.replace(`"next"`, `"nothing"`)] {
      expect firm.ann.post("/_calls/steps/finish", broken).status() == 400
    }

    expect anonymous().send(finishing) fails e and e.kind is :signed_out
    expect firm.ann.post("/_calls/steps/finish", body).status() == 200
  })
}

test "when both finish a step at once, one succeeds, and the other is told who" {
  in_firm(firm => {
    id = firm.open("Okafor")
    simulate(only: [], () => {
      (seen, people) =
        (Seen.of(firm.next(id).step), [("Lena", copy firm.lena), ("Ann", copy firm.ann)])
      refusals = tasks.map_index(2, i => {
        (name, client) = people[i]
        report = Report { done_on: march(1), next: plan("{name}'s idea", firm.ann_id, march(2)) }
        client.send(Server.steps.finish(id, seen, report)) catch e { return e.message }
        ""
      })

      winner = people[refusals.find("") else panic("both were refused")].0
      expect refusals.sorted()
        == ["", "{winner} has already finished this step. The next one is “{winner}'s idea”."]
      expect firm.next(id).step
        == Step { number: 2, plan: plan("{winner}'s idea", firm.ann_id, march(2)), revision: 2 }
    })
  })
}

test "a step that's finished once stays finished once, through a power failure and a retry" {
  in_firm(firm => {
    id = firm.open("Okafor", since: -9)
    same_plan = firm.next(id).step.plan
    finishing = Server.steps.finish(id, Seen.of(firm.next(id).step), Report {
      done_on: march(1),
      next: same_plan,
    })

    retrying = firm.ann.with_header("idempotency-key", "k1")
    retrying.send(finishing)
    power_loss()
    start([])
    retrying.send(finishing)
    expect firm.ann.send(finishing) fails e and e.message.starts_with("Ann has already finished")
    expect firm.next(id).step.number == 2 and firm.next(id).silence.since == march(1)
  })
}

test "postponing and reassigning never reset the silence" {
  in_firm(firm => {
    id = firm.open("Okafor", since: -9)
    for (owner_id, due) in [(firm.lena_id[..], 1), (firm.lena_id[..], 20), (firm.ann_id[..], 3)] {
      firm.replan(id, owner_id, due)
      expect firm.next(id).silence.days_so_far() == 10
    }

    expect firm.next(id).step.postponements == 1
    firm.finish(id, "File")
    expect firm.next(id).step.postponements == 0
  })
}

test "an overdue step can be reassigned, but not moved to another day that has passed" {
  in_firm(firm => {
    id = firm.open("Okafor")
    move_clock(72h)
    firm.replan(id, firm.lena_id, 1)
    expect firm.next(id).owner == "Lena"
    expect firm.replan(id, firm.lena_id, 3) fails e and e.message == "Choose today or a later date."
    expect firm.replan(id, "nobody", 1) fails e and e.message.starts_with("Choose someone")
  })
}

test "a late postponement doesn't move the following step, even if that's just like it" {
  in_firm(firm => {
    id = firm.open("Okafor")
    step = firm.next(id).step
    firm.finish(id, step.plan.task, due: 1)
    change = Edit.of(step.plan, Plan { ..step.plan, due: march(30) })
    expect firm.lena.send(Server.steps.replan(id, Seen.of(step), change)) fails e
      and e.message.starts_with("Ann has already finished")
    expect firm.next(id).step.plan.due == march(1)
  })
}

test "a step that has been replanned since it was seen isn't finished unread" {
  in_firm(firm => {
    id = firm.open("Okafor")
    seen = Seen.of(firm.next(id).step)
    firm.replan(id, firm.lena_id, 5)
    report = Report { done_on: march(1), next: plan("File", firm.ann_id, march(2)) }
    expect firm.lena.send(Server.steps.finish(id, seen, report)) fails e
      and e.message.contains("changed since you saw it")
  })
}

test "the assistant takes back a finish only once, and only while it's the latest change" {
  in_firm(firm => {
    id = firm.open("Okafor")
    expect firm.ann.send(Server.steps.take_back(id, 1)) fails e
      and e.message == "Only a finished step can be taken back."
    firm.finish(id, "File")
    firm.finish(id, "Serve")
    expect firm.ann.send(Server.steps.take_back(id, 2)) fails e
      and e.message.starts_with("The matter has changed")
    firm.ann.send(Server.steps.take_back(id, 3))
    for revision in 2..=3 {
      expect firm.ann.send(Server.steps.take_back(id, revision)) fails e and e.kind is :invalid
    }

    expect firm.ann.send(Server.steps.take_back(id, 4)) fails e and e.kind is :forbidden
    expect firm.next(id).step.plan.task == "File"
  })
}

test "if a finish is taken back just as the next step is finished, only one of those happens" {
  in_firm(firm => {
    id = firm.open("Okafor", since: -9)
    firm.finish(id, "File", done_on: -4)
    seen = Seen.of(firm.next(id).step)
    report = Report { done_on: march(1), next: plan("Serve", firm.ann_id, march(2)) }
    simulate(only: [], () => {
      (was_taken_back, was_finished) = tasks.all(
        () => firm.lena.post_call(Server.steps.take_back(id, 2)).status() == 200,
        () => firm.ann.post_call(Server.steps.finish(id, seen, report)).status() == 200,
      )
      expect was_taken_back != was_finished
      next = firm.next(id)
      expect (next.step.plan.task[..], next.silence.since)
        == if was_finished { ("Serve", march(1)) } else { ("Call the client", march(-9)) }
    })
  })
}

test "a step whose finish was taken back isn't said to be finished" {
  in_firm(firm => {
    id = firm.open("Okafor")
    firm.finish(id, "File")
    firm.take_back(firm.ann, id)
    firm.close(id)
    reopening = Reopening { next: plan("Appeal", firm.ann_id, march(2)) }
    firm.lena.send(Server.closing.reopen(id, Seen.of(4), reopening))
    expect firm.lena.send(Server.steps.latest(id, 1))
      == :gone("This is no longer the next step. That's now “Appeal”.")
  })
}

type Turn = finish | take_back | close_and_reopen

test "after any four turns, an old form names the person whose finish stands, and nobody else" {
  set_time_limit(2m)
  turns = [each(0..3), each(0..3), each(0..3), each(0..3)].map(it => Turn.all[it])
  in_firm(firm => {
    id = firm.open("Okafor")
    next = plan("File", firm.ann_id, march(2))
    var numbers: List<Int> = [1]
    var finishes = List<(Int, Text)>(), since_closing = 0
    for i, turn in turns {
      (name, client) = if i < 2 { ("Ann", copy firm.ann) } else { ("Lena", copy firm.lena) }
      (step, revision) = (firm.next(id).step, client.send(Server.matters.one(id)).revision)
      match turn {
        :finish => {
          client.send(Server.steps.finish(id, Seen.of(step), Report { done_on: march(1), next }))
          finishes.push((step.number, Text(name)))
          since_closing += 1
        }
        :take_back => if since_closing > 0 and (name == "Lena" or turns[i - 1] is :finish) {
          firm.take_back(client, id)
          _ = finishes.pop()
          since_closing -= 1
        }
        :close_and_reopen => {
          firm.close(id)
          firm.lena.send(Server.closing.reopen(id, Seen.of(revision + 1), Reopening { next }))
          since_closing = 0
        }
      }

      numbers.push(firm.next(id).step.number)
    }

    for number in numbers {
      said = if firm.ann.send(Server.steps.latest(id, number)) is :gone(why) { why } else { "" }
      (named, rest) = said.cut_text(" has already finished")
      expect (if rest is none { none } else { some(Text(named)) })
        == finishes.first_where(it => it.0 == number)?.1
    }
  })
}

test "a step that's taken back doesn't return to someone who has left" {
  in_firm(firm => {
    id = firm.open("Okafor")
    report = Report { done_on: march(1), next: plan("File", firm.lena_id, march(2)) }
    firm.ann.send(Server.steps.finish(id, Seen.of(firm.next(id).step), report))
    firm.lena.send(Server.people.disable(firm.ann_id))
    firm.take_back(firm.lena, id)
    expect firm.next(id).step.plan == plan("Call the client", firm.lena_id, march(1))
  })
}

// ## Through the page

test "finishing asks for the next step, and the history tells what happened" with test_tabs {
  in_firm(firm => {
    tab = firm.lena.open_tab("/matters/{firm.open("Okafor", since: -9)}")
    tab.click("Finish")
    tab.type("What happened (optional)", "She'll send the will.")
    tab.click("Finish and plan next")
    expect tab.count(css(".field-error")) == 2 and tab.texts(css(".task")) == ["Call the client"]

    tab.click("Check for a reply")
    tab.type("Done on", "2027-02-26")
    tab.type("Owner", firm.ann_id)
    tab.click("In a week")
    expect tab.is_visible("That makes 10 days of silence, within the limit of 14.")
    tab.click("Finish and plan next")
    expect tab.texts(css(".task, .owner, .due")) == ["Check for a reply", "Ann", "Mon, Mar 8"]
    expect tab.texts(css(".timeline p, .timeline small")) == [
      "Lena finished “Call the client”",
      "She'll send the will.",
      "Done Fri, Feb 26, after 7 days of silence.",
      "Next: Check for a reply · Ann · Mon, Mar 8",
      "Mon, Mar 1",
      "Ann opened the matter",
      "It was last worked on Fri, Feb 19.",
      "First: Call the client · Ann · Mon, Mar 1",
      "Mon, Mar 1",
    ]
  })
}

test "someone who is still typing hears that the step is finished, and keeps their words"
    with test_tabs {
  in_firm(firm => {
    id = firm.open("Okafor")
    (lena, ann) = (firm.lena.open_tab("/matters/{id}"), firm.ann.open_tab("/matters/{id}"))
    begin_finishing(lena, "File the petition")
    begin_finishing(ann, "Send the bill")
    ann.click("Finish and plan next")
    notice = "Ann has already finished this step. The next one is “Send the bill”."
    expect becomes_true(5s, () => lena.has_text(css("dialog"), notice))
    expect lena.is_disabled("Finish and plan next")
      and lena.value("Next step") == "File the petition"
  })
}

test "a screen that's out of date can't finish the following step, however often it's pressed"
    with test_tabs {
  in_firm(firm => {
    id = firm.open("Okafor")
    (lena, ann) = (firm.lena.open_tab("/matters/{id}"), firm.ann.open_tab("/matters/{id}"))
    begin_finishing(lena, "File the petition")
    lena.set_network(:late_request(5s))
    lena.click("Finish and plan next")
    begin_finishing(ann, "Send the bill")
    ann.click("Finish and plan next")
    lena.set_network(:ok)
    wait(20s)
    expect lena.has_text(css("dialog"), "Ann has already finished this step.")
    expect lena.is_disabled("Finish and plan next")
    expect firm.next(id).step.plan.task == "Send the bill" and firm.next(id).step.number == 2
  })
}

test "a lost reply finishes the step once, and the dialog closes" with test_tabs {
  in_firm(firm => {
    tab = firm.ann.open_tab("/matters/{firm.open("Okafor")}")
    begin_finishing(tab, "Send the bill")
    tab.set_network(:lost_reply(1), only: "/_calls/steps/finish")
    tab.click("Finish and plan next")
    wait(20s)
    expect tab.count(css("dialog")) == 0
    expect tab.texts(css(".headline"))
      == ["Ann finished “Call the client”", "Ann opened the matter"]
  })
}

test "postponing a step shows what it costs, and goes in the history" with test_tabs {
  in_firm(firm => {
    tab = firm.ann.open_tab("/matters/{firm.open("Okafor", since: -9)}")
    tab.click("Postpone or reassign")
    tab.type("Date", "2027-02-27")
    tab.click("Save step")
    expect tab.texts(css(".field-error")) == ["Choose today or a later date."]
      and tab.is_focused("Date")
    tab.click("In a week")
    tab.type("Owner", firm.lena_id)
    expect tab.has_text(css(".forecast"), "17 days of silence, 3 over the limit of 14.")
    tab.click("Save step")
    expect tab.texts(css(".postponed, .outlook"))
      == ["Postponed once", "The next step comes 3 days too late."]
    expect tab.texts(css(".timeline li:first-child div > *")) == [
      "Ann postponed “Call the client”",
      "From Ann to Lena",
      "From Mon, Mar 1 to Mon, Mar 8",
      "Undo",
    ]
  })
}

test "taking back a mistaken finish brings back the step and the silence" with test_tabs {
  in_firm(firm => {
    id = firm.open("Okafor", since: -19)
    firm.finish(id, "File")
    tab = firm.lena.open_tab("/matters/{id}")
    expect tab.texts(css(".task, .outlook")) == ["File", "Within its limit."]
    tab.click("Finished by mistake?")
    tab.click("Take it back")
    expect tab.texts(css(".task, .outlook"))
      == ["Call the client", "Already 6 days over its limit."]
    expect tab.texts(css(".is-taken-back .headline")) == ["Ann finished “Call the client”"]
    expect tab.is_visible("Lena took back the finishing of “Call the client”")
    expect not tab.is_visible("Finished by mistake?")
  })
}

test "each postponement is counted, and a reassignment isn't one" with test_tabs {
  in_firm(firm => {
    id = firm.open("Okafor")
    tab = firm.ann.open_tab("/matters/{id}")
    for (due, badge) in [(2, "Postponed once"), (3, "Postponed twice"), (4, "Postponed 3 times")] {
      firm.replan(id, firm.ann_id, due)
      expect becomes_true(5s, () => tab.texts(css(".postponed")) == [badge])
    }

    firm.replan(id, firm.lena_id, 4)
    expect becomes_true(5s, () => tab.is_visible("Ann reassigned “Call the client”"))
    tab.visit("/")
    expect tab.texts(css("#coming-up small")) == ["Okafor · Lena · Postponed 3 times"]
  })
}

test "Back closes a step's dialog, and saves nothing" with test_tabs {
  in_firm(firm => {
    id = firm.open("Okafor")
    tab = firm.ann.open_tab("/")
    tab.click("Okafor")
    begin_finishing(tab, "Send the bill")
    tab.back()
    expect tab.count(css("dialog")) == 0 and firm.next(id).step.number == 1
  })
}

test "a note isn't lost by a slip of the Back button" with test_tabs {
  in_firm(firm => {
    _ = firm.open("Okafor")
    tab = firm.ann.open_tab("/")
    tab.click("Okafor")
    tab.click("Finish")
    tab.type("What happened (optional)", "She'll send the will.")
    tab.back()
    tab.forward()
    expect tab.has_text(css("body"), "You had typed: “She'll send the will.”")
  })
}
