// Taking back a mistaken finish. meeting.tests has what that does to deadlines.
import calls { Edit, Seen }
import tasks
import test_tabs { css }
import server/scenarios { becomes_true, move_clock, wait }
import ./fixtures { Firm, details, in_firm, march, plan }
import ./agenda
import ./closing { Reopening }
import ./history
import ./matters
import ./office
import ./people { invited }
import ./steps { Report }

with scenarios

// Oldest first.
fn marks(firm: Firm, id: Str) -> List<Bool> {
  firm.lena.send(Server.history.of_matter(id)).lines.reversed().map(it => it.is_taken_back)
}

test "the assistant takes back a finish only once, and only while it's the latest change" {
  in_firm(firm => {
    id = firm.open("Okafor")
    expect firm.ann.send(Server.steps.take_back(id, 1)) fails e
      and e.message == "Only a finished step can be taken back."
    firm.finish(id, "File")
    firm.finish(id, "Serve")
    expect firm.ann.send(Server.steps.take_back(id, 2)) fails e
      and e.message.starts_with("The matter has changed")
    firm.ann.send(Server.steps.take_back(id, 3))
    for revision in 2..=3 {
      expect firm.ann.send(Server.steps.take_back(id, revision)) fails e and e.kind is :invalid
    }

    expect firm.ann.send(Server.steps.take_back(id, 4)) fails e and e.kind is :forbidden
    expect firm.next(id).step.plan.task == "File"
  })
}

test "the lawyer takes back a false finish, though a postponement and an edit came after it" {
  in_firm(firm => {
    move_clock(48h)
    id = firm.open("Marsh will", limit: 10, since: -20, due: 5)
    firm.finish(id, "Check for a reply", done_on: 3, due: 8)
    firm.replan(id, firm.ann_id, 9)
    relabeling = Edit.of(details("Marsh will", limit: 10), details("Marsh estate", limit: 10))
    _ = firm.ann.send(Server.matters.edit_details(id, relabeling))
    expect firm.take_back(firm.ann, id) fails e and e.kind is :forbidden

    firm.take_back(firm.lena, id)
    next = firm.next(id)
    expect next.step.plan == plan("Call the client", firm.ann_id, march(5))
    expect (next.label[..], next.silence.days_so_far()) == ("Marsh estate", 23)
    expect firm.lena.send(Server.agenda.today()).too_quiet == [next]
    expect marks(firm, id) == [false, true, false, false, false]
    expect firm.lena.send(Server.history.done_today()).is_empty()
  })
}

test "the lawyer goes back one finish after another, until none is left" {
  in_firm(firm => {
    move_clock(48h)
    id = firm.open("Okafor", since: -8, due: 3)
    firm.finish(id, "File", done_on: -3)
    firm.finish(id, "Serve", done_on: 2)
    firm.take_back(firm.ann, id)
    expect firm.next(id).step.plan.task == "File" and firm.next(id).silence.days_so_far() == 6
    expect firm.take_back(firm.ann, id) fails e and e.kind is :forbidden

    firm.take_back(firm.lena, id)
    next = firm.next(id)
    expect next.step.plan.task == "Call the client" and next.silence.days_so_far() == 11
    expect marks(firm, id) == [false, true, true, false, false]
    expect firm.take_back(firm.lena, id) fails e
      and e.message == "Only a finished step can be taken back."
  })
}

test "a step that came back can be finished again, and only its first finish is marked" {
  in_firm(firm => {
    id = firm.open("Okafor")
    firm.finish(id, "File")
    firm.replan(id, firm.ann_id, 9)
    firm.take_back(firm.lena, id)
    firm.finish(id, "Serve")
    expect marks(firm, id) == [false, true, false, false, false]
    expect firm.lena.send(Server.history.done_today()).map(it => it.revision) == [5]
  })
}

test "taking back puts the silence back as it was, even if a new time zone has made that later" {
  in_firm(firm => {
    id = firm.open("Okafor")
    _ = firm.lena.send(Server.office.set_time_zone(Edit.of("UTC", "Pacific/Honolulu")))
    var before = firm.next(id)
    firm.finish(id, "File", done_on: 0)
    firm.take_back(firm.ann, id)
    before.step.revision = 3
    expect firm.next(id).silence.since == march(1) and firm.next(id) == before
  })
}

test "a step that's taken back doesn't return to someone who has left" {
  in_firm(firm => {
    id = firm.open("Okafor")
    report = Report { done_on: march(1), next: plan("File", firm.lena_id, march(2)) }
    firm.ann.send(Server.steps.finish(id, Seen.of(firm.next(id).step), report))
    firm.lena.send(Server.people.disable(firm.ann_id))
    firm.take_back(firm.lena, id)
    expect firm.next(id).step.plan == plan("Call the client", firm.lena_id, march(1))
  })
}

test "a leaver's finish is taken back after the handover, and their step is the lawyer's" {
  in_firm(firm => {
    (id, (bo, bo_id)) = (firm.open("Okafor"), invited("Bo"))
    firm.replan(id, bo_id, 4)
    report = Report { done_on: march(1), next: plan("File", bo_id, march(8)) }
    bo.send(Server.steps.finish(id, Seen.of(firm.next(id).step), report))
    firm.lena.send(Server.people.disable(bo_id))
    expect firm.next(id).step.plan == plan("File", firm.lena_id, march(8))
    firm.take_back(firm.lena, id)
    expect firm.next(id).step.plan == plan("Call the client", firm.lena_id, march(4))
  })
}

test "nobody goes back past a closing" {
  in_firm(firm => {
    id = firm.open("Okafor")
    firm.finish(id, "File")
    firm.close(id)
    expect firm.take_back(firm.lena, id) fails e and e.message == "This matter has been closed."
    reopening = Reopening { next: plan("Appeal", firm.ann_id, march(2)) }
    firm.lena.send(Server.closing.reopen(id, Seen.of(3), reopening))
    expect firm.take_back(firm.lena, id) fails e and e.kind is :invalid

    firm.finish(id, "Serve")
    firm.take_back(firm.lena, id)
    expect firm.take_back(firm.lena, id) fails e and e.kind is :invalid
    expect firm.next(id).step.plan == reopening.next
  })
}

test "if a finish is taken back just as the next step is finished, only one of those happens" {
  in_firm(firm => {
    id = firm.open("Okafor", since: -9)
    firm.finish(id, "File", done_on: -4)
    seen = Seen.of(firm.next(id).step)
    report = Report { done_on: march(1), next: plan("Serve", firm.ann_id, march(2)) }
    simulate(only: [], () => {
      (was_taken_back, was_finished) = tasks.all(
        () => firm.lena.post_call(Server.steps.take_back(id, 2)).status() == 200,
        () => firm.ann.post_call(Server.steps.finish(id, seen, report)).status() == 200,
      )
      expect was_taken_back != was_finished
      next = firm.next(id)
      expect (next.step.plan.task[..], next.silence.since)
        == if was_finished { ("Serve", march(1)) } else { ("Call the client", march(-9)) }
    })
  })
}

test "if a postponed step is finished just as the lawyer drops it, only one of those happens" {
  in_firm(firm => {
    id = firm.open("Okafor", since: -9)
    firm.finish(id, "File", done_on: -4)
    firm.replan(id, firm.ann_id, 9)
    seen = Seen.of(firm.next(id).step)
    report = Report { done_on: march(1), next: plan("Serve", firm.ann_id, march(2)) }
    simulate(only: [], () => {
      (was_taken_back, was_finished) = tasks.all(
        () => firm.lena.post_call(Server.steps.take_back(id, 3)).status() == 200,
        () => firm.ann.post_call(Server.steps.finish(id, seen, report)).status() == 200,
      )
      expect was_taken_back != was_finished
      next = firm.next(id)
      expect (next.step.plan.task[..], next.silence.since)
        == if was_finished { ("Serve", march(1)) } else { ("Call the client", march(-9)) }
    })
  })
}

// ## What a form for an earlier step is told

test "a step whose finish was taken back isn't said to be finished" {
  in_firm(firm => {
    id = firm.open("Okafor")
    firm.finish(id, "File")
    firm.take_back(firm.ann, id)
    firm.close(id)
    reopening = Reopening { next: plan("Appeal", firm.ann_id, march(2)) }
    firm.lena.send(Server.closing.reopen(id, Seen.of(4), reopening))
    expect firm.lena.send(Server.steps.latest(id, 1))
      == :gone("This is no longer the next step. That's now “Appeal”.")
  })
}

type Turn = finish | take_back | close_and_reopen

test "after any four turns, an old form names the person whose finish stands, and nobody else" {
  set_time_limit(2m)
  turns = [each(0..3), each(0..3), each(0..3), each(0..3)].map(it => Turn.all[it])
  in_firm(firm => {
    id = firm.open("Okafor")
    next = plan("File", firm.ann_id, march(2))
    var numbers: List<Int> = [1]
    var finishes = List<(Int, Text)>(), since_closing = 0
    for i, turn in turns {
      (name, client) = if i < 2 { ("Ann", copy firm.ann) } else { ("Lena", copy firm.lena) }
      (step, revision) = (firm.next(id).step, client.send(Server.matters.one(id)).revision)
      match turn {
        :finish => {
          client.send(Server.steps.finish(id, Seen.of(step), Report { done_on: march(1), next }))
          finishes.push((step.number, Text(name)))
          since_closing += 1
        }
        :take_back => if since_closing > 0 and (name == "Lena" or turns[i - 1] is :finish) {
          firm.take_back(client, id)
          _ = finishes.pop()
          since_closing -= 1
        }
        :close_and_reopen => {
          firm.close(id)
          firm.lena.send(Server.closing.reopen(id, Seen.of(revision + 1), Reopening { next }))
          since_closing = 0
        }
      }

      numbers.push(firm.next(id).step.number)
    }

    for number in numbers {
      said = if firm.ann.send(Server.steps.latest(id, number)) is :gone(why) { why } else { "" }
      (named, rest) = said.cut_text(" has already finished")
      expect (if rest is none { none } else { some(Text(named)) })
        == finishes.first_where(it => it.0 == number)?.1
    }
  })
}

// ## Through the page

test "taking back a mistaken finish brings back the step and the silence" with test_tabs {
  in_firm(firm => {
    id = firm.open("Okafor", since: -19)
    firm.finish(id, "File")
    tab = firm.lena.open_tab("/matters/{id}")
    expect tab.texts(css(".task, .outlook")) == ["File", "Within its limit."]
    tab.click("Finished by mistake?")
    tab.click("Take it back")
    expect tab.texts(css(".task, .outlook"))
      == ["Call the client", "Already 6 days over its limit."]
    expect tab.texts(css(".is-taken-back .headline")) == ["Ann finished “Call the client”"]
    expect tab.is_visible("Lena took back the finishing of “Call the client”")
    expect not tab.is_visible("Finished by mistake?")
  })
}

test "only the lawyer is offered an earlier finish, and she's told what will be dropped"
    with test_tabs {
  in_firm(firm => {
    id = firm.open("Okafor", since: -19)
    firm.finish(id, "File")
    firm.finish(id, "Serve")
    firm.replan(id, firm.ann_id, 9)
    expect not firm.ann.open_tab("/matters/{id}").is_visible("Finished by mistake?")

    tab = firm.lena.open_tab("/matters/{id}")
    for (finished, dropped) in [("File", "Serve"), ("Call the client", "File")] {
      expect tab.texts(css("li:has(.take-back) .headline")) == ["Ann finished “{finished}”"]
      wait(1s)
      tab.click("Finished by mistake?")
      expect tab.has_text(css("dialog"), "“{finished}” becomes the next step again")
      expect tab.has_text(css("dialog"), "The current step, “{dropped}”, is dropped.")
      tab.click("Take it back")
    }

    expect tab.texts(css(".task, .outlook"))
      == ["Call the client", "Already 6 days over its limit."]
    expect tab.texts(css(".is-taken-back .headline, .timeline .badge"))
      == ["Ann finished “File”", "Taken back", "Ann finished “Call the client”", "Taken back"]
    expect not tab.is_visible("Finished by mistake?")
  })
}

test "a take-back is refused if the step is changed while the question is open" with test_tabs {
  in_firm(firm => {
    id = firm.open("Okafor")
    firm.finish(id, "File")
    tab = firm.lena.open_tab("/matters/{id}")
    tab.click("Finished by mistake?")
    firm.replan(id, firm.ann_id, 9)
    expect becomes_true(5s, () => tab.count(css(".postponed")) == 1)
    tab.click("Take it back")
    expect tab.has_text(css("body"), "The matter has changed since then")
    expect firm.next(id).step.plan.task == "File"
  })
}
