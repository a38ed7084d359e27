// Undoing a matter's latest change.
import calls { Edit, Seen }
import tasks
import test_tabs { BrowserTab, css }
import time
import server/scenarios { anonymous, kill, move_clock, start, wait }
import ./agenda
import ./closing { Reopening }
import ./deadlines
import ./fixtures { Firm, details, in_firm, march, plan, terms, with_brandt, with_hearing }
import ./history
import ./matters
import ./people { invited }
import ./steps { Report }

with scenarios

const too_late = "The matter has changed since then, so that can't be undone."
const wrong_kind = "Only a change to a step or a deadline can be undone."

// Each entry's author, and whether it's marked as undone. Oldest first.
fn marks(firm: Firm, id: Str) -> List<(Text, Bool)> {
  lines = firm.lena.send(Server.history.of_matter(id)).lines
  lines.reversed().map(it => (copy it.author, it.is_undone))
}

// The step's owner, date and count of postponements.
fn step_of(firm: Firm, id: Str) -> (Text, time.Date, Int) {
  next = firm.next(id)
  (next.owner, next.step.plan.due, next.step.postponements)
}

test "an overdue step gets back its owner, its past date and its count, and the lists follow" {
  in_firm(firm => {
    id = firm.open("Okafor", since: -8, due: 2)
    move_clock(48h)
    firm.replan(id, firm.lena_id, 17)
    slipped = firm.ann.send(Server.agenda.today())
    expect (slipped.due.size, slipped.too_quiet.size) == (0, 1)

    firm.undo(firm.ann, id)
    for _ in 0..2 {
      day = firm.ann.send(Server.agenda.today())
      expect day.due == [firm.next(id)] and day.too_quiet.is_empty()
      expect step_of(firm, id) == ("Ann", march(2), 0)
      expect firm.next(id).silence.days_so_far() == 11
      expect marks(firm, id) == [("Ann", false), ("Ann", true), ("Ann", false)]
      kill()
      start([])
    }
  })
}

test "an undo goes back one change and no further, and only uncounts a postponement" {
  with_brandt((firm, id) => {
    (bo, _) = invited("Bo")
    for due in [18, 25] { firm.replan(id, firm.ann_id, due) }

    firm.undo(firm.lena, id)
    expect step_of(firm, id) == ("Ann", march(18), 1)
    expect firm.undo(firm.lena, id) fails e and e.message == wrong_kind
    expect firm.lena.send(Server.undo.latest(id, each(2, 3), "")) fails e and e.message == too_late

    for due in [25, 20] { firm.replan(id, firm.ann_id, due) }

    firm.undo(bo, id)
    expect step_of(firm, id) == ("Ann", march(25), 2)
    expect firm.ann.send(Server.agenda.today()).too_quiet == [firm.next(id)]
  })
}

test "an undo is refused after a newer change, and of two at once only one succeeds" {
  with_brandt((firm, id) => {
    (bo, bo_id) = invited("Bo")
    firm.replan(id, firm.ann_id, 18)
    step = firm.next(id).step
    giving = Edit.of(step.plan, Plan { ..step.plan, owner_id: bo_id })
    _ = firm.lena.send(Server.steps.replan(id, Seen.of(step), giving))
    expect firm.ann.send(Server.undo.latest(id, 2, "")) fails e and e.message == too_late
    expect step_of(firm, id) == ("Bo", march(18), 1)

    simulate(only: [], () => {
      (by_lena, by_bo) = tasks.all(
        () => firm.lena.post_call(Server.undo.latest(id, 3, "")).status(),
        () => bo.post_call(Server.undo.latest(id, 3, "")).status(),
      )
      expect (by_lena, by_bo) is (200, 400) | (400, 200)
      expect marks(firm, id)[2..]
        == [("Lena", true), (if by_lena == 200 { "Lena" } else { "Bo" }, false)]
      expect step_of(firm, id) == ("Ann", march(18), 1)
    })
  })
}

test "an undo is a change to the matter, so only the lawyer can take back the finish before it" {
  with_brandt((firm, id) => {
    firm.finish(id, "Check for a reply", done_on: 3, due: 10)
    firm.replan(id, firm.ann_id, 12)
    firm.undo(firm.ann, id)
    expect (firm.next(id).step.plan.due, firm.next(id).silence.days_so_far()) == (march(10), 0)

    expect firm.take_back(firm.ann, id) fails e and e.kind is :forbidden
    firm.take_back(firm.lena, id)
    next = firm.next(id)
    expect (next.step.plan.task[..], next.silence.days_so_far()) == ("Draft the brief", 2)
  })
}

fn expect_no_undo(firm: Firm, id: Str) {
  expect firm.lena.send(Server.matters.one(id)).undo is :nothing
  expect firm.undo(firm.lena, id) fails e and e.message == wrong_kind
}

test "no other kind of entry can be undone" {
  with_brandt((firm, id) => {
    expect_no_undo(firm, id)
    firm.replan(id, firm.ann_id, 18)
    firm.finish(id, "File")
    expect_no_undo(firm, id)
    firm.take_back(firm.ann, id)
    expect_no_undo(firm, id)
    firm.close(id)
    expect_no_undo(firm, id)
    reopening = Reopening { next: plan("Appeal", firm.ann_id, march(9)) }
    firm.lena.send(Server.closing.reopen(id, Seen.of(firm.revision(id)), reopening))
    expect_no_undo(firm, id)
    relabeling = Edit.of(details("Brandt", limit: 21), details("Brand", limit: 21))
    _ = firm.ann.send(Server.matters.edit_details(id, relabeling))
    expect_no_undo(firm, id)
    _ = firm.ann.send(Server.matters.backdate(id, Edit.of(march(1), march(0))))
    expect_no_undo(firm, id)
    firm.add_deadline(id, "Hearing", 30)
    expect_no_undo(firm, id)
    firm.strike_out(firm.lena, id, "Hearing")
    expect_no_undo(firm, id)
  })
}

test "neither a stranger nor someone who has left can undo anything" {
  with_brandt((firm, id) => {
    (bo, bo_id) = invited("Bo")
    firm.replan(id, firm.ann_id, 18)
    firm.lena.send(Server.people.disable(bo_id))
    senders = [anonymous(), bo, copy firm.ann]
    expect senders.map(it => it.post_call(Server.undo.latest(id, 2, "")).status())
      == [401, 401, 200]
  })
}

test "no undo gives a step to someone who has left, until their access is restored" {
  is_handed_over = each(true, false)
  with_brandt((firm, id) => {
    if not is_handed_over { firm.replan(id, firm.lena_id, 18) }
    firm.lena.send(Server.people.disable(firm.ann_id))
    expect firm.undo(firm.lena, id) fails e
      and e.message == "This can't be undone, since Ann no longer works in the office."

    firm.lena.send(Server.people.enable(firm.ann_id, Seen.of(1)))
    firm.undo(firm.lena, id)
    expect step_of(firm, id) == ("Ann", march(15), 0)
  })
}

// ## Deadlines

test "a deadline gets back its date or its words, and a tick from before that is refused" {
  with_brandt((firm, id) => {
    (bo, _) = invited("Bo")
    firm.add_deadline(id, "Hearing", 10)
    (before, ticked) = (firm.next(id), firm.deadline(id, "Hearing"))
    firm.change_deadline(firm.lena, id, terms("Hearing", 51), reason: "Adjourned")
    expect firm.ann.send(Server.agenda.today()).deadlines.is_empty()
    firm.undo(firm.lena, id)
    expect firm.ann.send(Server.agenda.today()).deadlines.map(it => copy it.deadline.terms)
      == [terms("Hearing", 10)]

    next = plan("File", firm.ann_id, march(8))
    report = Report { done_on: march(3), next, meets: [ticked] }
    expect firm.ann.send(Server.steps.finish(id, Seen.of(before.step), report)) fails e
      and e.message == "“Hearing” has been changed since you saw it. Check it, and try again."

    seen = firm.deadline(id, "Hearing")
    rewording = Edit.of(seen.terms, terms("Trial", 10))
    _ = firm.ann.send(Server.deadlines.change(id, Seen.of(seen), rewording, ""))
    firm.undo(bo, id)
    expect_no_undo(firm, id)
    expect firm.deadline(id, "Hearing").terms == terms("Hearing", 10)
    expect (firm.next(id).step, firm.next(id).silence) == (before.step, before.silence)
    expect marks(firm, id)[2..] == [("Lena", true), ("Lena", false), ("Ann", true), ("Bo", false)]
  })
}

test "anyone undoes the lawyer's easing of a deadline, and the others stay as they were" {
  with_hearing((firm, id) => {
    firm.add_deadline(id, "Reply", 20)
    hearing = firm.deadline(id, "Hearing")
    firm.change_deadline(firm.lena, id, terms("Reply", 40, warning: 3), reason: "Extended")
    firm.undo(firm.ann, id)
    expect firm.deadline(id, "Reply").terms == terms("Reply", 20)
    expect firm.deadline(id, "Hearing") == hearing
  })
}

test "an undo that makes a deadline later or shortens its warning takes the lawyer, and a reason" {
  slip =
    each(terms("Hearing", 29), terms("Hearing", 30, warning: 15), terms("Hearing", 31, warning: 15))
  with_hearing((firm, id) => {
    firm.change_deadline(firm.lena, id, slip, reason: "Moved")
    expect firm.undo(firm.ann, id, reason: "Wrong row") fails e and e.kind is :forbidden
    expect firm.undo(firm.lena, id, reason: " \u{200b}") fails e and e.message == "Give a reason."
    expect firm.deadline(id, "Hearing").terms == slip
    firm.undo(firm.lena, id, reason: "Wrong row")
    expect firm.deadline(id, "Hearing").terms == terms("Hearing", 30)
  })
}

// ## Through the page

fn latest_entry(tab: BrowserTab) -> List<Text> {
  tab.texts(css(".timeline > li:first-child > div > *"))
}

test "only the latest change offers an undo, which says what will come back" with test_tabs {
  in_firm(firm => {
    id = firm.open("Okafor", since: -8, due: 2)
    move_clock(48h)
    step = firm.next(id).step
    slip = Edit.of(step.plan, plan("Call the clerk", firm.lena_id, march(17)))
    _ = firm.lena.send(Server.steps.replan(id, Seen.of(step), slip))
    tab = firm.ann.open_tab("/matters/{id}")
    tab.click("Undo")
    expect tab.texts(css("dialog p, dialog label"))
      == ["The step goes back to “Call the client”, for Ann on Tue, Mar 2, never postponed."]
    tab.click("Undo the change")
    expect tab.texts(css("#next-step :is(.task, .owner, .badge)"))
      == ["Call the client", "Ann", "1 day overdue"]
    expect latest_entry(tab) == [
      "Ann undid the change to “Call the client”",
      "Now reads “Call the client”",
      "From Lena to Ann",
      "From Wed, Mar 17 to Tue, Mar 2",
    ]
    expect tab.texts(css(".is-undone :is(.headline, .badge)"))
      == ["Lena postponed “Call the client”", "Undone"]
    expect not tab.is_visible("Undo") and tab.count(css("dialog")) == 0
  })
}

test "an undo is refused if the matter changes while the question is open" with test_tabs {
  with_brandt((firm, id) => {
    for due in [18, 19] { firm.replan(id, firm.ann_id, due) }

    tab = firm.ann.open_tab("/matters/{id}")
    tab.click("Undo")
    firm.replan(id, firm.lena_id, 19)
    wait(5s)
    expect tab.has_text(css("dialog"), "for Ann on Thu, Mar 18, postponed once.")
    tab.click("Undo the change")
    expect tab.has_text(css("dialog"), too_late)
    expect step_of(firm, id) == ("Lena", march(19), 2)
  })
}

test "an undo whose reply is lost is made once" with test_tabs {
  with_brandt((firm, id) => {
    firm.replan(id, firm.ann_id, 18)
    tab = firm.ann.open_tab("/matters/{id}")
    tab.click("Undo")
    tab.set_network(:lost_reply(1))
    tab.click("Undo the change")
    wait(20s)
    expect firm.revision(id) == 3 and tab.count(css("dialog")) == 0
  })
}

test "an adjournment is undone with nothing typed, and the hearing is back on Today"
    with test_tabs {
  with_brandt((firm, id) => {
    firm.add_deadline(id, "Hearing", 10)
    firm.change_deadline(firm.lena, id, terms("Hearing", 51), reason: "Adjourned")
    tab = firm.lena.open_tab("/matters/{id}")
    tab.click("Undo")
    expect tab.texts(css("dialog p, dialog label"))
      == ["The deadline goes back to “Hearing”, due Wed, Mar 10, with a warning of 14 days."]
    tab.click("Undo the change")
    tab.visit("/")
    expect tab.texts(css("#deadlines .badge")) == ["7 days left"]
  })
}

test "where an undo would ease a deadline, the assistant is told so, and the lawyer is asked why"
    with test_tabs {
  with_hearing((firm, id) => {
    firm.change_deadline(firm.ann, id, terms("Hearing", 20))
    expect latest_entry(firm.ann.open_tab("/matters/{id}"))[2..] == [
      "Only the lawyer can undo this, since that moves the deadline later or shortens its warning.",
    ]

    tab = firm.lena.open_tab("/matters/{id}")
    tab.click("Undo")
    tab.type("Reason", "Wrong row")
    tab.click("Undo the change")
    expect latest_entry(tab) == [
      "Lena undid the change to the deadline “Hearing”",
      "From Sat, Mar 20 to Tue, Mar 30",
      "Reason: Wrong row",
    ]
  })
}

test "the handing over of a leaver's step says why it has no undo" with test_tabs {
  with_brandt((firm, id) => {
    firm.lena.send(Server.people.disable(firm.ann_id))
    expect latest_entry(firm.lena.open_tab("/matters/{id}"))[1..]
      == ["From Ann to Lena", "This can't be undone, since Ann no longer works in the office."]
  })
}
