// Correcting the day that a matter was last worked on.
import calls { Edit, Seen }
import tasks
import test_tabs { css }
import server/scenarios { TestClient, becomes_true, move_clock }
import ./agenda
import ./closing { Reopening }
import ./fixtures { in_firm, march, plan }
import ./history
import ./matters
import ./steps { Report }

with scenarios

fn backdate(by: TestClient, id: Str, day: Int) {
  was = by.send(Server.matters.one(id)).silent_since
  _ = by.send(Server.matters.backdate(id, Edit.of(was, march(day))))
}

const only_earlier = "This day can only be moved earlier."
const finish_stands = "A step has been finished, so the silence counts from that."

test "the day moves earlier and never later, while no finished step stands" {
  in_firm(firm => {
    move_clock(48h)
    id = firm.open("Dunn LLC", since: 3, due: 10)
    step = firm.next(id).step
    backdate(firm.ann, id, -18)  // February 10
    next = firm.next(id)
    expect next.silence.days_so_far() == 21 and next.step == step
    expect firm.lena.send(Server.agenda.today()).too_quiet == [next]
    line = copy firm.lena.send(Server.history.of_matter(id)).lines[0]
    expect line.author == "Ann" and line.event == :backdated(march(3), march(-18))

    for person in [firm.ann, firm.lena] {
      expect backdate(person, id, -8) fails e and e.message == only_earlier
    }

    firm.finish(id, "File", done_on: 3)
    expect backdate(firm.ann, id, -27) fails e and e.message == finish_stands
    firm.take_back(firm.ann, id)
    expect firm.next(id).silence.since == march(-18)
    backdate(firm.ann, id, -27)
    expect firm.next(id).silence.days_so_far() == 30
  })
}

test "a closed matter's day can be corrected, unless a step was finished before the closing" {
  in_firm(firm => {
    (untouched, worked_on) = (firm.open("Okafor"), firm.open("Brandt"))
    firm.finish(worked_on, "File")
    for id in [untouched, worked_on] { firm.close(id) }
    backdate(firm.ann, untouched, -9)
    expect backdate(firm.lena, worked_on, -9) fails e and e.message == finish_stands

    reopening = Reopening { next: plan("Appeal", firm.ann_id, march(2)) }
    for id in [untouched, worked_on] {
      firm.lena.send(Server.closing.reopen(id, Seen.of(3), reopening))
    }

    expect firm.next(untouched).silence.days_so_far() == 10
    backdate(firm.ann, untouched, -10)
    expect backdate(firm.lena, worked_on, -9) fails e and e.message == finish_stands
  })
}

test "a correction that races a finish counts if it came first, and outlasts the take-back" {
  in_firm(firm => {
    id = firm.open("Okafor")
    seen = Seen.of(firm.next(id).step)
    report = Report { done_on: march(1), next: plan("File", firm.ann_id, march(2)) }
    simulate(only: [], () => {
      (status, _) = tasks.all(
        () => firm.lena.post_call(Server.matters.backdate(id, Edit.of(march(1), march(-9))))
          .status(),
        () => firm.ann.send(Server.steps.finish(id, seen, report)),
      )
      expect firm.next(id).silence.since == march(1)
      firm.take_back(firm.ann, id)
      expect (status, firm.next(id).silence.days_so_far()) is (200, 10) | (400, 0)
    })
  })
}

// ## Through the page

const correct = "Correct “last worked on”"

test "the form says beforehand that the day can't go later, and the history has both days"
    with test_tabs {
  in_firm(firm => {
    (id, is_closed) = (firm.open("Dunn LLC"), each(false, true))
    if is_closed { firm.close(id) }
    tab = firm.ann.open_tab("/matters/{id}")
    tab.click(correct)
    expect tab.has_text(css("dialog"), "Nobody can move it later")
    tab.type("Last worked on", "2027-03-02")
    tab.click("Save day")
    expect tab.texts(css(".form-error")) == [only_earlier]

    tab.type("Last worked on", "2027-02-10")
    expect tab.is_visible("That makes 19 days of silence so far. The limit is 14.")
    tab.click("Save day")
    expect tab.count(css("dialog")) == 0
    expect tab.texts(css(".timeline li:first-child div > *"))
      == ["Ann corrected the day it was last worked on", "From Mon, Mar 1 to Wed, Feb 10"]
    expect tab.is_visible(
      if is_closed { "Last worked on Wed, Feb 10" } else { "Already 5 days over its limit." }
    )
  })
}

test "a correction isn't offered once a step is finished, and an open form says so" with test_tabs {
  in_firm(firm => {
    id = firm.open("Dunn LLC", since: -3)
    tab = firm.lena.open_tab("/matters/{id}")
    tab.click(correct)
    tab.type("Last worked on", "2027-02-10")
    firm.finish(id, "File")
    expect becomes_true(5s, () => tab.has_text(css("dialog"), "A step has now been finished."))
    expect tab.is_disabled("Save day")
    tab.click("Cancel")
    expect not tab.is_visible(correct)
  })
}

test "the earliest day that can be typed is still shown" with test_tabs {
  in_firm(firm => {
    tab = firm.ann.open_tab("/matters/{firm.open("Dunn LLC")}")
    tab.click(correct)
    tab.type("Last worked on", "1000-01-01")
    tab.click("Save day")
    tab.click("Today")
    expect tab.texts(css(".key-so-far")) == ["Silent 375,163 days so far"]
  })
}
