import tasks
import test_tabs { css }
import server/scenarios { wait }
import ./closing { Reopening }
import ./fixtures { in_firm, march, plan, terms, with_brandt, with_hearing }
import ./deadlines

with scenarios

test "adding, changing and striking out a deadline leave the step and the silence alone" {
  with_hearing((firm, id) => {
    before = firm.next(id)
    expect before.step.plan == plan("Draft the brief", firm.ann_id, march(15))
    expect before.silence.days_so_far() == 2 and not before.silence.is_too_long()
    expect firm.deadline(id, "Hearing").terms.warning == 14

    firm.add_deadline(id, "Answer due", -400)
    firm.change_deadline(firm.lena, id, terms("Hearing", 90), reason: "Adjourned")
    firm.strike_out(firm.lena, id, "Hearing")
    expect (firm.next(id).step, firm.next(id).silence) == (before.step, before.silence)
    expect firm.revision(id) == 5
  })
}

test "anyone brings a deadline forward, and only the lawyer eases one, with a reason"
    with test_tabs {
  with_hearing((firm, id) => {
    firm.change_deadline(firm.ann, id, terms("Hearing", 25, warning: 30))
    for (due, warning) in [(30, 30), (26, 30), (25, 29), (24, 29), (26, 365)] {
      eased = terms("Hearing", due, warning: warning)
      expect firm.change_deadline(firm.ann, id, eased, reason: "Adjourned") fails e
        and e.kind is :forbidden
      expect firm.change_deadline(firm.lena, id, eased) fails e and e.message == "Give a reason."
    }

    expect firm.strike_out(firm.ann, id, "Hearing") fails e and e.kind is :forbidden
    adjourned = terms("Hearing", 51, warning: 30)
    for blank in ["", " \u{200b}"] {
      expect firm.change_deadline(firm.lena, id, adjourned, reason: blank) fails e
        and e.message == "Give a reason."
      expect firm.strike_out(firm.lena, id, "Hearing", reason: blank) fails e
        and e.message == "Give a reason."
    }

    firm.change_deadline(firm.ann, id, terms("Hearing", 25, warning: 30))
    expect firm.revision(id) == 3
    firm.change_deadline(firm.lena, id, adjourned, reason: "Adjourned")
    firm.strike_out(firm.lena, id, "Hearing")
    expect firm.ann.open_tab("/matters/{id}").texts(css(".timeline li:not(:last-child) div > *"))
      == [
        "Lena struck out the deadline “Hearing”",
        "It was due Tue, Apr 20.",
        "Reason: Settled",
        "Lena changed the deadline “Hearing”",
        "From Thu, Mar 25 to Tue, Apr 20",
        "Reason: Adjourned",
        "Ann changed the deadline “Hearing”",
        "From Tue, Mar 30 to Thu, Mar 25",
        "Warning: from 14 to 30 days",
        "Ann added the deadline “Hearing”",
        "Due Tue, Mar 30, with a warning of 14 days.",
      ]
  })
}

test "a deadline needs words that show, and a warning of 0 to 365 days" {
  with_hearing((firm, id) => {
    body = firm.ann.new_call(Server.deadlines.add(id, terms("Trial", 30, warning: 77))).body
    for (was, now, status) in [
      (`"Trial"`, `" "`, 400),
      ("Trial", "\u{200b}", 400),
      (":77", ":366", 400),
      (":77", ":-1", 400),
      (":77", ":365", 200),
      (":77", ":0", 200),
    ] {
      expect firm.ann.post("/_calls/deadlines/add", body.replace(was, now)).status() == status
    }

    seen = firm.deadline(id, "Hearing")
    blanking = Edit.of(seen.terms, terms("\u{200b}", 30))
    expect firm.ann.send(Server.deadlines.change(id, Seen.of(seen), blanking, "")) fails e
      and e.message == "Say what the deadline is."
  })
}

test "an out-of-date screen can't change or strike out a deadline, even one that was changed back" {
  with_hearing((firm, id) => {
    var seen = firm.deadline(id, "Hearing")
    var why = "“Hearing” has been changed since you saw it. Check it, and try again."
    firm.change_deadline(firm.ann, id, terms("Hearing", 25))
    match each(1, 2, 3) {
      1 => {}
      2 => firm.change_deadline(firm.lena, id, terms("Hearing", 30), reason: "Mistyped")
      else => {
        firm.strike_out(firm.lena, id, "Hearing")
        seen = firm.deadline(id, "Hearing")
        why = "“Hearing” has been struck out."
      }
    }

    moving = Edit.of(seen.terms, terms("Hearing", 20))
    expect firm.lena.send(Server.deadlines.change(id, Seen.of(seen), moving, "")) fails e
      and e.message == why
    expect firm.lena.send(Server.deadlines.strike_out(id, Seen.of(seen), "Settled")) fails e
      and e.message == why
  })
}

test "a matter isn't closed while a deadline is pending, and takes none once it is" {
  in_firm(firm => {
    id = firm.open("Nguyen")
    firm.add_deadline(id, "Option expires", 93)
    firm.add_deadline(id, "Notice due", 32)
    for words in ["Notice due", "Option expires"] {
      expect firm.close(id) fails e and e.message.starts_with("“{words}” is still pending.")
      firm.strike_out(firm.lena, id, words)
    }

    firm.close(id)
    expect firm.add_deadline(id, "Trial", 40) fails e
      and e.message == "This matter has been closed."
    reopening = Reopening { next: plan("Appeal", firm.ann_id, march(2)) }
    firm.lena.send(Server.closing.reopen(id, Seen.of(firm.revision(id)), reopening))
    expect firm.outcomes(id) == [:struck_out, :struck_out]
  })
}

test "if a matter is closed just as a deadline is added, exactly one of those happens" {
  in_firm(firm => {
    id = firm.open("Nguyen")
    seen = Seen.of(firm.next(id).step)
    simulate(only: [], () => {
      statuses = tasks.all(
        () => firm.lena.post_call(Server.closing.close(id, seen, "")).status(),
        () => firm.ann.post_call(Server.deadlines.add(id, terms("Trial", 40))).status(),
      )

      expect (statuses, firm.outcomes(id).size) is ((200, 400), 0) | ((400, 200), 1)
    })
  })
}

// ## Through the page

test "a matter's screen adds, changes and strikes out deadlines, and lists the settled ones last"
    with test_tabs {
  with_hearing((firm, id) => {
    ann = firm.ann.open_tab("/matters/{id}")
    ann.click("Add a deadline")
    expect ann.value("Warning, in days") == "14"
    ann.type("Deadline", "Answer due")
    ann.type("Date", "2027-03-01")
    ann.click("Add deadline")
    rows = css(".wording, .deadlines .badge")
    expect ann.texts(rows) == ["Answer due", "2 days overdue", "Hearing", "27 days left"]
    expect not ann.is_visible("Strike out Hearing")

    ann.click("Change Hearing")
    ann.type("Deadline", "Trial")
    ann.type("Date", "2027-03-31")
    ann.click("Save deadline")
    expect ann.is_visible("Only the lawyer can move a deadline later or shorten its warning.")
    ann.type("Date", "2027-03-25")
    ann.click("Save deadline")
    expect ann.is_visible("Now reads “Trial”")

    firm.finish(id, "File", done_on: 2, meets: ["Answer due"])
    lena = firm.lena.open_tab("/matters/{id}")
    lena.click("Change Trial")
    lena.type("Date", "2027-04-20")
    lena.click("Save deadline")
    expect lena.texts(css(".field-error")) == ["Give a reason."]
    lena.type("Reason", "Adjourned")
    lena.click("Save deadline")
    expect lena.texts(rows) == ["Trial", "48 days left", "Answer due", "Met late on Tue, Mar 2"]

    lena.click("Strike out Trial")
    lena.type("Reason", "Settled")
    lena.click("Strike it out")
    expect lena.texts(rows) == ["Answer due", "Met late on Tue, Mar 2", "Trial", "Struck out"]
  })
}

test "a change that's overtaken is refused with the reason, and keeps what was typed"
    with test_tabs {
  with_hearing((firm, id) => {
    tab = firm.lena.open_tab("/matters/{id}")
    tab.click("Change Hearing")
    tab.type("Date", "2027-04-20")
    tab.type("Reason", "Adjourned")
    tab.set_network(:late_request(5s), only: "/_calls/deadlines/change")
    tab.click("Save deadline")
    is_met = each(false, true)
    if is_met {
      firm.finish(id, "File", meets: ["Hearing"])
    } else {
      firm.change_deadline(firm.ann, id, terms("Hearing", 25))
    }

    wait(20s)
    expect tab.has_text(
      css(".form-error"),
      if is_met { "has already been met" } else { "has been changed since" },
    )
    expect tab.value("Reason") == "Adjourned" and tab.value("Date") == "2027-04-20"
    expect tab.is_disabled("Save deadline") == is_met and firm.revision(id) == 3
  })
}

test "a form for a new deadline keeps its words, and says so, if the matter is closed"
    with test_tabs {
  with_brandt((firm, id) => {
    tab = firm.ann.open_tab("/matters/{id}")
    tab.click("Add a deadline")
    tab.type("Deadline", "Hearing")
    firm.close(id)
    wait(5s)
    expect tab.is_visible("This matter has been closed. This form can no longer be sent.")
    expect tab.value("Deadline") == "Hearing" and tab.is_disabled("Add deadline")
  })
}

test "a form for changing a deadline keeps its words, and says so, if that's struck out"
    with test_tabs {
  with_hearing((firm, id) => {
    tab = firm.ann.open_tab("/matters/{id}")
    tab.click("Change Hearing")
    tab.type("Deadline", "Trial")
    firm.strike_out(firm.lena, id, "Hearing")
    wait(5s)
    expect tab.is_visible("This deadline has been struck out. This form can no longer be sent.")
    expect tab.value("Deadline") == "Trial" and tab.is_disabled("Save deadline")
  })
}

test "a deadline that's met and put back while its form is open is struck out at the second press"
    with test_tabs {
  with_hearing((firm, id) => {
    tab = firm.lena.open_tab("/matters/{id}")
    tab.click("Strike out Hearing")
    tab.type("Reason", "Settled")
    firm.finish(id, "File", done_on: 3, meets: ["Hearing"])
    wait(5s)
    expect tab.texts(css(".too-late"))
      == ["This deadline has been met. This form can no longer be sent."]

    firm.take_back(firm.ann, id)
    wait(5s)
    expect tab.count(css(".too-late")) == 0 and tab.value("Reason") == "Settled"
    tab.click("Strike it out")
    expect tab.count(css(".form-error")) == 1 and firm.outcomes(id) == [:pending]
    tab.click("Strike it out")
    expect firm.outcomes(id) == [:struck_out]
  })
}
