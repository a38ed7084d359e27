import tasks
import test_tabs { css }
import server/scenarios
import ./closing { Reopening }
import ./fixtures { in_firm, march, plan, terms, with_hearing }
import ./deadlines

with scenarios

test "adding, changing and striking out a deadline leave the step and the silence alone" {
  with_hearing((firm, id) => {
    before = firm.next(id)
    expect before.step.plan == plan("Draft the brief", firm.ann_id, march(15))
    expect before.silence.days_so_far() == 2 and not before.silence.is_too_long()
    expect firm.deadline(id, "Hearing").terms.warning == 14

    firm.add_deadline(id, "Answer due", -400)
    firm.change_deadline(firm.lena, id, terms("Hearing", 90), reason: "Adjourned")
    firm.strike_out(firm.lena, id, "Hearing")
    expect (firm.next(id).step, firm.next(id).silence) == (before.step, before.silence)
    expect firm.revision(id) == 5
  })
}

test "anyone brings a deadline forward, and only the lawyer eases one, with a reason"
    with test_tabs {
  with_hearing((firm, id) => {
    firm.change_deadline(firm.ann, id, terms("Hearing", 25, warning: 30))
    for (due, warning) in [(30, 30), (26, 30), (25, 29), (24, 29), (26, 365)] {
      eased = terms("Hearing", due, warning: warning)
      expect firm.change_deadline(firm.ann, id, eased, reason: "Adjourned") fails e
        and e.kind is :forbidden
      expect firm.change_deadline(firm.lena, id, eased) fails e and e.message == "Give a reason."
    }

    expect firm.strike_out(firm.ann, id, "Hearing") fails e and e.kind is :forbidden
    adjourned = terms("Hearing", 51, warning: 30)
    for blank in ["", " \u{200b}"] {
      expect firm.change_deadline(firm.lena, id, adjourned, reason: blank) fails e
        and e.message == "Give a reason."
      expect firm.strike_out(firm.lena, id, "Hearing", reason: blank) fails e
        and e.message == "Give a reason."
    }

    firm.change_deadline(firm.ann, id, terms("Hearing", 25, warning: 30))
    expect firm.revision(id) == 3
    firm.change_deadline(firm.lena, id, adjourned, reason: "Adjourned")
    firm.strike_out(firm.lena, id, "Hearing")
    expect firm.ann.open_tab("/matters/{id}").texts(css(".timeline li:not(:last-child) div > *"))
      == [
        "Lena struck out the deadline “Hearing”",
        "It was due Tue, Apr 20.",
        "Reason: Settled",
        "Lena changed the deadline “Hearing”",
        "From Thu, Mar 25 to Tue, Apr 20",
        "Reason: Adjourned",
        "Ann changed the deadline “Hearing”",
        "From Tue, Mar 30 to Thu, Mar 25",
        "Warning: from 14 to 30 days",
        "Ann added the deadline “Hearing”",
        "Due Tue, Mar 30, with a warning of 14 days.",
      ]
  })
}

test "a deadline needs words that show, and a warning of 0 to 365 days" {
  with_hearing((firm, id) => {
    body = firm.ann.new_call(Server.deadlines.add(id, terms("Trial", 30, warning: 77))).body
    for (was, now, status) in [
      (`"Trial"`, `" "`, 400),
      ("Trial", "\u{200b}", 400),
      (":77", ":366", 400),
      (":77", ":-1", 400),
      (":77", ":365", 200),
      (":77", ":0", 200),
    ] {
      expect firm.ann.post("/_calls/deadlines/add", body.replace(was, now)).status() == status
    }

    seen = firm.deadline(id, "Hearing")
    blanking = Edit.of(seen.terms, terms("\u{200b}", 30))
    expect firm.ann.send(Server.deadlines.change(id, Seen.of(seen), blanking, "")) fails e
      and e.message == "Say what the deadline is."
  })
}

test "an out-of-date screen can't change or strike out a deadline, even one that was changed back" {
  with_hearing((firm, id) => {
    var seen = firm.deadline(id, "Hearing")
    var why = "“Hearing” has been changed since you saw it. Check it, and try again."
    firm.change_deadline(firm.ann, id, terms("Hearing", 25))
    match each(1, 2, 3) {
      1 => {}
      2 => firm.change_deadline(firm.lena, id, terms("Hearing", 30), reason: "Mistyped")
      else => {
        firm.strike_out(firm.lena, id, "Hearing")
        seen = firm.deadline(id, "Hearing")
        why = "“Hearing” has been struck out."
      }
    }

    moving = Edit.of(seen.terms, terms("Hearing", 20))
    expect firm.lena.send(Server.deadlines.change(id, Seen.of(seen), moving, "")) fails e
      and e.message == why
    expect firm.lena.send(Server.deadlines.strike_out(id, Seen.of(seen), "Settled")) fails e
      and e.message == why
  })
}

test "a matter isn't closed while a deadline is pending, and takes none once it is" {
  in_firm(firm => {
    id = firm.open("Nguyen")
    firm.add_deadline(id, "Option expires", 93)
    firm.add_deadline(id, "Notice due", 32)
    for words in ["Notice due", "Option expires"] {
      expect firm.close(id) fails e and e.message.starts_with("“{words}” is still pending.")
      firm.strike_out(firm.lena, id, words)
    }

    firm.close(id)
    expect firm.add_deadline(id, "Trial", 40) fails e
      and e.message == "This matter has been closed."
    reopening = Reopening { next: plan("Appeal", firm.ann_id, march(2)) }
    firm.lena.send(Server.closing.reopen(id, Seen.of(firm.revision(id)), reopening))
    expect firm.outcomes(id) == [:struck_out, :struck_out]
  })
}

test "if a matter is closed just as a deadline is added, exactly one of those happens" {
  in_firm(firm => {
    id = firm.open("Nguyen")
    seen = Seen.of(firm.next(id).step)
    simulate(only: [], () => {
      statuses = tasks.all(
        () => firm.lena.post_call(Server.closing.close(id, seen, "")).status(),
        () => firm.ann.post_call(Server.deadlines.add(id, terms("Trial", 40))).status(),
      )

      expect (statuses, firm.outcomes(id).size) is ((200, 400), 0) | ((400, 200), 1)
    })
  })
}
