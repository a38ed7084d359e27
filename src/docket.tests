import calls { Edit, Seen }
import test_tabs { BrowserTab, css }
import server/scenarios { anonymous, kill, move_clock, start }
import ./account { signed_in }
import ./agenda
import ./deadline { Terms }
import ./deadlines
import ./docket
import ./fixtures { in_firm, terms, with_hearing }
import ./people { invited }

with scenarios, test_tabs

fn shown(tab: BrowserTab, address: Str, part: Str) -> List<Text> {
  tab.visit(address)
  tab.texts(css(".deadlines {part}"))
}

test "a deadline comes onto Today with its warning, and stays once it's overdue, even under Mine" {
  with_hearing((firm, _) => {
    expect shown(firm.ann.open_tab("/"), "/deadlines", ":is(p, small, .when > *)") == [
      "Hearing",
      "Brandt · Next step: Draft the brief · Ann · Mon, Mar 15",
      "Tue, Mar 30",
      "27 days left",
    ]
    move_clock(24h * 12)
    expect firm.lena.open_tab("/").count(css("#deadlines")) == 0
    for (days, badge) in [(1, "14 days left"), (14, "Due today"), (1, "1 day overdue")] {
      move_clock(24h * days)
      tab = signed_in("lena").open_tab("/")
      tab.click("Mine")
      expect tab.texts(css("#deadlines .badge")) == [badge]
      expect tab.has_text(css(".summary"), "too quiet · 1 deadline")
    }
  })
}

test "a deadline is on Today for as long as it's before its matter's next step" {
  with_hearing((firm, id) => {
    tab = firm.ann.open_tab("/")
    for (due, is_too_quiet, is_listed) in [
      (30, true, false), (31, true, true), (22, false, false),
    ] {
      firm.replan(id, firm.ann_id, due)
      expect shown(tab, "/", "li").size == Int(is_listed)
      expect tab.is_visible("Comes before the next step.") == is_listed
      expect tab.count(css(".quiet-row")) == Int(is_too_quiet)
    }

    expect firm.deadline(id, "Hearing").terms == terms("Hearing", 30)
  })
}

test "Today follows a change of date or warning" {
  with_hearing((firm, id) => {
    tab = firm.ann.open_tab("/")
    firm.change_deadline(firm.ann, id, terms("Hearing", 25, warning: 30))
    expect shown(tab, "/", ".badge") == ["22 days left"]
    firm.change_deadline(firm.lena, id, terms("Hearing", 51, warning: 30), reason: "Adjourned")
    expect shown(tab, "/", "li").is_empty()
    expect shown(tab, "/deadlines", ".badge") == ["48 days left"]
    firm.strike_out(firm.lena, id, "Hearing")
    expect shown(tab, "/deadlines", "li").is_empty() and tab.count(css(".empty")) == 1
  })
}

test "the Deadlines screen has a heading for each month, however far off" {
  with_hearing((firm, id) => {
    for due in [396, 32, 31] { firm.add_deadline(id, "Filing", due) }

    last = Terms { words: "Lease ends", due: Date { year: 9999, month: 12, day: 31 } }
    firm.ann.send(Server.deadlines.add(id, last))
    expect firm.ann.open_tab("/deadlines").texts(css("h2, .when .date")) == [
      "March 2027", "Tue, Mar 30", "Wed, Mar 31", "April 2027", "Thu, Apr 1",
      "March 2028", "Mar 30, 2028", "December 9999", "Dec 31, 9999",
    ]
  })
}

test "deadlines keep their order through a restart, and their author can't reach them once he's left" {
  in_firm(firm => {
    move_clock(48h)
    (bo, bo_id) = invited("Bo")
    (silva, dunn, marsh) =
      (firm.open("Silva", due: 3), firm.open("Dunn", due: 3), firm.open("Marsh", due: 3))
    bo.send(Server.deadlines.add(silva, terms("Home study", 10)))
    bo.send(Server.deadlines.add(dunn, terms("Tax return", 10)))
    bo.send(Server.deadlines.add(dunn, terms("Annual report", 10)))
    bo.send(Server.deadlines.add(marsh, terms("Probate filing", 1)))
    firm.lena.send(Server.people.disable(bo_id))
    kill()
    start([])

    seen = firm.deadline(silva, "Home study")
    for outsider in [bo, anonymous()] {
      moving = Edit.of(seen.terms, terms("Home study", 2))
      expect [
        outsider.post_call(Server.docket.all()).status(),
        outsider.post_call(Server.agenda.today()).status(),
        outsider.post_call(Server.deadlines.add(silva, seen.terms)).status(),
        outsider.post_call(Server.deadlines.change(silva, Seen.of(seen), moving, "")).status(),
        outsider.post_call(Server.deadlines.strike_out(silva, Seen.of(seen), "Gone")).status(),
      ].all(it => it == 401)
    }

    tab = firm.ann.open_tab("/")
    for address in ["/", "/deadlines"] {
      expect shown(tab, address, ".wording")
        == ["Probate filing", "Tax return", "Annual report", "Home study"]
    }

    tab.click("Silva")
    expect tab.address() == "/matters/{silva}"
  })
}
