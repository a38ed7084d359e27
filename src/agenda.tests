import test_tabs { BrowserTab, css }
import server/scenarios { becomes_true, move_clock, wait }
import ./fixtures { Firm, in_firm }

with scenarios

fn labels(tab: BrowserTab, section: Str) -> List<Text> { tab.texts(css("#{section} li a")) }

// One matter is on each side of each boundary. Today is March 3.
fn open_matters(firm: Firm) {
  _ = firm.open("Overdue", due: 1)
  _ = firm.open("Lapsed", limit: 10, since: -8, due: 2)
  _ = firm.open("At its limit", limit: 2, due: 3)
  firm.replan(firm.open("Lena's", due: 3), firm.lena_id, 3)
  _ = firm.open("A day late", limit: 8, due: 10)
  _ = firm.open("Just in time", limit: 10, due: 11)
  _ = firm.open("Far off", limit: 30, due: 400)
  firm.close(firm.open("Closed", since: -50))
  move_clock(48h)
}

test "each open matter is in the lists where it belongs, most pressing first" with test_tabs {
  in_firm(firm => {
    open_matters(firm)
    tab = firm.lena.open_tab("/")
    expect tab.texts(css("h1, .summary"))
      == ["Wednesday, March 3, 2027", "7 open matters · 2 due today · 2 overdue · 3 too quiet"]
    expect labels(tab, "due") == ["Overdue", "Lapsed", "At its limit", "Lena's"]
    expect tab.texts(css("#due .owner")) == ["Ann", "Ann", "Ann", "Lena"]
    expect tab.texts(css(".due")) == ["2 days overdue", "1 day overdue", "Wed, Mar 10"]
    expect tab.texts(css("li:has(.last-day) a")) == ["At its limit"]
    expect labels(tab, "coming-up") == ["A day late"]
    expect labels(tab, "too-quiet") == ["Lapsed", "A day late", "Far off"]
    expect tab.texts(css(".outlook")) == [
      "Already 1 day over its limit.",
      "The next step comes 1 day too late.",
      "The next step comes 369 days too late.",
    ]
    expect tab.texts(css(".plan small"))
      == ["Ann · 1 day overdue", "Ann · Wed, Mar 10", "Ann · Apr 3, 2028"]
  })
}

test "Mine narrows the steps, and never the matters that are too quiet" with test_tabs {
  in_firm(firm => {
    open_matters(firm)
    tab = firm.lena.open_tab("/")
    tab.click("Mine")
    tab.reload()
    expect labels(tab, "due") == ["Lena's"] and labels(tab, "coming-up").is_empty()
    expect labels(tab, "too-quiet").size == 3
  })
}

test "a new office is told what to do first" with test_tabs {
  in_firm(firm => {
    (lena, ann) = (firm.lena.open_tab("/"), firm.ann.open_tab("/"))
    expect ann.is_visible("No matters are open. Open one, and its steps will be listed here.")
    expect lena.is_visible("set the office's time zone")
      and not ann.is_visible("set the office's time zone")
  })
}

test "a screen that's left open moves on to the next day" with test_tabs {
  in_firm(firm => {
    _ = firm.open("Okafor", limit: 5, since: -4)
    tab = firm.ann.open_tab("/")
    expect labels(tab, "too-quiet").is_empty()
    move_clock(24h)
    expect becomes_true(10s, () => labels(tab, "too-quiet") == ["Okafor"])
    expect tab.texts(css(".due")) == ["1 day overdue"]
  })
}

test "moving a step up, or finishing one, clears the warning on both people's screens"
    with test_tabs {
  in_firm(firm => {
    _ = firm.open("Okafor", since: -20)
    _ = firm.open("Brandt", due: 20)
    (lena, ann) = (firm.lena.open_tab("/"), firm.ann.open_tab("/"))
    ann.click("Move up the step for Brandt")
    ann.click("Last day within the limit")
    ann.click("Save step")
    expect becomes_true(5s, () => labels(lena, "too-quiet") == ["Okafor"])

    wait(1s)
    ann.click("Postpone or reassign the step for Okafor")
    ann.click("Tomorrow")
    ann.click("Save step")
    expect labels(ann, "due").is_empty() and labels(ann, "too-quiet") == ["Okafor"]

    wait(3s)
    lena.click("End the silence of Okafor")
    lena.click("Check for a reply")
    lena.click("In a week")
    lena.click("Finish and plan next")
    expect becomes_true(5s, () => labels(ann, "too-quiet").is_empty())
    expect ann.texts(css("#coming-up .task")) == ["Check for a reply"]
  })
}

test "Done today has only what was done today and still stands, newest first" with test_tabs {
  in_firm(firm => {
    ids = ["Abara", "Brandt", "Castellano", "Duarte"].map(label => firm.open(label, since: -5))
    firm.finish(ids[0], "File")
    firm.finish(ids[1], "File", done_on: 0)
    firm.finish(ids[2], "File")
    firm.take_back(firm.ann, ids[2])
    wait(1s)
    firm.finish(ids[3], "File")
    firm.close(ids[3])
    tab = firm.lena.open_tab("/")
    expect tab.texts(css("#done small")) == ["Duarte · Ann", "Abara · Ann"]
    expect tab.has_text(css("#done"), "Call the client") and not tab.has_text(css("#done"), "File")
    move_clock(24h)
    expect becomes_true(10s, () => not tab.is_visible("Done today"))
  })
}
