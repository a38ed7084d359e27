import test_tabs { BrowserTab, css }
import server/scenarios { move_clock, wait }
import ./fixtures { details, in_firm, march, plan, with_brandt }

with scenarios

test "a matter's first step can't be a stranger's" {
  in_firm(firm => {
    next = plan("Call", "nobody", march(2))
    opening = Opening { details: details("Okafor"), last_worked_on: march(1), next }
    expect firm.ann.send(Server.matters.open(opening)) fails e
      and e.message == "Choose someone who works in the office."
  })
}

// ## Through the page

fn fill_in_opening(tab: BrowserTab) {
  tab.type("File label", "Okafor estate")
  tab.type("Longest silence, in days", "10")
  tab.type("Last worked on", "2027-02-25")
  tab.click("Check for a reply")
}

test "the assistant opens an old file, and is warned of a step that comes too late" with test_tabs {
  in_firm(firm => {
    tab = firm.ann.open_tab("/new")
    fill_in_opening(tab)
    tab.type("Owner", firm.lena_id)
    tab.click("Last day within the limit")
    expect tab.value("Date") == "2027-03-07"
    expect tab.is_visible("That makes 10 days of silence, within the limit of 10.")
    tab.click("In two weeks")
    expect tab.has_text(css(".forecast"), "18 days of silence, 8 over the limit of 10.")
    tab.click("Open matter")

    expect tab.texts(css("h1, .task, .owner, .due, .outlook")) == [
      "Okafor estate",
      "Check for a reply",
      "Lena",
      "Mon, Mar 15",
      "The next step comes 8 days too late.",
    ]
    expect tab.texts(css("#silence dd")) == ["Thu, Feb 25", "Sun, Mar 7"]
    expect tab.texts(css(".silence small span"))
      == ["Limit 10 days", "Silent 4 days so far", "14 more until the next step"]
    widths =
      [".so-far", ".allowed", ".planned"].map(part => tab.attribute(css(part), "style") else "")
    expect widths == ["width: 22%;", "width: 55%;", "width: 100%;"]
    expect tab.attribute(css(".limit i:first-child"), "style") == "flex-grow: 55;"
    expect tab.attribute(css(".limit i:last-child"), "style") == "flex-grow: 45;"
  })
}

test "each mistake in a new matter is explained at its field" with test_tabs {
  in_firm(firm => {
    _ = firm.open("Brandt lease")
    tab = firm.ann.open_tab("/new")
    for (field, typed, message) in [
      ("File label", "brandt lease", "Another matter, open or closed, has that label."),
      ("Longest silence, in days", "0", "Enter a number of days from 1 to 365."),
      ("Last worked on", "2027-03-02", "That day hasn't come yet."),
      ("Next step", " ", "Say what happens next, in up to 200 characters."),
      ("Date", "2027-02-28", "Choose today or a later date."),
    ] {
      fill_in_opening(tab)
      tab.click("Tomorrow")
      tab.type(field, typed)
      tab.click("Open matter")
      expect tab.texts(css(".field-error")) == [message] and tab.is_focused(field)
    }
  })
}

test "the assistant corrects a label, but only the lawyer changes a limit" with test_tabs {
  in_firm(firm => {
    (id, _) = (firm.open("Okafro", since: -19), firm.open("Brandt"))
    longer = Edit.of(details("Okafro"), details("Okafro", limit: 90))
    expect firm.ann.send(Server.matters.edit_details(id, longer)) fails e
      and e.message == "Only the lawyer can change a matter's limit."

    ann = firm.ann.open_tab("/matters/{id}")
    ann.click("Edit")
    expect ann.is_disabled("Longest silence, in days")
    ann.type("File label", "BRANDT")
    ann.click("Save matter")
    expect ann.texts(css(".field-error")) == ["Another matter, open or closed, has that label."]
    ann.type("File label", "Okafor")
    ann.click("Save matter")

    lena = firm.lena.open_tab("/matters/{id}")
    lena.click("Edit")
    lena.type("Longest silence, in days", "30")
    lena.click("Save matter")
    expect lena.texts(css(".silence small span")) == ["Limit 30 days", "Silent 20 days so far"]
    expect lena.texts(css(".timeline li:not(:last-child) div > *")) == [
      "Lena edited the matter",
      "Limit: from 14 to 30 days",
      "Ann edited the matter",
      "Label: from “Okafro” to “Okafor”",
    ]
  })
}

test "the history has each detail that an edit changed" with test_tabs {
  with_brandt((firm, id) => {
    (tab, latest) = (firm.lena.open_tab("/matters/{id}"), css(".timeline li:first-child div small"))
    tab.click("Edit")
    tab.type("About (optional)", "Lease dispute")
    tab.click("Save matter")
    expect tab.texts(latest) == ["Added a description"]

    tab.click("Edit")
    tab.type("File label", "Brandt lease")
    tab.type("Longest silence, in days", "30")
    tab.type("About (optional)", "Eviction")
    tab.click("Save matter")
    expect tab.texts(latest) == [
      "Label: from “Brandt” to “Brandt lease”",
      "Limit: from 21 to 30 days",
      "The description was “Lease dispute”",
    ]
  })
}

test "the table lists open and closed matters apart, and sorts and searches them" with test_tabs {
  in_firm(firm => {
    tab = firm.ann.open_tab("/matters")
    expect tab.has_text(css("main"), "No matters are open.")
    _ = firm.open("Okafor", since: -8, due: 9)
    firm.replan(firm.open("Brandt", limit: 30, since: -10), firm.lena_id, 2)
    firm.close(firm.open("Abara"))
    tab.reload()
    expect tab.texts(css("[role=tab]")) == ["Open (2)", "Closed (1)"]
    expect tab.texts(css("tbody .row-link, tbody .date, tbody .silence span, tbody .standing")) == [
      "Brandt", "Tomorrow", "Limit 30 days", "Silent 11 days so far", "1 more until the next step",
      "Within limit",
      "Okafor", "Tue, Mar 9", "Limit 14 days", "Silent 9 days so far", "8 more until the next step",
      "Too quiet",
    ]

    tab.click("Silence")
    expect tab.texts(css(".row-link")) == ["Okafor", "Brandt"]
    tab.type(css("input[type=search]"), "lena")
    wait(1s)
    expect tab.texts(css(".row-link")) == ["Brandt"]
    tab.click("Closed (1)")
    expect tab.texts(css("tbody .row-link, tbody .date")) == ["Abara", "Mar 1, 2027"]
  })
}

test "the matter that was closed last is listed first" with test_tabs {
  in_firm(firm => {
    (first, second) = (firm.open("Abara"), firm.open("Brandt"))
    firm.close(first)
    move_clock(24h)
    firm.close(second)
    expect firm.ann.open_tab("/matters?shelf=closed").texts(css(".row-link")) == ["Brandt", "Abara"]
  })
}
