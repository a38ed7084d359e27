// Finding a matter, with Find or with the search on the Matters screen.
import test_tabs { BrowserTab, css }
import server/scenarios { wait }
import ./fixtures { in_firm, with_brandt }

with scenarios, test_tabs

fn offered(tab: BrowserTab, typed: Str) -> List<Text> {
  tab.click("Find a matter")
  tab.type(css("dialog input"), typed)
  options = tab.texts(css("[role=option]"))
  tab.press("escape")
  options
}

fn searched(tab: BrowserTab, typed: Str) -> List<Text> {
  tab.type(css("input[type=search]"), typed)
  wait(1s)
  tab.texts(css(".row-link"))
}

test "a matter is found by part of its label, even if it's closed" {
  in_firm(firm => {
    (_, id) = (firm.open("2026-114 Okafor"), firm.open("2025-031 Brandt"))
    firm.close(id)
    tab = firm.ann.open_tab("/")
    tab.click("Find a matter")
    tab.type(css("dialog input"), "bran")
    expect tab.texts(css("[role=option]")) == ["2025-031 Brandt (closed)"]
    tab.press("enter")
    expect tab.address() == "/matters/{id}" and tab.count(css("dialog")) == 0
  })
}

test "a short file number is found, though many others contain it" {
  in_firm(firm => {
    for number in [5, 15, 25, 35, 45, 105, 115, 125, 135, 145, 150] { _ = firm.open("{number}") }
    tab = firm.ann.open_tab("/")
    tab.click("Find a matter")
    tab.type(css("dialog input"), "5")
    tab.press("enter")
    expect tab.texts(css("h1")) == ["5"]
  })
}

test "a label with an invisible or a Cyrillic character is found by its plain spelling" {
  label = each("Oka\u{200b}for estate", "Okafor\u{2060} estate", "\u{41e}kafor estate")
  in_firm(firm => {
    (_, id) = (firm.open("Okafor estate appeal"), firm.open(label))
    _ = firm.open("Café")
    tab = firm.ann.open_tab("/matters")
    expect offered(tab, "Okafor estate") == [label, "Okafor estate appeal"]
    expect offered(tab, "kafor").has(label) and offered(tab, "cafe") == ["Café"]
    expect searched(tab, "Okafor estate").has(label) and searched(tab, "cafe") == ["Café"]

    firm.close(id)
    tab.visit("/matters?shelf=closed")
    expect searched(tab, "Okafor estate") == [label] and searched(tab, "cafe").is_empty()
    expect offered(tab, "Okafor estate") == ["{label} (closed)", "Okafor estate appeal"]
  })
}

test "the Matters screen takes each word by itself, and Find takes them as one piece of a label" {
  okafor = "\u{41e}kafor estate"
  with_brandt((firm, _) => {
    _ = firm.open(okafor, due: 3)
    tab = firm.ann.open_tab("/matters")
    for typed in ["okafor client", "estate okafor", "okafor ann"] {
      expect searched(tab, typed) == [okafor]
    }

    for typed in ["okafor brief", "okafor lena"] { expect searched(tab, typed).is_empty() }

    expect searched(tab, "brief") == ["Brandt"]
    expect offered(tab, "okafor estate") == [okafor]
    tab.click("Find a matter")
    for typed in ["estate okafor", "brief"] {
      tab.type(css("dialog input"), typed)
      expect tab.is_visible("No matter has that in its label.")
    }
  })
}

test "a Greek nu is found by a v or an n, and Find offers every matter until something is typed" {
  ivan = "I\u{3bd}an"
  with_brandt((firm, _) => {
    _ = firm.open(ivan, due: 3)
    tab = firm.ann.open_tab("/matters")
    expect offered(tab, "") == ["Brandt", ivan]
    for typed in ["ivan", "inan"] {
      expect offered(tab, typed) == [ivan] and searched(tab, typed) == [ivan]
    }
  })
}

// The parts of one label, each in spellings that count as the same.
const parts: List<List<Text>> = [
  ["O", "o", "\u{41e}", "\u{3bf}", "\u{200e} O"],
  ["'", "\u{2019}", "\u{2bc}"],
  ["Br", "\u{412}R", "b\u{200b}r", "B\u{ad}r"],
  ["ë", "e\u{308}", "\u{451}", "\u{401}"],
  ["v", "V", "\u{3bd}"],
  [" ", "  ", "\u{a0}", "\u{2060} ", " \u{200b} ", "\u{3000}"],
  ["\"", "\u{201c}", "\u{201e}"],
  ["ß", "ss", "SS", "\u{455}\u{405}"],
  ["\"", "\u{201d}"],
  ["-", "\u{2011}", "\u{2212}"],
  ["14", "1\u{fe0f}4", "14\u{a0}"],
]

fn spelling(picks: [u8]) -> Text {
  List.filled_by(parts.size, i => copy parts[i][Int(picks[i]) % parts[i].size]).join("")
}

test "whatever is refused as taken finds that matter, however each is spelled" (
  saved: [u8; 11],
  tries: [[u8; 11]; 2],
  is_closed: Bool,
) {
  set_time_limit(2m)
  in_firm(firm => {
    (id, _) = (firm.open(spelling(saved)), firm.open("Brandt"))
    _ = firm.open("A. {spelling(tries[0])}")  // This contains it, and would be listed before it.
    if is_closed { firm.close(id) }
    tab = firm.ann.open_tab("/")
    for typed in tries.map(it => spelling(it)) {
      expect firm.open(typed) fails e and e.message.starts_with("Another matter")
      tab.visit(if is_closed { "/matters?shelf=closed" } else { "/matters" })
      expect searched(tab, typed).size == if is_closed { 1 } else { 2 }
      expect tab.count(css("a[href='/matters/{id}']")) == 1

      tab.click("Find a matter")
      tab.type(css("dialog input"), typed)
      tab.press("enter")
      expect tab.address() == "/matters/{id}"
    }
  })
}
