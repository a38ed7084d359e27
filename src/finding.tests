// A label that's refused as taken can be found by typing it.
import test_tabs { BrowserTab, css }
import server/scenarios { wait }
import ./fixtures { in_firm }

with scenarios, test_tabs

fn offered(tab: BrowserTab, typed: Str) -> List<Text> {
  tab.click("Find a matter")
  tab.type(css("dialog input"), typed)
  options = tab.texts(css("[role=option]"))
  tab.press("escape")
  options
}

fn searched(tab: BrowserTab, typed: Str) -> List<Text> {
  tab.type(css("input[type=search]"), typed)
  wait(1s)
  tab.texts(css(".row-link"))
}

test "a label with an invisible or a Cyrillic character is found by its plain spelling" {
  label = each("Oka\u{200b}for estate", "Okafor\u{2060} estate", "\u{41e}kafor estate")
  in_firm(firm => {
    (_, id) = (firm.open("Okafor estate appeal"), firm.open(label))
    _ = firm.open("Café")
    tab = firm.ann.open_tab("/matters")
    expect offered(tab, "Okafor estate") == [label, "Okafor estate appeal"]
    expect offered(tab, "kafor").has(label) and offered(tab, "cafe") == ["Café"]
    expect searched(tab, "Okafor estate").has(label) and searched(tab, "cafe") == ["Café"]

    firm.close(id)
    tab.visit("/matters?shelf=closed")
    expect searched(tab, "Okafor estate") == [label] and searched(tab, "cafe").is_empty()
    expect offered(tab, "Okafor estate") == ["{label} (closed)", "Okafor estate appeal"]
  })
}
