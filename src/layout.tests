// What's in view on a laptop and on a phone. These need a real browser's layout.
import test_tabs { BrowserTab, css }
import server/scenarios { move_clock, wait }
import ./fixtures { Firm, in_firm, with_hearing }

with scenarios, test_tabs

const height = 800

// A phone's nav is along the bottom, and otherwise it's in the header.
fn is_between_bars(tab: BrowserTab, target: Str) -> Bool {
  (box, header) = (tab.bounding_boxes(target)[0], tab.bounding_box(css(".shell > header")))
  nav = tab.bounding_box(css("nav"))
  bottom = if nav.y > header.height { nav.y } else { F64(height) }
  box.y >= max(0.0, header.y + header.height) and box.y + box.height <= bottom
}

// It's March 3. Six steps are due today and one is overdue, and every deadline is overdue.
fn busy_today(firm: Firm, deadlines: Int, width: Int) -> BrowserTab {
  _ = firm.open("Marsh will", since: -20, due: 2)
  ids = List.filled_by(6, i => firm.open("Okafor {i + 1}", due: 3))
  move_clock(48h)
  for _ in 0..deadlines { firm.add_deadline(ids[0], "Answer due", 1) }

  tab = firm.ann.open_tab("/")
  tab.resize(width, height)
  tab
}

test "four deadlines leave room for the first of today's steps" {
  width = each(1280, 390)
  in_firm(firm => {
    expect is_between_bars(busy_today(firm, 4, width), css("#due .step-row .what"))
  })
}

test "each count leads to its list, and each of ten deadlines still says everything" {
  set_time_limit(2m)
  width = each(1280, 390)
  in_firm(firm => {
    tab = busy_today(firm, 10, width)
    row = [
      "Answer due",
      "Okafor 1 · Next step: Call the client · Ann · Wed, Mar 3",
      "Comes before the next step.",
      "Mon, Mar 1",
      "2 days overdue",
    ]
    expect tab.texts(css("#deadlines :is(p, small, .when > *)"))
      == List.filled_by(10 * row.size, i => Text(row[i % row.size]))
    expect not tab.overflows_horizontally(css("#deadlines ul"))

    // The second press is at an address that already names the list.
    for (count, list) in [
      ("6 due today", "due"),
      ("1 overdue", "due"),
      ("1 too quiet", "too-quiet"),
      ("10 deadlines", "deadlines"),
    ] {
      tab.click(count)
      wait(1s)
      expect is_between_bars(tab, css("#{list} h2")) and is_between_bars(tab, css("#{list} li"))
    }

    tab.click("Mine")
    tab.click("6 due today")
    expect tab.attribute("Mine", "aria-pressed") == "true"
    tab.click("7 open matters")
    expect tab.address() == "/matters"
  })
}

// It's inside the dialog's box, and so hasn't been scrolled out of sight.
fn is_in_dialog(tab: BrowserTab, target: Str) -> Bool {
  (box, frame) = (tab.bounding_box(target), tab.bounding_box(css("dialog")))
  frame.y <= box.y and box.y + box.height <= min(frame.y + frame.height, F64(height))
}

fn finish_form(firm: Firm, id: Str, deadlines: Int, width: Int) -> BrowserTab {
  for day in 1..deadlines { firm.add_deadline(id, "Filing", 30 + day) }

  tab = firm.lena.open_tab("/matters/{id}")
  tab.resize(width, height)
  tab.click("Finish")
  tab.type("Date", "2027-04-30")
  tab.scroll_by(css("dialog"), 0.0, -5_000.0)
  wait(1s)
  tab
}

test "the finish form's buttons and warnings are in view without scrolling, however long it is" {
  set_time_limit(2m)
  (width, deadlines) = (each(1280, 390), each(3, 20))
  with_hearing((firm, id) => {
    tab = finish_form(firm, id, deadlines, width)
    (warnings, buttons) = (css("dialog [role=status]"), css("dialog footer"))
    expect tab.count(css("dialog .warning")) == 2
    for part in [css("dialog h2"), warnings, "Cancel", "Finish and plan next"] {
      expect is_in_dialog(tab, part)
    }

    expect not tab.bounding_box(warnings).overlaps(tab.bounding_box(buttons))
    if deadlines == 3 {
      expect not tab.bounding_box(warnings).overlaps(tab.bounding_box("Date"))
    }

    firm.finish(id, "File", done_on: 3)
    wait(5s)
    expect is_in_dialog(tab, css(".too-late"))
  })
}

test "why the matter can't be closed yet is in view, along with the warnings and the buttons" {
  set_time_limit(2m)
  (width, deadlines) = (each(1280, 390), each(1, 20))
  with_hearing((firm, id) => {
    tab = finish_form(firm, id, deadlines, width)
    tab.click("Close the matter instead")
    wait(1s)
    expect tab.count(css("dialog .warning")) == 3
    for part in [css(".still-pending"), css(".forecast"), css(".after-deadline"), "Cancel"] {
      expect is_in_dialog(tab, part)
    }

    expect not tab.bounding_box(css(".still-pending"))
      .overlaps(tab.bounding_box(css("dialog footer")))
  })
}
