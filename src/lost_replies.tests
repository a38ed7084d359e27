// When the page says that a change is saved, it has been, even after an earlier reply was lost.
import test_tabs { BrowserTab, css }
import server/scenarios { wait }
import ./fixtures { march, with_brandt }
import ./history

with scenarios, test_tabs

// It's saved, but no reply gets through for 45 seconds.
fn press_and_lose_reply(tab: BrowserTab, button: Str) {
  tab.set_network(:lost_reply(100))
  tab.click(button)
  wait(45s)
  tab.set_network(:ok)
  wait(5s)
  expect tab.has_text(css("body"), "This may or may not have been saved.")
}

fn is_stopped(tab: BrowserTab) -> Bool { tab.has_text(css("body"), "Your earlier try was saved") }

// The page may stop the first press to say that the earlier try was saved.
fn press_past_notice(tab: BrowserTab, button: Str) {
  tab.click(button)
  wait(2s)
  if is_stopped(tab) { tab.click(button) }
}

fn enter_hearing(tab: BrowserTab) {
  tab.click("Add a deadline")
  tab.type("Deadline", "Hearing")
  tab.type("Date", "2027-03-10")
}

fn enter_postponement(tab: BrowserTab) {
  tab.click("Postpone or reassign")
  tab.type("Date", "2027-03-25")
}

fn enter_finish(tab: BrowserTab) {
  tab.click("Finish")
  tab.click("Check for a reply")
  tab.type("Date", "2027-03-10")
}

test "a deadline that's struck out after a lost reply can be added again" {
  with_brandt((firm, id) => {
    tab = firm.lena.open_tab("/matters/{id}")
    enter_hearing(tab)
    press_and_lose_reply(tab, "Add deadline")
    tab.click("Cancel")
    tab.click("Strike out Hearing")
    tab.type("Reason", "Entered twice")
    tab.click("Strike it out")

    enter_hearing(tab)
    press_past_notice(tab, "Add deadline")
    expect firm.outcomes(id) == [:struck_out, :pending]
    tab.click("Today")
    expect tab.texts(css("#deadlines :is(.wording, .when > *)"))
      == ["Hearing", "Wed, Mar 10", "7 days left"]
  })
}

test "pressing again in the form whose reply was lost adds the deadline only once" {
  with_brandt((firm, id) => {
    tab = firm.lena.open_tab("/matters/{id}")
    enter_hearing(tab)
    press_and_lose_reply(tab, "Add deadline")
    tab.click("Add deadline")
    expect firm.outcomes(id) == [:pending] and tab.count(css("dialog")) == 0
  })
}

test "a postponement that's undone after a lost reply can be made again" {
  with_brandt((firm, id) => {
    tab = firm.ann.open_tab("/matters/{id}")
    enter_postponement(tab)
    press_and_lose_reply(tab, "Save step")
    tab.click("Cancel")
    tab.click("Undo")
    tab.click("Undo the change")

    enter_postponement(tab)
    press_past_notice(tab, "Save step")
    expect (firm.next(id).step.plan.due, firm.next(id).step.postponements) == (march(25), 1)
    expect firm.ann.send(Server.history.of_matter(id)).lines[0].event is :replanned(_, _)
  })
}

test "a finish that's taken back after a lost reply can be made again" {
  with_brandt((firm, id) => {
    tab = firm.ann.open_tab("/matters/{id}")
    enter_finish(tab)
    press_and_lose_reply(tab, "Finish and plan next")
    tab.click("Cancel")
    tab.click("Finished by mistake?")
    tab.click("Take it back")

    enter_finish(tab)
    press_past_notice(tab, "Finish and plan next")
    expect firm.next(id).step.plan.task == "Check for a reply"
    expect firm.next(id).silence.days_so_far() == 0
  })
}
