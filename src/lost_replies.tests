// When the page says that a change is saved, it has been, even after an earlier reply was lost.
import calls { Edit, Seen }
import test_tabs { BrowserTab, css }
import server/scenarios { wait }
import ./account
import ./closing { Reopening }
import ./fixtures {
  Firm, begin_finishing, begin_postponing, details, march, plan, terms, with_brandt,
}
import ./history
import ./matters
import ./office
import ./people { Account, id_of }

with scenarios, test_tabs

// It's saved, but no reply gets through for 45 seconds.
fn press_and_lose_reply(tab: BrowserTab, button: Str) {
  tab.set_network(:lost_reply(100))
  tab.click(button)
  wait(45s)
  tab.set_network(:ok)
  wait(5s)
  expect tab.has_text(css("body"), "This may or may not have been saved.")
}

// The page may stop the first press to say that the earlier try was saved.
fn press_past_notice(tab: BrowserTab, button: Str) {
  tab.click(button)
  wait(2s)
  if tab.has_text(css("body"), "Your earlier try was saved") { tab.click(button) }
}

fn begin_adding_hearing(tab: BrowserTab) {
  tab.click("Add a deadline")
  tab.type("Deadline", "Hearing")
  tab.type("Date", "2027-03-10")
}

test "a deadline that's struck out after a lost reply can be added again" {
  with_brandt((firm, id) => {
    tab = firm.lena.open_tab("/matters/{id}")
    begin_adding_hearing(tab)
    press_and_lose_reply(tab, "Add deadline")
    tab.click("Cancel")
    tab.click("Strike out Hearing")
    tab.type("Reason", "Entered twice")
    tab.click("Strike it out")

    begin_adding_hearing(tab)
    press_past_notice(tab, "Add deadline")
    expect firm.outcomes(id) == [:struck_out, :pending]
    tab.click("Today")
    expect tab.texts(css("#deadlines :is(.wording, .when > *)"))
      == ["Hearing", "Wed, Mar 10", "7 days left"]
  })
}

test "pressing again in the form whose reply was lost adds the deadline only once" {
  with_brandt((firm, id) => {
    tab = firm.lena.open_tab("/matters/{id}")
    begin_adding_hearing(tab)
    press_and_lose_reply(tab, "Add deadline")
    tab.click("Add deadline")
    expect firm.outcomes(id) == [:pending] and tab.count(css("dialog")) == 0
  })
}

test "a postponement that's undone after a lost reply can be made again" {
  with_brandt((firm, id) => {
    tab = firm.ann.open_tab("/matters/{id}")
    begin_postponing(tab)
    press_and_lose_reply(tab, "Save step")
    tab.click("Cancel")
    tab.click("Undo")
    tab.click("Undo the change")

    begin_postponing(tab)
    press_past_notice(tab, "Save step")
    expect (firm.next(id).step.plan.due, firm.next(id).step.postponements) == (march(25), 1)
    expect firm.ann.send(Server.history.of_matter(id)).lines[0].event is :replanned(_, _)
  })
}

test "pressing again in the form whose reply was lost postpones the step only once" {
  with_brandt((firm, id) => {
    tab = firm.ann.open_tab("/matters/{id}")
    begin_postponing(tab)
    press_and_lose_reply(tab, "Save step")
    for _ in 0..3 {
      if tab.is_visible("Save step") { tab.click("Save step") }
      wait(2s)
    }

    expect tab.count(css("dialog")) == 0 and firm.revision(id) == 2
    expect firm.next(id).step.plan.due == march(25)
  })
}

test "a finish that's taken back after a lost reply can be made again" {
  with_brandt((firm, id) => {
    tab = firm.ann.open_tab("/matters/{id}")
    begin_finishing(tab)
    press_and_lose_reply(tab, "Finish and plan next")
    tab.click("Cancel")
    tab.click("Finished by mistake?")
    tab.click("Take it back")

    begin_finishing(tab)
    press_past_notice(tab, "Finish and plan next")
    expect firm.next(id).step.plan.task == "Check for a reply"
    expect firm.next(id).silence.days_so_far() == 0
  })
}

// ## Every change that can be reversed, and then made again

// `screen` is where it's made, if that isn't the matter's own.
table Change      | screen: Str | button: Str {
  open            | "/"         | "Open matter"
  edit_details    | ""          | "Save matter"
  postpone        | ""          | "Save step"
  undo            | ""          | "Undo the change"
  finish          | ""          | "Finish and plan next"
  take_back       | ""          | "Take it back"
  close           | ""          | "Close the matter"
  reopen          | ""          | "Reopen the matter"
  add_deadline    | ""          | "Add deadline"
  change_deadline | ""          | "Save deadline"
  rename          | "/account"  | "Change name"
  set_time_zone   | "/office"   | "Save time zone"
  invite          | "/office"   | "Invite"
  set_role        | "/office"   | "Change role"
  end_access      | "/office"   | "End access"
  restore_access  | "/office"   | "Restore Ann's access"
}

fn enter(tab: BrowserTab, change: Change) {
  match change {
    :open => {
      tab.type("File label", "Okafor")
      tab.click("Check for a reply")
      tab.click("In a week")
    }
    :edit_details => {
      tab.click("Edit")
      tab.type("File label", "Brandt lease")
    }
    :postpone => begin_postponing(tab)
    :undo => tab.click("Undo")
    :finish => begin_finishing(tab)
    :take_back => tab.click("Finished by mistake?")
    :close => tab.click("Close matter")
    :reopen => {
      tab.click("Reopen")
      tab.click("Check for a reply")
      tab.click("In a week")
    }
    :add_deadline => begin_adding_hearing(tab)
    :change_deadline => {
      tab.click("Change Trial")
      tab.type("Date", "2027-03-20")
    }
    :rename => tab.type("Your name", "Lena Ortiz")
    :set_time_zone => tab.type("Time zone", "Asia/Tokyo")
    :invite => {
      tab.type("Their name", "Bo")
      tab.type("Their email", "bo@example.com")
    }
    :set_role => tab.click("Make Ann a lawyer")
    :end_access => tab.click("End Ann's access")
    :restore_access => {}
  }
}

fn account_of(firm: Firm, name: Str) -> Account? {
  firm.lena.send(Server.people.list()).accounts.first_where(it => it.name == name)
}

fn id_with_label(firm: Firm, label: Str) -> Text? {
  firm.lena.send(Server.matters.list_open()).first_where(it => it.label == label)?.matter_id
}

fn is_made(firm: Firm, id: Str, change: Change) -> Bool {
  file = firm.lena.send(Server.matters.one(id))
  match change {
    :open => id_with_label(firm, "Okafor") is not none
    :edit_details => file.details.label == "Brandt lease"
    :postpone => file.next?.step.plan.due == march(25)
    :undo | :take_back => file.next?.step.plan.due == march(15)
    :finish | :reopen => file.next?.step.plan.task == "Check for a reply"
    :close => file.next is none
    :add_deadline => file.deadlines.any(it => it.outcome is :pending)
    :change_deadline => file.deadlines[0].terms.due == march(20)
    :rename => account_of(firm, "Lena Ortiz") is not none
    :set_time_zone => firm.lena.send(Server.office.time_zone()) == "Asia/Tokyo"
    :invite => account_of(firm, "Bo") is not none
    :set_role => account_of(firm, "Ann")?.role is some(:lawyer)
    :end_access => account_of(firm, "Ann")?.is_disabled == true
    :restore_access => account_of(firm, "Ann")?.is_disabled == false
  }
}

// Lena does this on another device.
fn reverse_it(firm: Firm, id: Str, change: Change) {
  (lena, revision) = (copy firm.lena, firm.revision(id))
  seen_ann = Seen.of(account_of(firm, "Ann")?.revision else panic("she was invited"))
  match change {
    :open => relabel(firm, "Okafor", "Okafor will")
    :edit_details => relabel(firm, "Brandt lease", "Brandt")
    :postpone => firm.undo(lena, id)
    :undo => firm.replan(id, firm.ann_id, 25)
    :finish => firm.take_back(lena, id)
    :take_back => firm.finish(id, "File")
    :close => lena.send(Server.closing.reopen(id, Seen.of(revision), Reopening {
      next: plan("Draft the brief", firm.ann_id, march(15)),
    }))
    :reopen => firm.close(id)
    :add_deadline => firm.strike_out(lena, id, "Hearing")
    :change_deadline => firm.undo(lena, id, reason: "Wrong row")
    :rename => {
      _ = lena.send(Server.account.rename(Edit.of("Lena Ortiz", "Lena")))
    }
    :set_time_zone => {
      _ = lena.send(Server.office.set_time_zone(Edit.of("Asia/Tokyo", "UTC")))
    }
    :invite => lena.send(Server.people.withdraw(id_of(lena, "bo")))
    :set_role => lena.send(Server.people.set_role(firm.ann_id, seen_ann, :assistant))
    :end_access => lena.send(Server.people.enable(firm.ann_id, seen_ann))
    :restore_access => lena.send(Server.people.disable(firm.ann_id))
  }
}

fn relabel(firm: Firm, was: Str, now: Str) {
  id = id_with_label(firm, was) else panic("no open matter has that label")
  correction = Edit.of(details(was, limit: 21), details(now, limit: 21))
  _ = firm.lena.send(Server.matters.edit_details(id, correction))
}

test "any change that's reversed after a lost reply is saved when it's made again" {
  set_time_limit(2m)
  change = Change.all[each(0..Change.all.size)]
  with_brandt((firm, id) => {
    if change is :undo | :take_back | :reopen | :restore_access { reverse_it(firm, id, change) }
    if change is :change_deadline { firm.add_deadline(id, "Trial", 30) }
    tab = firm.lena.open_tab(if change.screen == "" { "/matters/{id}" } else { change.screen })
    if change is :open { tab.click("Open a matter") }
    enter(tab, change)
    press_and_lose_reply(tab, change.button)
    expect is_made(firm, id, change)
    if tab.is_visible("Cancel") { tab.click("Cancel") }

    reverse_it(firm, id, change)
    wait(5s)
    expect not is_made(firm, id, change)
    if change is :open { tab.forward() }  // A link would have the page forget the earlier try.
    enter(tab, change)

    // A press may be stopped for the earlier try, and another for the reversal, if the page says
    // so.
    for _ in 0..3 {
      tab.click(change.button)
      wait(2s)
      if is_made(firm, id, change) { break }
      said = tab.texts(css("#notices, .form-error")).join(" ")
      expect said.contains("this one wasn't sent") or said.contains("That wasn't saved")
      if change is :set_role | :end_access { enter(tab, change) }
    }

    expect is_made(firm, id, change)
  })
}
