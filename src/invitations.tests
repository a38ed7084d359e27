// Invitations that arrive late.
import test_tabs { BrowserTab, css }
import server/scenarios { checkpoint, wait }
import ./fixtures { in_firm }
import ./office

with scenarios, test_tabs

fn invite(tab: BrowserTab, name: Str) {
  wait(1s)
  tab.type("Their name", name)
  tab.type("Their email", "{name.lower_ascii()}@example.com")
  tab.click("Invite")
}

fn withdraw(tab: BrowserTab, name: Str) {
  wait(1s)
  tab.click("Withdraw {name}'s invitation")
  tab.click("Withdraw invitation")
}

const too_late = "An invitation has been withdrawn since you saw the list of people, so this one wasn't sent. Look at the list, and send it again if you still want to."

test "a late invitation doesn't undo a withdrawal, and a new one goes through" {
  in_firm(firm => {
    phone = firm.lena.open_tab("/office", browser: "phone")
    phone.set_network(:late_request(20s), only: "/_calls/people/invite")
    invite(phone, "Dee")
    desk = firm.lena.open_tab("/office")
    invite(desk, "Dee")
    withdraw(desk, "Dee")
    since = checkpoint()
    wait(40s)
    expect firm.lena.send(Server.office.overview()).colleagues.map(it => it.name) == ["Ann", "Lena"]
    expect since.outgoing_calls("MAIL dee@example.com").is_empty()
    expect phone.has_text(css(".form-error"), too_late)  // The page adds a word about its retries.

    invite(desk, "Dee")
    wait(20s)
    expect desk.is_visible("Withdraw Dee's invitation")
    expect since.outgoing_calls("MAIL dee@example.com").size == 1
  })
}

// Invites them if they aren't listed, and otherwise withdraws that. Returns whether it withdrew.
fn switch(tab: BrowserTab, edit listed: Set<Text>, name: Str) -> Bool {
  was_listed = listed.has(name)
  if was_listed {
    withdraw(tab, name)
    _ = listed.swap_remove(name)
  } else {
    invite(tab, name)
    listed.add(name)
  }

  was_listed
}

const runs: List<List<Text>> = [
  [],
  ["Dee"],
  ["Eve"],
  ["Eve", "Eve"],
  ["Dee", "Dee"],
  ["Dee", "Dee", "Eve"],
  ["Dee", "Dee", "Dee"],
]

test "an invitation goes through exactly when none was withdrawn since its screen showed the list" {
  set_time_limit(5m)
  (earlier, later) = (runs[each(0..4)], runs[each(0..runs.size)])
  in_firm(firm => {
    (desk, phone) = (firm.lena.open_tab("/office"), firm.lena.open_tab("/office", browser: "phone"))
    var listed = Set<Text>(), is_overtaken = false
    for name in earlier { _ = switch(desk, edit listed, name) }

    wait(5s)
    phone.set_network(:offline)
    invite(phone, "Dee")
    for name in later {
      if switch(desk, edit listed, name) { is_overtaken = true }
    }

    wait(5s)
    desk.close()
    since = checkpoint()
    phone.set_network(:ok)
    wait(15s)
    colleagues = firm.lena.send(Server.office.overview()).colleagues
    expect colleagues.any(it => it.name == "Dee") == (listed.has("Dee") or not is_overtaken)
    expect since.outgoing_calls("MAIL dee@example.com").size == if is_overtaken { 0 } else { 1 }
    expect phone.is_visible(too_late) == is_overtaken

    // The phone has caught up by now, and still has what was typed.
    if is_overtaken { phone.click("Invite") }
    expect phone.is_visible("Withdraw Dee's invitation")
  })
}
