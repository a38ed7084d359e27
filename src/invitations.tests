// Invitations that arrive late.
import test_tabs { BrowserTab, css }
import server/scenarios { checkpoint, wait }
import ./fixtures { in_firm }
import ./office

with scenarios, test_tabs

fn invite(tab: BrowserTab, name: Str) {
  wait(1s)
  tab.type("Their name", name)
  tab.type("Their email", "{name.lower_ascii()}@example.com")
  tab.click("Invite")
}

fn withdraw(tab: BrowserTab, name: Str) {
  wait(1s)
  tab.click("Withdraw {name}'s invitation")
  tab.click("Withdraw invitation")
}

const too_late = "An invitation has been withdrawn since you saw the list of people, so this one wasn't sent. Look at the list, and send it again if you still want to."

test "a late invitation doesn't undo a withdrawal, and a new one goes through" {
  in_firm(firm => {
    phone = firm.lena.open_tab("/office", browser: "phone")
    phone.set_network(:late_request(20s), only: "/_calls/people/invite")
    invite(phone, "Dee")
    desk = firm.lena.open_tab("/office")
    invite(desk, "Dee")
    withdraw(desk, "Dee")
    since = checkpoint()
    wait(40s)
    expect firm.lena.send(Server.office.overview()).colleagues.map(it => it.name) == ["Ann", "Lena"]
    expect since.outgoing_calls("MAIL dee@example.com").is_empty()
    expect phone.texts(css(".form-error")) == [too_late]

    invite(desk, "Dee")
    wait(20s)
    expect desk.is_visible("Withdraw Dee's invitation")
    expect since.outgoing_calls("MAIL dee@example.com").size == 1
  })
}
