// Invitations that arrive late.
import calls { Seen }
import tasks
import test_tabs { BrowserTab, css }
import server/scenarios { anonymous, checkpoint, wait }
import ./account { mailed_code, signed_in }
import ./fixtures { in_firm }
import ./office
import ./people { id_of, invite_as, invited, seen_tally }
import ./roles { Role }
import ./reset

with scenarios, test_tabs

fn invite(tab: BrowserTab, name: Str) {
  wait(1s)
  tab.type("Their name", name)
  tab.type("Their email", "{name.lower_ascii()}@example.com")
  tab.click("Invite")
}

fn withdraw(tab: BrowserTab, name: Str) {
  wait(1s)
  tab.click("Withdraw {name}'s invitation")
  tab.click("Withdraw invitation")
}

const too_late = "An invitation has been withdrawn since you saw the list of people, so this one wasn't sent. Look at the list, and send it again if you still want to."
const overtaken = "That address has been invited since you saw the list of people, so this invitation wasn't sent. Look at the list, and send it again if you still want to."
const role_changed = "That person's role has been changed since you saw the list of people, so this invitation wasn't sent. Look at the list, and send it again if you still want to."

test "a late invitation doesn't reverse a withdrawal, and a new one goes through" {
  in_firm(firm => {
    phone = firm.lena.open_tab("/office", browser: "phone")
    phone.set_network(:late_request(20s), only: "/_calls/invitations/send")
    invite(phone, "Dee")
    desk = firm.lena.open_tab("/office")
    invite(desk, "Dee")
    withdraw(desk, "Dee")
    since = checkpoint()
    wait(40s)
    expect firm.lena.send(Server.office.overview()).colleagues.map(it => it.name) == ["Ann", "Lena"]
    expect since.outgoing_calls("MAIL dee@example.com").is_empty()
    expect phone.has_text(css(".form-error"), too_late)  // The page adds a word about its retries.

    invite(desk, "Dee")
    wait(20s)
    expect desk.is_visible("Withdraw Dee's invitation")
    expect since.outgoing_calls("MAIL dee@example.com").size == 1
  })
}

test "a late invitation doesn't reverse a newer one to its address, and others go through" {
  in_firm(firm => {
    phone = firm.lena.open_tab("/office", browser: "phone")
    tablet = firm.lena.open_tab("/office", browser: "tablet")
    phone.set_network(:late_request(20s), only: "/_calls/invitations/send")
    tablet.set_network(:late_request(20s), only: "/_calls/invitations/send")
    phone.type("Their role", "lawyer")
    invite(phone, "Dee")
    invite(tablet, "Eve")
    desk = firm.lena.open_tab("/office")
    invite(desk, "Dee")
    wait(5s)
    since = checkpoint()
    wait(40s)
    expect phone.has_text(css(".form-error"), overtaken)
    expect since.outgoing_calls("MAIL dee@example.com").is_empty()
    expect desk.is_visible("Assistant · dee@example.com")
    expect desk.is_visible("Assistant · eve@example.com")

    invite(desk, "Dee")
    wait(20s)
    expect since.outgoing_calls("MAIL dee@example.com").size == 1
  })
}

test "a late invitation doesn't reverse a change of role, and others go through" {
  in_firm(firm => {
    invite_as(firm.lena, "Dee", "dee@example.com", role: :lawyer)
    phone = firm.lena.open_tab("/office", browser: "phone")
    tablet = firm.lena.open_tab("/office", browser: "tablet")
    phone.set_network(:late_request(20s), only: "/_calls/invitations/send")
    tablet.set_network(:late_request(20s), only: "/_calls/invitations/send")
    phone.type("Their role", "lawyer")
    invite(phone, "Dee")
    invite(tablet, "Eve")
    desk = firm.lena.open_tab("/office")
    desk.click("Make Dee an assistant")
    desk.click("Change role")
    since = checkpoint()
    wait(40s)
    expect phone.has_text(css(".form-error"), role_changed)
    expect since.outgoing_calls("MAIL dee@example.com").is_empty()
    expect desk.is_visible("Assistant · dee@example.com")
    expect desk.is_visible("Withdraw Dee's invitation")
    expect since.outgoing_calls("MAIL eve@example.com").size == 1

    desk.type("Their role", "lawyer")
    invite(desk, "Dee")
    expect desk.is_visible("Lawyer · dee@example.com")
  })
}

test "a role that was changed and changed back still refuses an invitation from before that" {
  in_firm(firm => {
    invite_as(firm.lena, "Dee", "dee@example.com")
    (seen, dee) = (seen_tally(firm.lena), id_of(firm.lena, "dee"))
    firm.lena.send(Server.people.set_role(dee, Seen.of(0), :lawyer))
    firm.lena.send(Server.people.set_role(dee, Seen.of(1), :assistant))
    expect firm.lena.send(Server.invitations.send(seen, "Dee", "dee@example.com", :lawyer)) fails e
      and e.message == role_changed
  })
}

test "a late invitation is refused however its address is spelled, and the newer link still works" {
  in_firm(firm => {
    (seen, since) = (seen_tally(firm.lena), checkpoint())
    invite_as(firm.lena, "Dee", "dee@example.com")
    code = mailed_code("dee", since)
    expect firm.lena.send(Server.invitations.send(seen, "Di", "DEE@Example.com", :lawyer)) fails e
      and e.message == overtaken
    anonymous().send(Server.reset.set_password(code, "a-password"))
    expect signed_in("dee").send(Server.account.me()).role == :assistant
  })
}

test "of two invitations to one address at once, one is sent, and gives the role" {
  in_firm(firm => {
    seen = seen_tally(firm.lena)
    simulate(only: [], () => {
      were_sent = tasks.map_index(2, i => {
        inviting = Server.invitations.send(seen, "Dee", "dee@example.com", Role.all[i])
        firm.lena.post_call(inviting).status() == 200
      })

      dee = firm.lena.send(Server.people.list()).accounts.first_where(it => it.name == "Dee")
      expect were_sent == Role.all.map(it => dee?.role == it) and were_sent.has(true)
    })
  })
}

// access.tests can't try this, since an invitation only works once.
test "a lawyer who has left or signed out can't invite anyone, and nor can a stranger" {
  in_firm(firm => {
    ((leaver, leaver_id), (signed_out, _)) = (invited("Bo", :lawyer), invited("Cy", :lawyer))
    firm.lena.send(Server.people.disable(leaver_id))
    expect signed_out.post("/_calls/sign_out", "").status() == 204
    seen = seen_tally(firm.lena)
    inviting = Server.invitations.send(seen, "Dee", "dee@example.com", :assistant)
    senders = [leaver, signed_out, anonymous(), copy firm.ann, copy firm.lena]
    expect senders.map(it => it.post_call(inviting).status()) == [401, 401, 401, 403, 200]
  })
}

// Invites them if they aren't listed, and otherwise withdraws that. Returns whether it withdrew.
fn switch(tab: BrowserTab, edit listed: Set<Text>, name: Str) -> Bool {
  was_listed = listed.has(name)
  if was_listed {
    withdraw(tab, name)
    _ = listed.swap_remove(name)
  } else {
    invite(tab, name)
    listed.add(name)
  }

  was_listed
}

const runs: List<List<Text>> = [
  [],
  ["Dee"],
  ["Eve"],
  ["Eve", "Eve"],
  ["Dee", "Dee"],
  ["Dee", "Dee", "Eve"],
  ["Dee", "Dee", "Dee"],
]

test "an invitation goes through unless its screen has missed a withdrawal, or one to its address" {
  set_time_limit(5m)
  (earlier, later) = (runs[each(0..4)], runs[each(0..runs.size)])
  in_firm(firm => {
    (desk, phone) = (firm.lena.open_tab("/office"), firm.lena.open_tab("/office", browser: "phone"))
    var listed = Set<Text>(), was_withdrawn = false
    for name in earlier { _ = switch(desk, edit listed, name) }

    wait(5s)
    phone.set_network(:offline)
    invite(phone, "Dee")
    for name in later {
      if switch(desk, edit listed, name) { was_withdrawn = true }
    }

    is_overtaken = was_withdrawn or later.has("Dee")
    wait(5s)
    desk.close()
    since = checkpoint()
    phone.set_network(:ok)
    wait(15s)
    colleagues = firm.lena.send(Server.office.overview()).colleagues
    expect colleagues.any(it => it.name == "Dee") == (listed.has("Dee") or not is_overtaken)
    expect since.outgoing_calls("MAIL dee@example.com").size == if is_overtaken { 0 } else { 1 }
    expect phone.is_visible(too_late) == was_withdrawn
    expect phone.is_visible(overtaken) == (is_overtaken and not was_withdrawn)

    // The phone has caught up by now, and still has what was typed.
    if is_overtaken { phone.click("Invite") }
    expect phone.is_visible("Withdraw Dee's invitation")
  })
}
