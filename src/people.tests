import calls { Edit, Seen }
import tasks
import test_tabs { BrowserTab }
import server/scenarios { TestClient, anonymous, checkpoint, kill, move_clock, start, wait }
import ./account { UserName, mailed_code, signed_in }
import ./fixtures { in_firm, march }
import ./matter
import ./main { play }
import ./matters
import ./people
import ./reset
import ./roles { Role }
import ./office
import ./steps
import ./matter { Plan }

pub fn seen_tally(lawyer: TestClient) -> Seen<Tally> {
  Seen.of(lawyer.send(Server.people.list()).tally)
}

// Sends an invitation from a screen that's up to date.
pub fn invite_as(lawyer: TestClient, name: UserName, email: Str, role: Role = :assistant) {
  lawyer.send(Server.invitations.send(seen_tally(lawyer), name, email, role))
}

// Returns someone whom the lawyer has invited, and their account's id.
pub fn invited(name: Str, role: Role = :assistant) -> (TestClient, Text) {
  (lawyer, since, login) = (signed_in("lena"), checkpoint(), name.lower_ascii())
  invite_as(lawyer, name, "{login}@example.com", role: role)
  anonymous().send(Server.reset.set_password(mailed_code(name, since), "a-password"))
  (signed_in(login), id_of(lawyer, login))
}

pub fn id_of(staff: TestClient, name: Str) -> Text {
  everyone = staff.send(Server.people.list()).accounts
  copy (everyone.first_where(it => it.email == "{name}@example.com") else panic("not listed")).id
}

test "the lawyer invites someone, changes their role, and ends and restores their access"
    with scenarios, test_tabs {
  play(() => {
    (office, since) = (signed_in("lena").open_tab("/"), checkpoint())
    office.click("Office")
    office.type("Their name", "Ann")
    office.type("Their email", "ann@example.com")
    office.type("Their role", "lawyer")
    office.click("Invite")
    anonymous().send(Server.reset.set_password(mailed_code("ann", since), "a-password"))

    ann = signed_in("ann")
    expect ann.send(Server.people.list()).accounts.size == 2
    office.click("Make Ann an assistant")
    office.click("Change role")
    expect ann.send(Server.people.list()) fails e and e.kind is :forbidden
    office.click("End Ann's access")
    office.click("End access")
    expect ann.send(Server.account.me()) fails e and e.kind is :signed_out
    office.click("Restore Ann's access")
    expect signed_in("ann").send(Server.account.me()).role == :assistant
  })
}

test "the assistant can't invite anyone, give a role or end someone's access"
    with scenarios, test_tabs {
  play(() => {
    ((ann, ann_id), (_, bo_id)) = (invited("ann"), invited("bo"))
    expect not ann.open_tab("/").is_visible("Office")
    inviting =
      Server.invitations.send(seen_tally(signed_in("lena")), "cy", "cy@example.com", :assistant)
    expect ann.send(inviting) fails e and e.kind is :forbidden
    expect ann.send(Server.people.set_role(ann_id, Seen.of(0), :lawyer)) fails e
      and e.kind is :forbidden
    expect ann.send(Server.people.disable(bo_id)) fails e and e.kind is :forbidden
  })
}

test "a lawyer can disable another, even the first, but not herself" with scenarios {
  play(() => {
    ((ann, ann_id), first) = (invited("ann", :lawyer), signed_in("lena"))
    ann.send(Server.people.disable(id_of(ann, "lena")))
    expect first.send(Server.people.list()) fails e and e.kind is :signed_out
    expect ann.send(Server.people.disable(ann_id)) fails e and e.kind is :forbidden
  })
}

test "when the assistant leaves, her steps become the lawyer's, and their silence goes on"
    with scenarios {
  in_firm(firm => {
    ids = [firm.open("Okafor", since: -9, due: 3), firm.open("Brandt", since: -9, due: 3)]
    firm.close(firm.open("Abara"))
    firm.lena.send(Server.people.disable(firm.ann_id))
    for id in ids {
      next = firm.next(id)
      expect (next.owner, next.step.plan.due, next.silence.days_so_far()) == ("Lena", march(3), 10)
    }

    expect firm.lena.send(Server.office.overview()).colleagues.map(it => it.name) == ["Lena"]
    step = firm.next(ids[0]).step
    giving_back = Edit.of(step.plan, Plan { ..step.plan, owner_id: firm.ann_id })
    expect firm.lena.send(Server.steps.replan(ids[0], Seen.of(step), giving_back)) fails e
      and e.message == "Choose someone who works in the office."
  })
}

test "a step that's given to someone just as they leave ends up the lawyer's" with scenarios {
  in_firm(firm => {
    id = firm.open("Okafor")
    firm.replan(id, firm.lena_id, 1)
    step = firm.next(id).step
    giving = Edit.of(step.plan, Plan { ..step.plan, owner_id: firm.ann_id })
    simulate(only: [], () => {
      (_, status) = tasks.all(
        () => firm.lena.send(Server.people.disable(firm.ann_id)),
        () => firm.lena.post_call(Server.steps.replan(id, Seen.of(step), giving)).status(),
      )

      // It was either refused, or given and then handed back.
      expect (status, firm.lena.send(Server.matters.one(id)).revision) is (400, 2) | (200, 4)
      expect firm.next(id).step == matter.Step { ..step, revision: firm.revision(id) }
    })
  })
}

test "a late request to restore someone's access doesn't reverse a newer ending of it"
    with scenarios, test_tabs {
  in_firm(firm => {
    firm.lena.send(Server.people.disable(firm.ann_id))
    phone = firm.lena.open_tab("/office", browser: "phone")
    phone.set_network(:late_request(20s), only: "/_calls/people/enable")
    phone.click("Restore Ann's access")
    desk = firm.lena.open_tab("/office")
    desk.click("Restore Ann's access")
    wait(1s)
    desk.click("End Ann's access")
    desk.click("End access")
    wait(40s)
    expect anonymous().send(Server.account.sign_in("ann@example.com", "a-password")) fails _
  })
}

test "a step can wait for someone who is invited, and comes back if that's withdrawn"
    with scenarios {
  in_firm(firm => {
    invite_as(firm.lena, "Bo", "bo@example.com")
    (id, bo_id) = (firm.open("Okafor"), id_of(firm.lena, "bo"))
    firm.replan(id, bo_id, 1)
    expect firm.next(id).owner == "Bo"
    firm.lena.send(Server.people.withdraw(bo_id))
    expect firm.next(id).owner == "Lena"
  })
}

test "someone who has left isn't given a role" with scenarios {
  in_firm(firm => {
    firm.lena.send(Server.people.disable(firm.ann_id))
    expect firm.lena.send(Server.people.set_role(firm.ann_id, Seen.of(1), :lawyer)) fails e
      and e.message == "Restore their access first."
  })
}

test "inviting someone who has left doesn't put them back among the owners" with scenarios {
  in_firm(firm => {
    invite_as(firm.lena, "Bo", "bo@example.com")
    firm.lena.send(Server.people.disable(id_of(firm.lena, "bo")))
    expect invite_as(firm.lena, "Bo", "bo@example.com") fails e and e.kind is :invalid
    expect firm.lena.send(Server.office.overview()).colleagues.map(it => it.name) == ["Ann", "Lena"]
  })
}

// A rule compares the two after every change, so if they ever differed, nobody could save anything.
test "the owners stay those who have accounts, through each way of gaining or losing one"
    with scenarios {
  in_firm(firm => {
    for name in ["Bo", "Cy", "Di"] {
      invite_as(firm.lena, name, "{name.lower_ascii()}@example.com")
    }

    (bo_id, cy_id) = (id_of(firm.lena, "bo"), id_of(firm.lena, "cy"))
    firm.lena.send(Server.people.withdraw(bo_id))
    expect firm.lena.send(Server.people.enable(bo_id, Seen.of(1))) fails e and e.kind is :not_found
    invite_as(firm.lena, "Bo", "bo@example.com")
    firm.lena.send(Server.people.disable(cy_id))
    firm.lena.send(Server.people.withdraw(cy_id))
    expect firm.lena.send(Server.people.withdraw(firm.ann_id)) fails _
    firm.lena.send(Server.people.disable(firm.ann_id))

    // The invitations expire, and the server is started with a leaver's address and then a new one.
    move_clock(24h * 60)
    for name in ["ann", "max"] {
      kill()
      start(["ADMIN_EMAIL={name}@example.com"])
      wait(1h)
    }

    expect anonymous().send(Server.account.sign_in("ann@example.com", "a-password")) fails _
    cover = signed_in("max")
    _ = cover.send(Server.account.rename(Edit.of("Lawyer", "Max")))
    expect cover.send(Server.office.overview()).colleagues.map(it => it.name)
      == ["Bo", "Di", "Lena", "Max"]
  })
}

// ## Decisions that arrive late

type Decision = switch_access | switch_role

data Standing { has_access: Bool = true, is_lawyer: Bool = false }

// Presses the button that's offered, if there is one, and returns what the lawyer meant by it.
fn decide(tab: BrowserTab, shown: Standing, decision: Decision) -> Standing {
  wait(1s)
  match decision {
    :switch_access => {
      tab.click(if shown.has_access { "End Ann's access" } else { "Restore Ann's access" })
      if shown.has_access { tab.click("End access") }
      Standing { ..shown, has_access: not shown.has_access }
    }
    :switch_role => {
      if not shown.has_access { return shown }
      tab.click(if shown.is_lawyer { "Make Ann an assistant" } else { "Make Ann a lawyer" })
      tab.click("Change role")
      Standing { ..shown, is_lawyer: not shown.is_lawyer }
    }
  }
}

const runs_of_decisions: List<List<Decision>> = [
  [],
  [:switch_access],
  [:switch_role],
  [:switch_role, :switch_access],
  [:switch_access, :switch_role],
  [:switch_access, :switch_access],
  [:switch_role, :switch_role],
]

test "the lawyer's last word on someone stands, unless a late request ends their access"
    with scenarios, test_tabs {
  set_time_limit(5m)
  earlier = runs_of_decisions[each(0..4)]  // one for each standing
  held_up = each(Decision.switch_access, Decision.switch_role)
  later = runs_of_decisions[each(0..runs_of_decisions.size)]
  in_firm(firm => {
    var wanted = Standing {}
    desk = firm.lena.open_tab("/office")
    for decision in earlier { wanted = decide(desk, wanted, decision) }

    phone = firm.lena.open_tab("/office", browser: "phone")
    phone.set_network(:offline)
    (shown, late) = (copy wanted, decide(phone, wanted, held_up))
    var is_overtaken = false
    for decision in later {
      newer = decide(desk, wanted, decision)
      if newer != wanted { is_overtaken = true }
      wanted = copy newer

      // Someone can't bring an old request back to life by saving their own row.
      if wanted.has_access { rename_there_and_back(signed_in("ann")) }
    }

    if not is_overtaken { wanted = copy late }
    if shown.has_access and not late.has_access { wanted.has_access = false }
    phone.set_network(:ok)
    desk.close()
    wait(10s)
    everyone = firm.lena.send(Server.people.list()).accounts
    ann = everyone.first_where(it => it.id == firm.ann_id) else panic("she's listed")
    expect Standing { has_access: not ann.is_disabled, is_lawyer: ann.role is :lawyer } == wanted
  })
}

fn rename_there_and_back(ann: TestClient) {
  _ = ann.send(Server.account.rename(Edit.of("Ann", "Annie")))
  _ = ann.send(Server.account.rename(Edit.of("Annie", "Ann")))
}
