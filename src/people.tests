import calls { Edit }
import test_tabs
import server/scenarios { TestClient, anonymous, checkpoint }
import ./account { mailed_code, signed_in }
import ./fixtures { in_firm, march }
import ./main { play }
import ./people
import ./reset
import ./roles { Role }
import ./office
import ./steps
import ./matter { Plan }

// Returns someone whom the lawyer has invited, and their account's id.
pub fn invited(name: Str, role: Role = :assistant) -> (TestClient, Text) {
  (lawyer, since, login) = (signed_in("lena"), checkpoint(), name.lower_ascii())
  lawyer.send(Server.people.invite(name, "{login}@example.com", role))
  anonymous().send(Server.reset.set_password(mailed_code(name, since), "a-password"))
  (signed_in(login), id_of(lawyer, login))
}

pub fn id_of(staff: TestClient, name: Str) -> Text {
  everyone = staff.send(Server.people.list())
  copy (everyone.first_where(it => it.email == "{name}@example.com") else panic("not listed")).id
}

test "the lawyer invites someone, changes their role, and ends and restores their access"
    with scenarios, test_tabs {
  play(() => {
    (office, since) = (signed_in("lena").open_tab("/"), checkpoint())
    office.click("Office")
    office.type("Their name", "Ann")
    office.type("Their email", "ann@example.com")
    office.type("Their role", "lawyer")
    office.click("Invite")
    anonymous().send(Server.reset.set_password(mailed_code("ann", since), "a-password"))

    ann = signed_in("ann")
    expect ann.send(Server.people.list()).size == 2
    office.click("Make Ann an assistant")
    office.click("Change role")
    expect ann.send(Server.people.list()) fails e and e.kind is :forbidden
    office.click("End Ann's access")
    office.click("End access")
    expect ann.send(Server.account.me()) fails e and e.kind is :signed_out
    office.click("Restore Ann's access")
    expect signed_in("ann").send(Server.account.me()).role == :assistant
  })
}

test "the assistant can't invite anyone, give a role or end someone's access"
    with scenarios, test_tabs {
  play(() => {
    ((ann, ann_id), (_, bo_id)) = (invited("ann"), invited("bo"))
    expect not ann.open_tab("/").is_visible("Office")
    inviting = Server.people.invite("cy", "cy@example.com", :assistant)
    expect ann.send(inviting) fails e and e.kind is :forbidden
    expect ann.send(Server.people.set_role(ann_id, :lawyer)) fails e and e.kind is :forbidden
    expect ann.send(Server.people.disable(bo_id)) fails e and e.kind is :forbidden
  })
}

test "a lawyer can disable another, even the first, but not herself" with scenarios {
  play(() => {
    ((ann, ann_id), first) = (invited("ann", :lawyer), signed_in("lena"))
    ann.send(Server.people.disable(id_of(ann, "lena")))
    expect first.send(Server.people.list()) fails e and e.kind is :signed_out
    expect ann.send(Server.people.disable(ann_id)) fails e and e.kind is :forbidden
  })
}

test "when the assistant leaves, her steps become the lawyer's, and their silence goes on"
    with scenarios {
  in_firm(firm => {
    ids = [firm.open("Okafor", since: -9, due: 3), firm.open("Brandt", since: -9, due: 3)]
    firm.close(firm.open("Abara"))
    firm.lena.send(Server.people.disable(firm.ann_id))
    for id in ids {
      next = firm.next(id)
      expect (next.owner, next.step.plan.due, next.silence.days_so_far()) == ("Lena", march(3), 10)
    }

    expect firm.lena.send(Server.office.overview()).colleagues.map(it => it.name) == ["Lena"]
    step = firm.next(ids[0]).step
    giving_back = Edit.of(step.plan, Plan { ..step.plan, owner_id: firm.ann_id })
    expect firm.lena.send(Server.steps.replan(ids[0], step.number, giving_back)) fails e
      and e.message == "Choose someone who works in the office."
  })
}

test "a step can wait for someone who is invited, and comes back if that's withdrawn"
    with scenarios {
  in_firm(firm => {
    firm.lena.send(Server.people.invite("Bo", "bo@example.com", :assistant))
    (id, bo_id) = (firm.open("Okafor"), id_of(firm.lena, "bo"))
    firm.replan(id, bo_id, 1)
    expect firm.next(id).owner == "Bo"
    firm.lena.send(Server.people.withdraw(bo_id))
    expect firm.next(id).owner == "Lena"
  })
}

test "inviting someone who has left doesn't put them back among the owners" with scenarios {
  in_firm(firm => {
    firm.lena.send(Server.people.invite("Bo", "bo@example.com", :assistant))
    firm.lena.send(Server.people.disable(id_of(firm.lena, "bo")))
    expect firm.lena.send(Server.people.invite("Bo", "bo@example.com", :assistant)) fails e
      and e.kind is :invalid
    expect firm.lena.send(Server.office.overview()).colleagues.map(it => it.name) == ["Ann", "Lena"]
  })
}
