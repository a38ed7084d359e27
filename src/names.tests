// Nobody takes a name that looks like a colleague's.
import calls { Edit }
import tasks
import test_tabs { css }
import server/scenarios { TestClient, checkpoint, kill, start, wait }
import ./account { UserName, mailed_code, signed_in }
import ./fixtures { in_firm }
import ./office
import ./people { id_of, invite_as, invited }

with scenarios

const taken = "Someone else in the office has that name, or had it when they left."

fn rename(person: TestClient, name: UserName) {
  _ = person.send(Server.account.rename(Edit.of(person.send(Server.account.me()).name, name)))
}

test "the assistant can't take the lawyer's name, but can respell her own" {
  in_firm(firm => {
    rename(firm.lena, "Lena Ortiz")
    expect rename(firm.ann, "lena  ortiz") fails e and e.message == taken
    rename(firm.ann, "ANN")
    expect firm.ann.send(Server.account.me()).name == "ANN"
  })
}

test "nobody is renamed or invited as Lena with a Cyrillic e" {
  in_firm(firm => {
    expect rename(firm.ann, "L\u{435}na") fails e and e.message == taken
    expect invite_as(firm.lena, "L\u{435}na", "bo@example.com") fails e and e.message == taken
  })
}

test "nobody gets to a colleague's name by respelling their own with a Greek nu" {
  in_firm(firm => {
    rename(firm.lena, "Ivy")
    rename(firm.ann, "Iny")
    expect rename(firm.ann, "I\u{3bd}y") fails e and e.message == taken
  })
}

type Holder = working | invited | ended | withdrawn | ended_and_withdrawn | renamed
type Way = renaming | inviting | inviting_again

test "a name is refused exactly when it looks like one that's held, however it's asked for" {
  set_time_limit(2m)
  (holder, way) = (Holder.all[each(0..Holder.all.size)], Way.all[each(0..Way.all.size)])
  in_firm(firm => {
    if holder is :working | :ended | :renamed {
      (bo, _) = invited("Bo")
      rename(bo, "Bo Chen")
      if holder is :renamed { rename(bo, "Robert Chen") }
    } else {
      invite_as(firm.lena, "Bo Chen", "bo@example.com")
    }

    bo_id = id_of(firm.lena, "bo")
    if holder is :ended | :ended_and_withdrawn { firm.lena.send(Server.people.disable(bo_id)) }
    if holder is :withdrawn | :ended_and_withdrawn { firm.lena.send(Server.people.withdraw(bo_id)) }
    if way is :inviting_again { invite_as(firm.lena, "Cy", "cy@example.com") }

    is_held = holder is :working | :invited | :ended
    spellings: List<(UserName, Bool)> = [
      ("Bo Chen", true),
      (" bo  CHEN", true),
      ("B\u{200b}o\u{a0}Chen\u{200e}", true),
      ("BoChen", false),
    ]
    for (name, looks_alike) in spellings {
      expect refusal(() => if way is :renaming {
        rename(firm.ann, name)
      } else {
        invite_as(firm.lena, name, "cy@example.com")
      }) == if is_held and looks_alike { taken } else { "" }
    }
  })
}

fn refusal(request: fn() fails calls.CallError) -> Text {
  request() catch e { return e.message }
  ""
}

test "a leaver keeps their name, and a withdrawn invitation frees one" {
  in_firm(firm => {
    firm.lena.send(Server.people.disable(invited("Bo").1))
    since = checkpoint()
    expect invite_as(firm.lena, "Bo", "bo2@example.com") fails e and e.message == taken
    wait(1m)
    expect since.outgoing_calls("MAIL bo2@example.com").is_empty()
    invite_as(firm.lena, "Bo K.", "bo2@example.com")

    invite_as(firm.lena, "Cy", "cu@example.com")
    firm.lena.send(Server.people.withdraw(id_of(firm.lena, "cu")))
    for _ in 0..2 {
      before = checkpoint()
      invite_as(firm.lena, "Cy", "cy@example.com")
      _ = mailed_code("cy", before)
    }

    expect firm.lena.send(Server.office.overview()).colleagues.map(it => it.name)
      == ["Ann", "Bo K.", "Cy", "Lena"]
  })
}

test "a lawyer who's added at start-up may be a twin, and twins stay until one is changed" {
  in_firm(firm => {
    rename(firm.ann, "Lawyer")
    kill()
    start(["ADMIN_EMAIL=max@example.com"])
    expect signed_in("max").send(Server.account.me()).name == "Lawyer"
    rename(firm.ann, "LAWYER")
    firm.lena.send(Server.people.disable(id_of(firm.lena, "max")))
    rename(firm.ann, "Ann")
    expect rename(firm.ann, "Lawyer") fails e and e.message == taken
  })
}

test "when a renaming and an invitation ask for one name at once, just one gets it" {
  in_firm(firm => {
    simulate(only: [], () => {
      (renaming, inviting) = tasks.all(
        () => refusal(() => rename(firm.ann, "Cy")),
        () => refusal(() => invite_as(firm.lena, "CY", "cy@example.com")),
      )
      expect [renaming, inviting].sorted() == ["", taken]
    })
  })
}

test "each form says that a name is taken" with test_tabs {
  in_firm(firm => {
    ann = firm.ann.open_tab("/account")
    ann.type("Your name", "Lena")
    ann.click("Change name")
    expect ann.texts(css(".form-error")) == [taken]

    lena = firm.lena.open_tab("/office")
    lena.type("Their name", "ann")
    lena.type("Their email", "amy@example.com")
    lena.click("Invite")
    expect lena.texts(css(".field-error")) == [taken] and lena.is_focused("Their name")
  })
}
