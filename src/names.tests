// Nobody takes a name that looks like a colleague's.
import calls { Edit }
import server/scenarios { TestClient }
import ./account { UserName }
import ./fixtures { in_firm }
import ./people { id_of, invited }

with scenarios

const taken = "Someone else in the office has that name, or had it when they left."

fn rename(person: TestClient, name: UserName) {
  _ = person.send(Server.account.rename(Edit.of(person.send(Server.account.me()).name, name)))
}

test "the assistant can't take the lawyer's name, but can respell her own" {
  in_firm(firm => {
    rename(firm.lena, "Lena Ortiz")
    expect rename(firm.ann, "lena  ortiz") fails e and e.message == taken
    rename(firm.ann, "ANN")
    expect firm.ann.send(Server.account.me()).name == "ANN"
  })
}

type Holder = working | invited | ended | withdrawn | ended_and_withdrawn | renamed
type Way = renaming | inviting | inviting_again

test "a name is refused exactly when it looks like one that's held, however it's asked for" {
  set_time_limit(2m)
  (holder, way) = (Holder.all[each(0..Holder.all.size)], Way.all[each(0..Way.all.size)])
  in_firm(firm => {
    if holder is :working | :ended | :renamed {
      (bo, _) = invited("Bo")
      rename(bo, "Bo Chen")
      if holder is :renamed { rename(bo, "Robert Chen") }
    } else {
      firm.lena.send(Server.people.invite("Bo Chen", "bo@example.com", :assistant))
    }

    bo_id = id_of(firm.lena, "bo")
    if holder is :ended | :ended_and_withdrawn { firm.lena.send(Server.people.disable(bo_id)) }
    if holder is :withdrawn | :ended_and_withdrawn { firm.lena.send(Server.people.withdraw(bo_id)) }
    if way is :inviting_again {
      firm.lena.send(Server.people.invite("Cy", "cy@example.com", :assistant))
    }

    is_held = holder is :working | :invited | :ended
    spellings: List<(UserName, Bool)> = [
      ("Bo Chen", true),
      (" bo  CHEN", true),
      ("B\u{200b}o\u{a0}Chen\u{200e}", true),
      ("BoChen", false),
    ]
    for (name, looks_alike) in spellings {
      expect refusal(() => if way is :renaming {
        rename(firm.ann, name)
      } else {
        firm.lena.send(Server.people.invite(name, "cy@example.com", :assistant))
      }) == if is_held and looks_alike { taken } else { "" }
    }
  })
}

fn refusal(request: fn() fails calls.CallError) -> Text {
  request() catch e { return e.message }
  ""
}
