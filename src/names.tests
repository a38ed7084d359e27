// Nobody takes a name that looks like a colleague's.
import calls { Edit }
import server/scenarios { TestClient }
import ./account { UserName }
import ./fixtures { in_firm }

with scenarios

const taken = "Someone else in the office has that name, or had it when they left."

fn rename(person: TestClient, name: UserName) {
  _ = person.send(Server.account.rename(Edit.of(person.send(Server.account.me()).name, name)))
}

test "the assistant can't take the lawyer's name, but can respell her own" {
  in_firm(firm => {
    rename(firm.lena, "Lena Ortiz")
    expect rename(firm.ann, "lena  ortiz") fails e and e.message == taken
    rename(firm.ann, "ANN")
    expect firm.ann.send(Server.account.me()).name == "ANN"
  })
}
