import server/scenarios { anonymous }
import ./account { signed_in }
import ./fixtures { details, march, plan }
import ./main { play }

with scenarios

fn opening(label: Str) -> Opening {
  Opening {
    details: details(label),
    last_worked_on: march(1),
    first: plan("Call", "ann", march(2)),
  }
}

test "no two matters have the same label, however it's typed" {
  play(() => {
    ann = signed_in("lena")
    _ = ann.send(Server.matters.open(opening("Okafor estate")))
    expect ann.send(Server.matters.open(opening(" OKAFOR Estate "))) fails e
      and e.message == "Another matter, open or closed, has that label."
    expect ann.send(Server.matters.labels()) == ["Okafor estate"]
    expect anonymous().send(Server.matters.labels()) fails e and e.kind is :signed_out
  })
}
