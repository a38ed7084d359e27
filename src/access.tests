import calls { Edit, ExportCall }
import server/access_test { Customer }
import server/scenarios { TestClient, anonymous }
import server/two_worlds
import ./account { signed_in }
import ./deadlines
import ./fixtures { details, march, plan, terms }
import ./invitations
import ./main { play }
import ./matters { Opening }
import ./office
import ./people { id_of, invite_as, invited, seen_tally }

// This finds each export by itself, and fails if an assistant can use what's only for the lawyer,
// or if someone who has left can use anything. The office's matters are meant to be shared.
test "each route keeps to the people that it's for" with scenarios {
  set_time_limit(5m)
  access_test.run(play, set_up_users, [
    :shared("/_calls/account/is_server_new"),
    :shared("/_calls/reset/*"),
    :shared("/_calls/agenda/*"),
    :shared("/_calls/deadlines/* except /_calls/deadlines/strike_out"),
    :shared("/_calls/docket/*"),
    :shared("/_calls/history/*"),
    :shared("/_calls/matters/*"),
    :shared("/_calls/steps/*"),
    :shared("/_calls/undo/*"),
    :shared("/_calls/office/overview"),
  ])
}

// This plays a scene twice, changing only a secret, and fails if any route then sends an outsider
// something different.
test "only the lawyer can tell what someone's email address is" with scenarios {
  set_time_limit(5m)
  two_worlds.run(play, worlds => {
    (lena, (bo, _)) = (signed_in("lena"), invited("bo"))
    seen = seen_tally(lena)
    _ = worlds.secretly_either(
      owner: lena,
      outsiders: [bo, anonymous()],
      () => lena.post_call(Server.invitations.send(seen, "Ann", "ann@example.com", :assistant)),
      () => lena.post_call(Server.invitations.send(seen, "Ann", "amy@example.com", :assistant)),
    )

    try_time_zone([bo, anonymous()])
  })
}

test "neither a stranger nor someone who has left can tell anything about a matter" with scenarios {
  set_time_limit(5m)
  two_worlds.run(play, worlds => {
    (lena, (leaver, leaver_id)) = (signed_in("lena"), invited("bo"))
    lena.send(Server.people.disable(leaver_id))
    lena_id = lena.send(Server.account.me()).id
    _ = worlds.secretly(
      owner: lena,
      outsiders: [leaver, anonymous()],
      () => lena.post_call(opening("Okafor", lena_id)),
    )
    try_time_zone([leaver, anonymous()])
  })
}

// two_worlds can't make up a time zone's name by itself.
fn try_time_zone(outsiders: [TestClient]) {
  for outsider in outsiders {
    _ = outsider.post_call(Server.office.set_time_zone(Edit.of("UTC", "Asia/Tokyo")))
  }
}

fn opening(label: Str, owner_id: Str) -> ExportCall<Text> {
  next = plan("Call", owner_id, march(20))
  Server.matters.open(Opening { details: details(label), last_worked_on: march(1), next })
}

const all_but_signing_in = "/_calls/* except /_calls/account/sign_in /_calls/account/is_server_new /_calls/reset/* /_calls/sign_out"

// This is called for each of two assistants, on one server.
fn set_up_users(name: Str) -> Customer {
  ((assistant, _), (signed_out, _)) = (invited(name), invited("old-{name}"))
  expect signed_out.post("/_calls/sign_out", "").status() == 204
  (lena, (leaver, leaver_id)) = (signed_in("lena"), invited("left-{name}", :lawyer))
  _ = assistant.send(opening("Estate of {name}", leaver_id))
  suit = assistant.send(opening("Suit of {name}", leaver_id))
  assistant.send(Server.deadlines.add(suit, terms("Trial of {name}", 10)))
  lena.send(Server.people.disable(leaver_id))
  invite_as(lena, "Temp", "temp-{name}@example.com")
  lena.send(Server.people.withdraw(id_of(lena, "temp-{name}")))
  Customer {
    people: [assistant],
    staff: [copy lena],
    staff_only: [
      "/_calls/closing/*",
      "/_calls/deadlines/strike_out",
      "/_calls/invitations/*",
      "/_calls/people/*",
      "/_calls/office/* except /_calls/office/overview",
    ],
    refused: [(signed_out, all_but_signing_in), (leaver, all_but_signing_in)],
  }
}
