import test_tabs { css }
import server/scenarios { move_clock }
import ./account { signed_in }
import ./fixtures { in_firm, march }
import ./main { play }
import ./people { invited }
import ./steps

with scenarios

test "the day changes at midnight in the office's time zone" with test_tabs {
  play(() => {
    lena = signed_in("lena")
    expect lena.send(Server.office.overview()).today == march(1)
    tab = lena.open_tab("/office")
    tab.type("Time zone", "Pacific/Honolulu")
    tab.click("Save time zone")
    expect lena.send(Server.office.overview()).today == march(0)  // It's 11 p.m. there.
    move_clock(1h)
    expect lena.send(Server.office.overview()).today == march(1)
  })
}

test "midnight moves with summer time" {
  db = State { time_zone: "America/New_York" }
  for (day, utc_hour) in [(14, 5), (15, 4)] {
    midnight = march(day).start_of_day() + 1h * utc_hour
    expect (db.date_at(midnight - 1s), db.date_at(midnight)) == (march(day - 1), march(day))
  }
}

// `State.date_at` would quietly count in UTC for one that didn't.
test "every time zone that's offered can be loaded" {
  for name in tzdata.names() { expect tzdata.load(name) is not none }
}

test "only the lawyer sets the time zone, and only to a real one" {
  play(() => {
    (lena, (ann, _)) = (signed_in("lena"), invited("ann"))
    expect ann.send(Server.office.set_time_zone(Edit.of("UTC", "Asia/Tokyo"))) fails e
      and e.kind is :forbidden
    expect lena.send(Server.office.set_time_zone(Edit.of("UTC", "Mars/Olympus"))) fails e
      and e.message == "Choose a time zone from the list."
    expect not lena.send(Server.office.overview()).has_time_zone
  })
}

test "a step can still be finished if a new time zone has put today before the last one" {
  in_firm(firm => {
    id = firm.open("Okafor")
    _ = firm.lena.send(Server.office.set_time_zone(Edit.of("UTC", "Pacific/Honolulu")))
    expect firm.next(id).silence.days_so_far() == 0
    firm.finish(id, "File", done_on: 0)
    expect firm.next(id).silence.since == march(0)
  })
}

test "taking that finish back puts the silence back as it was, though that's later" {
  in_firm(firm => {
    id = firm.open("Okafor")
    _ = firm.lena.send(Server.office.set_time_zone(Edit.of("UTC", "Pacific/Honolulu")))
    before = firm.next(id)
    firm.finish(id, "File", done_on: 0)
    firm.ann.send(Server.steps.take_back(id, 2))
    expect firm.next(id).silence.since == march(1) and firm.next(id) == before
  })
}

test "an office that is in UTC can say so, and isn't asked again" with test_tabs {
  play(() => {
    tab = signed_in("lena").open_tab("/")
    tab.click("set the office's time zone")
    tab.click("Save time zone")
    tab.click("Today")
    expect tab.count(css(".setup")) == 0
  })
}
