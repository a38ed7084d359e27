import test_tabs { css }
import server/scenarios { becomes_true, kill, move_clock, start }
import ./account { signed_in }
import ./fixtures { in_firm, march }
import ./main { play }
import ./people { id_of, invite_as, invited }

with scenarios

test "the day changes at midnight in the office's time zone" with test_tabs {
  play(() => {
    lena = signed_in("lena")
    expect lena.send(Server.office.overview()).today == march(1)
    tab = lena.open_tab("/office")
    tab.type("Time zone", "Pacific/Honolulu")
    tab.click("Save time zone")
    expect lena.send(Server.office.overview()).today == march(0)  // It's 11 p.m. there.
    move_clock(1h)
    expect lena.send(Server.office.overview()).today == march(1)
  })
}

test "midnight moves with summer time" {
  db = State { time_zone: "America/New_York" }
  for (day, utc_hour) in [(14, 5), (15, 4)] {
    midnight = march(day).start_of_day() + 1h * utc_hour
    expect (db.date_at(midnight - 1s), db.date_at(midnight)) == (march(day - 1), march(day))
  }
}

// `State.date_at` would quietly count in UTC for one that didn't.
test "every time zone that's offered can be loaded" {
  for name in tzdata.names() { expect tzdata.load(name) is not none }
}

test "only the lawyer sets the time zone, and only to a real one" {
  play(() => {
    (lena, (ann, _)) = (signed_in("lena"), invited("ann"))
    expect ann.send(Server.office.set_time_zone(Edit.of("UTC", "Asia/Tokyo"))) fails e
      and e.kind is :forbidden
    expect lena.send(Server.office.set_time_zone(Edit.of("UTC", "Mars/Olympus"))) fails e
      and e.message == "Choose a time zone from the list."
    expect lena.send(Server.office.setup_left()).has(:set_time_zone)
  })
}

test "a step can still be finished if a new time zone has put today before the last one" {
  in_firm(firm => {
    id = firm.open("Okafor")
    _ = firm.lena.send(Server.office.set_time_zone(Edit.of("UTC", "Pacific/Honolulu")))
    expect firm.next(id).silence.days_so_far() == 0
    firm.finish(id, "File", done_on: 0)
    expect firm.next(id).silence.since == march(0)
  })
}

test "an office that is in UTC can say so, and isn't asked again" with test_tabs {
  play(() => {
    tab = signed_in("lena").open_tab("/")
    tab.click("set the office's time zone")
    tab.click("Save time zone")
    tab.click("Today")
    expect tab.texts(css(".setup a")) == ["invite your assistant", "enter your own name"]
  })
}

test "the banner names only what's still to do, in whatever order that's done" with test_tabs {
  links: List<Text> = ["set the office's time zone", "invite your assistant", "enter your own name"]
  order = each([0, 1, 2], [0, 2, 1], [1, 0, 2], [1, 2, 0], [2, 0, 1], [2, 1, 0])
  play(() => {
    lena = signed_in("lena")
    tab = lena.open_tab("/")
    var left = copy links
    expect tab.texts(css(".setup a")) == left
    for done in order {
      match done {
        0 => {
          _ = lena.send(Server.office.set_time_zone(Edit.of("UTC", "Asia/Tokyo")))
        }
        1 => invite_as(lena, "Ann", "ann@example.com")
        else => {
          _ = lena.send(Server.account.rename(Edit.of("Lawyer", "Lena")))
        }
      }

      left.retain(it => it != links[done])
      expect becomes_true(5s, () => tab.texts(css(".setup a")) == left)
      expect tab.has_text(css("main"), "UTC") == left.has(links[0])
    }

    expect tab.count(css(".setup")) == 0
  })
}

test "an invitation counts though its person has left, and not if it was withdrawn" {
  play(() => {
    kill()
    start(["ADMIN_EMAIL=mistyped@example.com"])
    lena = signed_in("lena")
    invite_as(lena, "Ann", "amn@example.com")
    lena.send(Server.people.withdraw(id_of(lena, "amn")))
    expect lena.send(Server.office.setup_left()).has(:invite_assistant)
    lena.send(Server.people.disable(invited("Ann").1))
    expect not lena.send(Server.office.setup_left()).has(:invite_assistant)
  })
}
