import test_tabs
import server/scenarios { move_clock }
import ./account { signed_in }
import ./fixtures { march }
import ./main { play }
import ./people { invited }

with scenarios

test "the day changes at midnight in the office's time zone" with test_tabs {
  play(() => {
    lena = signed_in("lena")
    expect lena.send(Server.office.overview()).today == march(1)
    tab = lena.open_tab("/office")
    tab.type("Time zone", "Pacific/Honolulu")
    tab.click("Save time zone")
    expect lena.send(Server.office.overview()).today == march(0)  // It's 11 p.m. there.
    move_clock(1h)
    expect lena.send(Server.office.overview()).today == march(1)
  })
}

test "only the lawyer sets the time zone, and only to a real one" {
  play(() => {
    (lena, (ann, _)) = (signed_in("lena"), invited("ann"))
    expect ann.send(Server.office.set_time_zone(Edit.of("UTC", "Asia/Tokyo"))) fails e
      and e.kind is :forbidden
    expect lena.send(Server.office.set_time_zone(Edit.of("UTC", "Mars/Olympus"))) fails e
      and e.message == "Choose a time zone from the list."
    expect not lena.send(Server.office.overview()).has_time_zone
  })
}
