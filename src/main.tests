// Scenes run the real main on a simulated network, disk and clock.
import test_tabs { css, open_tab }
import server/scenarios
import ./account { sign_in_by_form, signed_in }  // `signed_in` is for stet eval.

// Starts the server and runs a scene. Put any settings that the server needs here, as in "LIMIT=5".
pub fn play(scene: fn()) {
  settings: [Str] = [
    "ADMIN_EMAIL=lena@example.com",
    "ADMIN_PASSWORD=a-password",
    "SMTP={scenarios.mail_relay_address("smtp")}",
    "MAIL_FROM=app@example.com",
    "SITE_URL=https://app.example",
  ]

  scenarios.run(main, settings: settings, scene)
}

pub fn play_without_settings(scene: fn()) { scenarios.run(main, scene) }

test "the example in README.md goes as it says" with scenarios, test_tabs {
  play(() => {
    tab = open_tab("/")
    sign_in_by_form(tab, "lena", "a-password")
    tab.click("Open a matter")
    tab.type("File label", "Brandt lease")
    tab.type("Next step", "Draft the brief")
    tab.click("Tomorrow")
    tab.click("Open matter")
    tab.click("Finish")
    tab.type("Next step", "Send the brief to the client")
    tab.click(css("dialog button", text: "Today"))
    tab.click("Finish and plan next")
    tab.click(css("nav a", text: "Today"))
    expect tab.texts(css("#due .task")) == ["Send the brief to the client"]
    expect tab.has_text(css("#done"), "Draft the brief") and tab.count(css(".quiet-row")) == 0

    tab.click(css("#due button", text: "Change"))
    tab.type("Date", "2027-05-01")
    expect tab.has_text(css(".forecast"), "over the limit of 21.")
    tab.click("Save step")
    expect tab.texts(css("#too-quiet li a")) == ["Brandt lease"]
  })
}
