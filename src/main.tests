// Scenes run the real main on a simulated network, disk and clock.
import test_tabs { css, open_tab }
import server/scenarios { checkpoint }
import ./office { address, approve, mailed_code, prepare, rows, sign_in_by_form, sign_out }
import ./office { hired }  // so that stet eval has it

// Starts the server and runs a scene.
pub fn play(scene: fn()) { play_in_zone("UTC0", scene) }

pub fn play_in_zone(zone: Str, scene: fn()) {
  settings: [Str] = [
    "TZ={zone}",
    "ADMIN_EMAIL=admin@example.com",
    "ADMIN_PASSWORD=a-password",
    "SMTP={scenarios.mail_relay_address("smtp")}",
    "MAIL_FROM=app@example.com",
    "SITE_URL=https://app.example",
  ]

  scenarios.run(main, settings: settings, scene)
}

test "README.md's example runs as shown, in one tab" with scenarios, test_tabs {
  set_time_limit(2m)
  play(() => {
    (tab, since) = (open_tab("/"), checkpoint())
    sign_in_by_form(tab, "admin", "a-password")
    tab.click("Duties")
    tab.click("Start from the standard list")
    tab.click("People")
    for name in ["Ann", "Bo"] {
      tab.click("Invite someone")
      tab.type("Full name", name)
      tab.type("Their email", address(name))
      tab.click("Invite")
    }

    for (name, duty, stand_in) in [("Ann", prepare, "Bo"), ("Bo", approve, "")] {
      tab.visit("/reset#{mailed_code(name, since)}")
      tab.type("Password", "their-password")
      tab.click("Set password")
      tab.click("Sign in with it")
      sign_in_by_form(tab, name, "their-password")
      tab.click(duty)
      tab.type("Main stand-in", stand_in)
      tab.click("Send my form")
    }

    sign_out(tab)
    sign_in_by_form(tab, "admin", "a-password")
    expect rows(tab) == ["Bo Prepare refunds Approve refunds While Ann is away High Open"]
    tab.click("Bo: Prepare refunds and Approve refunds")
    tab.click("Record an exception")
    tab.type("Last day that it applies", "2027-03-31")
    tab.type("Reason, and what makes up for the risk", "The director checks each refund.")
    tab.click("Record")
    expect tab.texts(css(".facts .two-lines")) == ["Excepted until Mar 31, 2027"]
  })
}
