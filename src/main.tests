// Scenes run the real main on a simulated network, disk and clock.
import test_tabs { css, open_tab }
import server/scenarios
import ./helpers/accounts { joined, sign_in_by_form }  // `joined` is for stet eval.
import ./helpers/files { file_of }
import ./helpers/screens { choose_file }

// Starts the server and runs a scene, which begins just after 09:00 UTC on 2027-03-01.
pub fn play(scene: fn()) { play_in("UTC", scene) }

pub fn play_in(time_zone: Str, scene: fn()) {
  settings: [Str] = [
    "TIME_ZONE={time_zone}",
    "ADMIN_EMAIL=admin@example.com",
    "ADMIN_PASSWORD=a-password",
    "SMTP={scenarios.mail_relay_address("smtp")}",
    "MAIL_FROM=app@example.com",
    "SITE_URL=https://app.example",
  ]

  scenarios.run(main, settings: settings, scene)
}

test "the example in README.md runs as it's shown" with scenarios, test_tabs {
  trials = file_of([
    "1001,Ann Lee,ann@example.com,Cloud,2026-01-05,,",
    `1002,"Ray, Bo",bo@example.com,Cloud,2026-01-05,2026-01-10,Too firm`,
    "1003,Cy Orr,cy@example.com,Cloud,2026-01-05,2026-02-04,Too hot",
    "1004,Di Fox,di@example.com,Cloud,2026-01-05,,",
  ])

  play(() => {
    tab = open_tab("/")
    sign_in_by_form(tab, "admin", "a-password")
    tab.click("Models")
    tab.type("New model", "Cloud")
    tab.click("Add model")
    tab.click("Deliveries")
    tab.click("Import a file")
    choose_file(tab, trials, name: "trials.csv")
    expect tab.texts(css(".stats dd")) == ["4", "0", "0", "0"]
    tab.click("Import")
    tab.click("Results")
    expect tab.texts(css(".bar .is-silent")) == ["3", "2", "2"]
    expect tab.texts(css(".bar .is-returned")) == ["1", "2", "2"]
    expect tab.texts(css(".bounds")) == ["0% to 75%", "0% to 50%", "0% to 50%"]
  })
}
