// Scenes run the real main on a simulated network, disk and clock.
import server/scenarios
import ./helpers/accounts { joined }  // so that stet eval has it

// Starts the server and runs a scene, which begins just after 09:00 UTC on 2027-03-01.
pub fn play(scene: fn()) { play_in("UTC", scene) }

pub fn play_in(time_zone: Str, scene: fn()) {
  settings: [Str] = [
    "TIME_ZONE={time_zone}",
    "ADMIN_EMAIL=admin@example.com",
    "ADMIN_PASSWORD=a-password",
    "SMTP={scenarios.mail_relay_address("smtp")}",
    "MAIL_FROM=app@example.com",
    "SITE_URL=https://app.example",
  ]

  scenarios.run(main, settings: settings, scene)
}
