// Scenes run the real main on a simulated network, disk and clock.
import server/scenarios
import ./helpers/people { joined }  // so that stet eval has it

// A search that's told to slow down would no longer be testing what it's sent.
pub const unpaced = "PACE=1000"

// Starts the server and runs a scene.
pub fn play(scene: fn()) { play_with([], scene) }

pub fn play_with(more_settings: [Str], scene: fn()) {
  settings: [Str] = [
    "SMTP={scenarios.mail_relay_address("smtp")}",
    "MAIL_FROM=app@example.com",
    "SITE_URL=https://app.example",
  ]

  scenarios.run(main, settings: settings + more_settings, scene)
}
