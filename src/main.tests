// Scenes run the real main on a simulated network, disk and clock.
import server/scenarios
import ./account { joined }   // so that stet eval has it
import ./fair { with_cooks }  // so that stet eval has it
import ./loaded_dice { LoadedDice }

// Starts the server and runs a scene.
pub fn play(scene: fn()) { play_on(main, scene) }

pub fn play_with_loaded_dice(scene: fn()) {
  play_on(() => {
    with Random = LoadedDice {} { main() }
  }, scene)
}

// Put any settings that the server needs here, as in "LIMIT=5".
fn play_on(server: concurrent fn() -> u8, scene: fn()) {
  settings: [Str] = [
    "ADMIN_EMAIL=admin@example.com",
    "ADMIN_PASSWORD=a-password",
    "SMTP={scenarios.mail_relay_address("smtp")}",
    "MAIL_FROM=app@example.com",
    "SITE_URL=https://app.example",
  ]

  scenarios.run(server, settings: settings, scene)
}
