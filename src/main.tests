// Scenes run the real main on a simulated network, disk and clock.
import server/scenarios
import ./friends { gather, set_off }  // so that stet eval has them
import ./users { joined }             // so that stet eval has it

// Starts the server and runs a scene.
pub fn play(scene: fn()) { play_with(main, [], scene) }

pub fn play_with(program: concurrent fn() -> u8, more_settings: [Str], scene: fn()) {
  settings: [Str] = [
    "SMTP={scenarios.mail_relay_address("smtp")}",
    "MAIL_FROM=app@example.com",
    "SITE_URL=https://app.example",
  ]

  scenarios.run(program, settings: settings + more_settings, scene)
}
