// Scenes run the real main on a simulated network, disk and clock.
import server/scenarios
import ./account { joined }          // so that stet eval has it
import ./helpers { busy_rehearsal }  // and this

// Starts the server and runs a scene.
pub fn play(scene: fn()) { play_with(scenarios.no_other_programs, scene) }

// Put any settings that the server needs here, as in "LIMIT=5".
pub fn play_with(other_programs: concurrent fn(Str) -> u8, autostart: Bool = true, scene: fn()) {
  settings: [Str] = [
    "ADMIN_EMAIL=admin@example.com",
    "ADMIN_PASSWORD=a-password",
    "SMTP={scenarios.mail_relay_address("smtp")}",
    "MAIL_FROM=app@example.com",
    "SITE_URL=https://app.example",
  ]

  scenarios.run(
    main,
    autostart: autostart,
    settings: settings,
    other_programs: other_programs,
    scene,
  )
}
