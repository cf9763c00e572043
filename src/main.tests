// Scenes run the real main on a simulated network, disk and clock. helpers/ has what they share.
import server/scenarios
import ./helpers/samples { busy_workshop }  // so that stet eval has it

// Starts the server and runs a scene. Put any settings that the server needs here, as in "LIMIT=5".
pub fn play(scene: fn()) {
  settings = mail_settings() + ["ADMIN_EMAIL=admin@example.com", "ADMIN_PASSWORD=a-password"]
  scenarios.run(main, settings: settings.map(it => it[..]), scene)
}

pub fn mail_settings() -> List<Text> {
  [
    "SMTP={scenarios.mail_relay_address("smtp")}",
    "MAIL_FROM=app@example.com",
    "SITE_URL=https://app.example",
  ]
}
