// Scenes run the real main on a simulated network, disk and clock.
import server/scenarios
import ./account { joined }  // so that stet eval has it

// Starts the server and runs a scene. Put any settings that the server needs here, as in "LIMIT=5".
pub fn play(scene: fn()) { play_in_saved_town([], scene) }

// The server starts on a folder of data that an earlier release saved, as `embed` gives it.
pub fn play_in_saved_town(folder: [(Str, [u8])], scene: fn()) {
  settings: [Str] = [
    "ADMIN_EMAIL=admin@example.com",
    "ADMIN_PASSWORD=a-password",
    "SMTP={scenarios.mail_relay_address("smtp")}",
    "MAIL_FROM=app@example.com",
    "SITE_URL=https://app.example",
  ]

  paths: List<Text> = folder.map(((name, _)) => "data/{name}")
  files = List.filled_by(folder.size, i => (paths[i][..], folder[i].1))
  scenarios.run(main, settings: settings, files: files, scene)
}
