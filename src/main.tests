// Scenes run the real main on a simulated network, disk and clock.
import server/scenarios
import ./helpers { joined }  // so that stet eval has it

// Starts the server and runs a scene. Its settings add the first breeder.
pub fn play(scene: fn()) { play_with([], scene) }

// The same, with a data folder that starts with these files.
pub fn play_with(files: [(Str, [u8])], scene: fn()) {
  settings: [Str] = [
    "ADMIN_EMAIL=breeder@example.com",
    "ADMIN_PASSWORD=a-password",
    "SMTP={scenarios.mail_relay_address("smtp")}",
    "MAIL_FROM=app@example.com",
    "SITE_URL=https://app.example",
  ]

  paths = files.map(it => "data/{it.0}")
  on_disk = List.filled_by(files.size, i => (paths[i][..], files[i].1))
  scenarios.run(main, settings: settings, files: on_disk, scene)
}
