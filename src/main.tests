// Scenes run the real main on a simulated network, disk and clock.
import server/scenarios
import ./people { invited }  // so that stet eval has it

// Starts the server and runs a scene. Put any settings that the server needs here, as in "LIMIT=5".
pub fn play(scene: fn()) { play_on([], scene) }

// The same, on a library that an earlier release saved. Pass its folder, as `embed` gives it.
pub fn play_on(library: [(Str, [u8])], scene: fn()) {
  paths: List<Text> = library.map(((name, _)) => "data/{name}")
  var files = List<(Str, [u8])>()
  for i, (_, bytes) in library { files.push((paths[i], bytes)) }
  settings: [Str] = [
    "ADMIN_EMAIL=curator@example.com",
    "ADMIN_PASSWORD=a-password",
    "SMTP={scenarios.mail_relay_address("smtp")}",
    "MAIL_FROM=app@example.com",
    "SITE_URL=https://app.example",
  ]

  scenarios.run(main, settings: settings, files: files, scene)
}
