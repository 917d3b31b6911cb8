// Scenes run the real main on a simulated network, disk and clock.
import server/rules { no_caller }
import server/scenarios
import ./helpers { joined }  // so that stet eval has it

fn scene_settings() -> List<Text> {
  [
    "ADMIN_EMAIL=admin@example.com",
    "ADMIN_PASSWORD=a-password",
    "SMTP={scenarios.mail_relay_address("smtp")}",
    "MAIL_FROM=app@example.com",
    "SITE_URL=https://app.example",
  ]
}

// Starts the server and runs a scene.
pub fn play(scene: fn()) { scenarios.run(main, settings: scene_settings(), scene) }

// As `play`, but `start(["DISABLED={id}"])` disables that account as earlier releases did, which
// left its offers waiting.
pub fn play_with_old_data(scene: fn()) {
  scenarios.run(disable_and_serve, settings: scene_settings(), scene)
}

fn disable_and_serve() -> u8 {
  if Env.get("DISABLED") is some(id) {
    _ = disable_only(id) catch e { panic("couldn't disable them: {e}") }
  }

  main()
}

fn disable_only(id: Str) {
  with saved_state.Store = database.open(state.store_options) {
    database.change(no_caller(), (_, tx) => {
      members.disable(edit tx, id, members.allowed_by_app(), database)
    })
  }
}
