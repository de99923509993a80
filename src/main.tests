// Scenes run the real main on a simulated network, disk and clock.
import server/scenarios { anonymous }
import ./account
import ./scenes/accounts { joined }  // so that stet eval has it

// Every scene's server starts with these, unless the scene restarts it with others.
pub fn scene_settings() -> List<Text> {
  [
    "ADMIN_EMAIL=admin@example.com",
    "ADMIN_PASSWORD=a-password",
    "JOIN_DOMAINS=example.com",
    "SMTP={scenarios.mail_relay_address("smtp")}",
    "MAIL_FROM=app@example.com",
    "SITE_URL=https://app.example",
  ]
}

// Starts the server and runs a scene. The steps that scenes share are in scenes/.
pub fn play(scene: fn()) {
  scenarios.run(main, settings: scene_settings().map(it => it[..]), scene)
}

test "with JOIN_DOMAINS absent, everyone needs an invitation" with scenarios {
  scenarios.run(main, () => {
    expect not anonymous().send(Server.account.is_joining_offered())
    expect anonymous().send(Server.account.join("h", "h@example.com", "a-password", none)) fails e
      and e.message == "You need an invitation to join."
  })
}

test "an entry of JOIN_DOMAINS that isn't a domain stops the server, and is named" with scenarios {
  entry = each(
    "@example.com",
    "ann@example.com",
    "*.example.com",
    ".example.com",
    "example",
    "10.0.0.5",
    "a.example b.example",
    "https://example.com",
  )
  scenarios.run(main, autostart: false, settings: ["JOIN_DOMAINS=branch.example, {entry}"], () => {
    ended = scenarios.run_command("")
    expect ended.exit_code == 2
    expect ended.stderr.contains("JOIN_DOMAINS") and ended.stderr.contains(entry)
    expect not ended.stderr.contains("branch.example")
  })
}
