// Scenes run the real main on a simulated network, disk and clock.
import server/scenarios { anonymous, kill, start }
import ./account { joined, signed_in }
import ./ranking
import ./town { settled_town }

// Starts the server, with an admin and a fake mail relay, and runs a scene.
pub fn play(scene: fn()) {
  settings: [Str] = [
    "ADMIN_EMAIL=admin@example.com",
    "ADMIN_PASSWORD=a-password",
    "SMTP={scenarios.mail_relay_address("smtp")}",
    "MAIL_FROM=app@example.com",
    "SITE_URL=https://app.example",
  ]

  scenarios.run(main, settings: settings, scene)
}

test "everyone is sent the same front page, before a crash and after it" with scenarios {
  play(() => {
    town = settled_town()
    visitors_page = anonymous().send(Server.ranking.front_page())
    kill()
    start([])
    for person in town.old_mill.residents + [joined("kim"), signed_in("admin")] {
      expect person.send(Server.ranking.front_page()) == visitors_page
    }
  })
}
