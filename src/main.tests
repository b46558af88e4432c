// Scenes run the real main on a simulated network, disk and clock.
import server/scenarios
import ./account { joined }  // so that stet eval has it
import ./dealer { StackedDeck }
import ./lobby { host_game }   // so that stet eval has it
import ./turns { start_game }  // so that stet eval has it

// Starts the server and runs a scene.
pub fn play(scene: fn()) { scenarios.run(main, settings: mail_settings(), scene) }

// The same, but every game gets the same deal, and its host goes first.
pub fn play_with_stacked_deck(scene: fn()) {
  scenarios.run(main_with_stacked_deck, settings: mail_settings(), scene)
}

fn main_with_stacked_deck() -> u8 {
  with Random = StackedDeck {} { main() }
}

fn mail_settings() -> List<Text> {
  [
    "SMTP={scenarios.mail_relay_address("smtp")}",
    "MAIL_FROM=app@example.com",
    "SITE_URL=https://app.example",
  ]
}
