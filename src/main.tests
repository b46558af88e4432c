// Scenes run the real main on a simulated network, disk and clock.
import random
import sim
import tasks
import server/scenarios
import ./account { joined }                                  // so that stet eval has it
import ./helpers/tables { host_game, match_of, start_game }  // so that stet eval has them

// Starts the server and runs a scene.
pub fn play(scene: fn()) { scenarios.run(main, settings: mail_settings(), scene) }

pub fn mail_settings() -> List<Text> {
  [
    "SMTP={scenarios.mail_relay_address("smtp")}",
    "MAIL_FROM=app@example.com",
    "SITE_URL=https://app.example",
  ]
}

// Makes this many calls at about the same time. A scene is too long for `simulate` to try many
// orders of it, so the test takes a seed too, which starts each call up to 3 ms late.
pub fn race<T: Owned>(seed: sim.Seed, count: Size, call: concurrent fn(Int) -> T) -> List<T> {
  var lots = random.new(seed)
  delays = List.filled_by(count, _ => 1ms * lots.below(4))
  simulate(only: [], () => tasks.map_index(count, i => {
    sim.sleep(delays[i])
    call(i)
  }))
}
