// A turn ends by the server's clock, and the device's may be wrong.
import ../../src/games

// Draws nothing, but sets `now` to the server's time once a second, or to none while that isn't
// known.
pub view ServerClock(edit now: Moment?) {
  task tick {
    loop {
      @now = none
      server_now = await Server.games.server_time() catch _ {
        await sleep(5s)
        continue
      }

      // The device's two clocks part if its date is set or if it sleeps. Then this asks again.
      (date, steady) = (Clock.now(), Clock.monotonic())
      while -2s < (Clock.now() - date) - (Clock.monotonic() - steady) < 2s {
        @now = server_now + (Clock.now() - date)
        await sleep(1s)
      }
    }
  }
}
