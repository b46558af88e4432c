// The time left for a turn, on a device whose clock is wrong.
import test_tabs { BrowserTab, css }
import server/scenarios { becomes_true, move_clock, wait }
import ../helpers/screens { tab_for }
import ../helpers/tables { start_game }
import ../main { mail_settings }

with scenarios, test_tabs

// A scene has one date for the server and the tabs. The server is given this clock, which ignores
// `move_clock`, so that only sets the device's.
data SteadyClock { started: Moment, started_at: MonotonicTime }

SteadyClock is Clock {
  forward monotonic, monotonic_micros

  fn now(self) -> Moment { @started + (Clock.monotonic() - @started_at) }
}

fn main_with_steady_clock() -> u8 {
  with Clock = SteadyClock { started: Clock.now(), started_at: Clock.monotonic() } { main.main() }
}

fn play(scene: fn()) {
  scenarios.run(main_with_steady_clock, settings: mail_settings(), scene)
}

// The countdown ticks once a second, so it may take that long to show this.
fn counts_down_to(tab: BrowserTab, text: Str) -> Bool {
  becomes_true(1.1s, () => tab.texts(css("[role=timer]")) == [text])
}

test "the countdown is right on a device that's fast or slow" {
  play(() => {
    table = start_game(["ann", "bo"])
    started = Clock.monotonic()
    move_clock(each(3h, -3m))
    tab = tab_for(table, 0)
    wait(5s - (Clock.monotonic() - started))
    expect counts_down_to(tab, "9:55 left")
  })
}

test "the countdown stays right if the device's clock is set during a turn" {
  play(() => {
    table = start_game(["ann", "bo"])
    started = Clock.monotonic()
    tab = tab_for(table, 0)
    wait(2s)
    move_clock(each(3h, -3m))
    wait(5s - (Clock.monotonic() - started))
    expect counts_down_to(tab, "9:55 left")
  })
}

test "the countdown doesn't settle for the device's clock if it can't get the server's" {
  set_time_limit(2m)
  play(() => {
    table = start_game(["ann", "bo"])
    started = Clock.monotonic()
    move_clock(3m)
    tab = table.people[0].open_tab("/")
    tab.set_network(:lost_request(100), only: "server_time")
    tab.visit("/games/{table.code}")
    wait(40s)
    expect tab.is_visible("Place it") or tab.is_visible("Wait for your turn")
    tab.set_network(:ok)
    wait(1m - (Clock.monotonic() - started))
    expect counts_down_to(tab, "9:00 left")
  })
}

test "the home screen says when a turn ends by the server's clock" {
  play(() => {
    table = start_game(["ann", "bo"])
    wait(210s)
    move_clock(each(0s, 3h, -3m))
    tab = table.people[table.mover()].open_tab("/")
    expect tab.texts(css(".game-status small")) == ["Ends in 6 minutes"]
  })
}

test "the home screen doesn't time a new turn from when the last one ended" {
  set_time_limit(2m)
  play(() => {
    table = start_game(["ann", "bo"])
    tab = table.people[table.mover()].open_tab("/")
    table.play_turns(1)
    wait(9m)
    tab.set_network(:lost_request(100), only: "server_time")
    table.play_turns(1)
    wait(5s)
    expect tab.is_visible("Your turn") and tab.texts(css(".game-status small")) == []
  })
}

type Interruption = turn_goes_round | date_is_set

// The page may have to ask for the time again after these. Waking from sleep is like the second.
test "while the page can't get the server's time, it shows the right time left or none" {
  set_time_limit(5m)
  play(() => {
    table = start_game(["ann", "bo"])
    (address, time_left, right) = each<(Text, Text, Text)>(
      ("/", css(".game-status small"), "Ends in 6 minutes"),
      ("/games/{table.code}", css("[role=timer]"), "6:"),
    )

    tab = table.people[table.mover()].open_tab(address)
    wait(2s)
    tab.set_network(:lost_request(1000), only: "server_time", optional: true)
    match each<Interruption>(:turn_goes_round, :date_is_set) {
      :turn_goes_round => {
        table.play_turns(1)
        wait(2m)
        table.play_turns(1)
      }
      :date_is_set => move_clock(3h)
    }

    wait(190s)
    expect tab.texts(time_left).all(text => text.starts_with(right))
    tab.set_network(:ok)
    expect becomes_true(40s, () => tab.has_text(time_left, right))
  })
}
