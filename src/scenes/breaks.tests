// The breaks of a match, through the page.
import test_tabs { BrowserTab, css }
import server/scenarios { becomes_true, kill, start, wait }
import ../account { joined }
import ../dealer { play_with_offices }
import ../helpers/screens { shows_ride, tab_for }
import ../helpers/tables { match_of, shown, start_game, Table }
import ../lobby
import ../main { play }

with scenarios, test_tabs

// Plays a ride among two people and a robot, which goes first.
fn ride_with_robot(table: Table) {
  for _ in 0..4 {
    wait(3s)
    table.play_turns(2)
  }
}

test "the next ride begins on every open screen once the last person is ready" {
  set_time_limit(3m)
  play_with_offices(2, [], () => {
    table = start_game(["ann", "bo"], match_of(3), robots: 1)
    ride_with_robot(table)
    ended_at = Clock.now()
    (ann, bo) = (tab_for(table, 0), tab_for(table, 1))
    expect shows_ride(ann, "Ride 1 of 3") and ann.is_visible("Waiting for you and bo.")
    expect not ann.is_visible("Ride again")
    ann.click("Ready")
    table.ready(0)
    expect ann.is_visible("Waiting for bo.") and not ann.is_visible("Ready")
    expect becomes_true(2s, () => bo.is_visible("Waiting for you."))

    kill()
    start([])
    wait(ended_at + 4m - Clock.now())
    expect becomes_true(1.1s, () => ann.texts(css("[role=timer]")) == ["5:59 left"])
    expect ann.is_visible("Waiting for bo.")
    pressed_at = Clock.now()
    bo.click("Ready")
    expect becomes_true(2s, () => shows_ride(ann, "Ride 2 of 3") and shows_ride(bo, "Ride 2 of 3"))
    expect ann.texts(css("h1")) == ["Your turn"] and bo.texts(css("h1")) == ["ann's turn"]
    expect ann.count(css(".placed")) == 0 and ann.count(css(".pin")) == 2
    expect 10m <= table.seen_from(0).due - pressed_at < 10m + 500ms
  })
}

test "a break that runs out begins the next ride, and a hidden tab says whose turn it is" {
  set_time_limit(3m)
  play_with_offices(2, [], () => {
    table = start_game(["ann", "bo"], match_of(3), robots: 1)
    ride_with_robot(table)
    ended_at = Clock.now()
    ann = tab_for(table, 0)
    ann.click("Ready")
    ann.hide()
    wait(ended_at + 599s - Clock.now())
    expect shown(table.people[0], table.code).ride == 0 and ann.title() == "Monday"
    wait(20s)
    expect ann.title() == "Your turn · Monday"
    expect 20m - 100ms < table.seen_from(0).due - ended_at < 20m + 100ms
  })
}

test "the car runs at the end of each ride that a rider watches, even after a gap" {
  set_time_limit(3m)
  play(() => {
    table = start_game(["ann", "bo"], match_of(3))
    table.play_turns(12)
    tab = tab_for(table, 0)
    tab.set_frame_rate(5)
    expect tab.count(css(".standings")) == 1

    // The screen goes straight from one break to the next.
    tab.set_network(:offline)
    table.end_break()
    table.play_turns(12)
    tab.set_network(:ok)
    expect becomes_true(30s, () => shows_ride(tab, "Ride 2 of 3"))
    expect tab.texts(css("h1")) == ["All aboard!"] and tab.is_enabled("Ready")
  })
}
