// A match's score, through the page.
import test_tabs { BrowserTab, css }
import server/scenarios { becomes_true, wait }
import ../../share/setup { Setup }
import ../../share/track { Move }
import ../account { joined }
import ../dealer { play_with_offices }
import ../helpers/rides {
  play_longest_match, play_rides, ride_12_5_7, ride_12_7_10, ride_5_12_7, ride_6_9_9, ride_8_10_8,
}
import ../helpers/screens { charted_speeds, pins, shows_ride, tab_for }
import ../helpers/tables { match_of, shown, start_call, start_game }
import ../lobby
import ../main { play }

with scenarios, test_tabs

// Each row has the rider, their place, their sum, their wins and each ride's total.
fn score_rows(tab: BrowserTab) -> List<Text> {
  List.filled_by(tab.count(css(".scoreboard tbody tr")), row => {
    line: Text = ".scoreboard tbody tr:nth-child({row + 1})"
    tab.texts(css("{line} .rider-name, {line} td:not(:first-child)")).join(" ")
  })
}

test "the scoreboard stands still through a ride, opens the earlier ones and names the winner" {
  set_time_limit(3m)
  play_rides([ride_6_9_9, ride_12_7_10, ride_8_10_8], () => {
    table = start_game(["ann", "bo", "cy"], match_of(3))
    ann = tab_for(table, 0)
    ann.set_frame_rate(5)
    expect shows_ride(ann, "Ride 1 of 3") and ann.count(css(".scoreboard")) == 0
    for ride in [ride_6_9_9, ride_12_7_10] {
      ride.build(table)
      table.end_break()
    }

    standing: List<Text> = ["bo 1st 16 1 9 7", "ann 2nd 18 1 6 12", "cy 3rd 19 0 9 10"]
    moves = ride_8_10_8.moves()
    for placed, move in moves {
      expect becomes_true(2s, () => ann.is_visible("Pieces placed: {placed} of 12"))
      expect shows_ride(ann, "Ride 3 of 3") and score_rows(ann) == standing
      if placed < 11 { table.place(move) }
    }

    expect ann.texts(css(".scoreboard th"))[4..] == ["Ride 1", "Ride 2"]
    ann.click(css(".scoreboard a", text: "Ride 1"))
    expect shows_ride(ann, "Ride 1 of 3") and ann.texts(css("h1")) == ["You win!"]
    expect charted_speeds(ann) == [4, 5, 4, 5, 4, 3, 4, 5, 4, 3, 4, 5]
    expect pins(ann) == [(0, "cy"), (1, "bo"), (5, "You"), (8, "bo"), (9, "You"), (11, "cy")]
    expect score_rows(ann) == standing and not ann.is_visible("Ride again")
    ann.click("Go to the latest ride")

    table.place(moves[11])
    expect becomes_true(2s, () => ann.texts(css("h1")) == ["All aboard!"])
    expect ann.count(css(".scoreboard")) == 0
    wait(1s)
    ann.click("Skip to the result")
    expect ann.texts(css("h1")) == ["You win the match!"]
    expect score_rows(ann) == ["ann 1st 26 2 6 12 8", "bo 2nd 26 1 9 7 10", "cy 3rd 27 1 9 10 8"]
    for seat in 1..3 {
      expect tab_for(table, seat).texts(css("h1")) == ["ann wins the match"]
    }
  })
}

test "the lowest sum wins a match without winning a ride, and level riders share a place" {
  play_rides([ride_5_12_7, ride_12_5_7], () => {
    names: List<Str> = ["ann", "bo", "cy"]
    table = start_game(names[..each(2, 3)], match_of(2))
    ride_5_12_7.build(table)
    table.end_break()
    ride_12_5_7.build(table)
    (ann, bo) = (tab_for(table, 0), tab_for(table, 1))
    if table.people.size == 3 {
      expect score_rows(ann) == ["cy 1st 14 0 7 7", "ann 2nd 17 1 5 12", "bo 2nd 17 1 12 5"]
      expect bo.texts(css("h1")) == ["cy wins the match"]
    } else {
      expect score_rows(ann) == ["ann 1st 17 1 5 12", "bo 1st 17 1 12 5"]
      expect ann.texts(css("h1")) == ["You and bo win the match!"]
      expect bo.texts(css("h1")) == ["You and ann win the match!"]
    }
  })
}

// The riders whose row in this table has such a mark.
fn riders_with(tab: BrowserTab, table: Str, mark: Str) -> List<Text> {
  tab.texts(css("{table} tbody tr:has({mark}) .rider b"))
}

const trophy = ".rank svg"

test "in a break, the ride's winner has a trophy and the match's leader doesn't yet" {
  play_rides([ride_5_12_7], () => {
    table = start_game(["ann", "bo", "cy"], match_of(2))
    ride_5_12_7.build(table)
    ann = tab_for(table, 0)
    expect riders_with(ann, ".standings", trophy) == ["ann"]
    expect riders_with(ann, ".scoreboard", ".leader") == ["ann"]
    expect riders_with(ann, ".scoreboard", trophy) == []
    expect ann.is_visible("Waiting for you, bo and cy.")

    ann.click("Ready")
    ann.visit("/")
    expect ann.texts(css(".game-cards .badge")) == ["Waiting for bo and cy"]
  })
}

test "an earlier ride of a finished match has its own winner, and offers no rematch" {
  play_rides([ride_5_12_7, ride_12_5_7], () => {
    table = start_game(["ann", "bo", "cy"], match_of(2))
    ride_5_12_7.build(table)
    table.end_break()
    ride_12_5_7.build(table)
    ann = table.people[0].open_tab("/games/{table.code}/rides/1")
    expect ann.texts(css("h1")) == ["You win!"] and ann.is_visible("The match is over.")
    expect ann.texts(css("main > header button, .latest-ride a"))
      == ["Replay the ride", "Go to the latest ride"]
    expect riders_with(ann, ".scoreboard", trophy) == ["cy"]
    expect riders_with(ann, ".standings", trophy) == ["ann"]
  })
}

test "only a person's own row says You, in the scoreboard and the standings" {
  set_time_limit(2m)
  play_longest_match(["Sam", "ann", "Sam", "bo", "cy", "di"], table => {
    tab = tab_for(table, 2)
    expect tab.texts(css("h1")) == ["Sam wins the match"]
    for rows in [".scoreboard tbody tr", ".standings tbody tr"] {
      expect tab.count(css(rows)) == 6 and tab.texts(css("{rows} .badge")) == ["You"]
      expect tab.texts(css("{rows}:has(.badge) .rider b")) == ["Sam (2)"]
    }
  })
}

test "all of the longest match's scoreboard shows on a phone, with each figure under its heading" {
  set_time_limit(3m)
  long = "W".repeat(30)
  names = each<List<Str>>(["Sam", "ann", "Sam", "bo", "cy", "di"], List.filled(6, long[..]))
  play_longest_match(names, table => {
    tab = tab_for(table, 2)
    tab.resize(390, 800)
    expect score_rows(tab)[0] == "{names[0]} 1st 102 6 17 17 17 17 17 17"
    expect not tab.overflows_horizontally(
      css("html, .scoreboard .pin-first, .scoreboard :is(th, td)")
    )
    for box in tab.bounding_boxes(css(".scoreboard :is(th, td, a, .name-number), .rider .badge")) {
      expect box.x >= 0.0 and box.width > 10.0 and box.x + box.width <= 390.0
    }

    headings = tab.bounding_boxes(css(".scoreboard th:not(:first-child)"))
    figures = tab.bounding_boxes(css(".scoreboard td:not(:first-child)"))
    expect headings.size == 9 and figures.size == 6 * 9
    for cell, box in figures { expect (box.x - headings[cell % 9].x).abs() < 1.0 }
  })
}

test "a rider who is looking at an earlier ride stays there, and is told when they're wanted" {
  set_time_limit(3m)
  play_rides([], () => {
    table = start_game(["ann", "bo"], match_of(3))
    table.play_turns(12)

    // This is still the latest ride, so its screen follows on.
    tab = table.people[0].open_tab("/games/{table.code}/rides/1")
    expect tab.address() == "/games/{table.code}" and tab.is_enabled("Ready")
    table.end_break()
    expect becomes_true(2s, () => shows_ride(tab, "Ride 2 of 3"))

    tab.visit("/games/{table.code}/rides/1")
    expect tab.is_visible("Ride 2 is under way.") and tab.title() == "Monday"
    table.play_turns(12)
    expect becomes_true(2s, () => tab.is_visible("Ready for ride 3?"))
    table.ready(0)
    expect becomes_true(2s, () => tab.is_visible("Ride 3 is next."))
    tab.hide()
    table.ready(1)
    wait(20s)
    expect tab.title() == "Your turn · Monday"
    expect shows_ride(tab, "Ride 1 of 3") and tab.is_visible("It's your turn in ride 3.")
  })
}

test "a ride's address shows nothing to someone with no seat, or of a ride that hasn't begun" {
  play(() => {
    table = start_game(["ann", "bo"], match_of(3))
    table.play_turns(12)
    table.end_break()
    (di, ann) = (joined("di").open_tab("/"), table.people[0].open_tab("/"))
    for number in 0..=4 {
      for tab in [di, ann] { tab.visit("/games/{table.code}/rides/{number}") }
      expect di.is_visible("This game has already left the station.")
      expect di.address() == "/games/{table.code}"
      expect shows_ride(ann, if number == 1 { "Ride 1 of 3" } else { "Ride 2 of 3" })
    }
  })
}

test "a match has a rematch only after its last ride, with as many rides and no score" {
  set_time_limit(2m)
  play(() => {
    table = start_game(["ann", "bo"], match_of(3))
    (ann, bo) = (table.people[0], table.people[1])
    for _ in 0..2 {
      table.play_turns(12)
      expect bo.send(Server.lobby.rematch(table.code)) fails e
        and e.message == "Finish this game first."
      table.end_break()
    }

    table.play_turns(12)
    tab = tab_for(table, 1)
    tab.click("Ride again")
    expect tab.has_text(css("hgroup"), "A match of 3 rides") and tab.is_visible("Riders: 1 of 6")
    code = ann.send(Server.lobby.rematch(table.code))
    bo.send(start_call(bo, code))
    expect becomes_true(2s, () => shows_ride(tab, "Ride 1 of 3"))
    expect tab.count(css(".scoreboard")) == 0
    expect shown(ann, code).scores.all(score => score.totals.is_empty())
  })
}

test "a single game has no break, scoreboard or ride's number" {
  play(() => {
    table = start_game(["ann", "bo"])
    for turns in [0, 12] {
      table.play_turns(turns)
      tab = tab_for(table, 0)
      expect tab.texts(css(".caption")) == ["Monday"]
      expect tab.count(css(".scoreboard, .break-bar")) == 0
    }
  })
}
