// What each of the pieces placed is said to have done.
import test_tabs { BrowserTab, css }
import server/scenarios { becomes_true, kill, start, wait }
import ../../share/offices { Offices }
import ../../share/setup { Setup }
import ../../share/track { Move, Piece }
import ../account { joined, people_called }
import ../dealer { play_with_offices }
import ../helpers/screens { pick, speeds_after, tab_for }
import ../helpers/tables { match_of, open_lobby, shown, start_among, start_call, start_game, Table }
import ../lobby
import ../main { play }

with scenarios, test_tabs

// The line under each piece, from the ride's first.
fn effects(tab: BrowserTab) -> List<Text> { tab.texts(css(".turn-log .effect")).reversed() }

// In these, the towers are numbered from 1. ann goes first.
const ann_and_bo: List<(Int, Int)> = [(5, 10), (2, 8)]

const whole_ride: List<(Piece, Int)> = [
  (:climb, 3),
  (:drop, 9),
  (:steep_climb, 10),
  (:climb, 1),
  (:drop, 6),
  (:climb, 7),
  (:climb, 5),
  (:drop, 4),
  (:drop, 2),
  (:steep_climb, 8),
  (:drop, 11),
  (:climb, 12),
]

fn place_each(table: Table, pieces: [(Piece, Int)]) {
  for placed in pieces { table.place(Move { piece: placed.0, place: placed.1 - 1 }) }
}

const anns_result: List<Text> = [
  "Your total 10 → 8.",
  "Your total 8 → 9. bo's total stays 9.",
  "Your total 9 → 7.",
  "Your total 7 → 5. bo's total 9 → 7.",
  "Your total 5 → 6.",
  "Your total 6 → 5. bo's total 8 → 7.",
  "Your total 5 → 3.",
  "Your total 3 → 5. bo's total 6 → 7.",
  "Your total 5 → 7.",
  "Your total 7 → 5. bo's total 9 → 7.",
  "Your total stays 5.",
  "Your total stays 5. bo's total stays 7.",
]

test "a piece that's only tried has no line, and one that's placed says what it did" {
  (place, sentence, line) = each<(Int, Text, Text)>(
    (2, "You placed a climb at Reply-All Radio (3).", "Your total 10 → 8."),
    (11, "You placed a climb at Corner Office (12).", "Your total stays 10."),
  )

  play_with_offices(0, [ann_and_bo], () => {
    tab = tab_for(start_game(["ann", "bo"]), 0)
    pick(tab, Move { place, piece: :climb })
    expect tab.count(css(".turn-log li")) == 0
    tab.click("Place it")
    expect tab.texts(css(".turn-log :is(p, .effect)")) == [sentence, line]

    // Trying the next one doesn't alter it.
    pick(tab, Move { place: 0, piece: :drop })
    expect effects(tab) == [line]
  })
}

test "a result gives the reader's total and then the placer's, as they stood at each piece" {
  play_with_offices(0, [ann_and_bo], () => {
    table = start_game(["ann", "bo"])
    place_each(table, whole_ride)

    // The lines need nothing but what a finished game has always saved.
    kill()
    start([])
    ann = tab_for(table, 0)
    expect ann.texts(css(".standings .total")) == ["5", "7"] and effects(ann) == anns_result

    bos = effects(tab_for(table, 1))
    expect bos[0] == "Your total 10 → 9. ann's total 10 → 8."
    expect bos[1] == "Your total stays 9."
    expect bos[8] == "Your total 7 → 9. ann's total 5 → 7."
  })
}

test "until the track is complete, the lines are the same wherever the other rider works" {
  set_time_limit(2m)
  bos_offices = each((2, 8), (6, 12))
  play_with_offices(0, [[(5, 10), bos_offices]], () => {
    table = start_game(["ann", "bo"])
    tab = tab_for(table, 0)
    own_parts = anns_result.map(line => Text(line.cut_text(" bo's").0))
    for count in 1..12 {
      place_each(table, whole_ride[count - 1..count])
      expect becomes_true(2s, () => effects(tab) == own_parts[..count])
      expect own_parts[count - 1].ends_with(" {tab.texts(css(".own-offices .total dd"))[0]}.")
    }

    place_each(table, whole_ride[11..])
    expect becomes_true(2s, () => tab.is_visible("Skip to the result"))
    tab.click("Skip to the result")
    expect effects(tab).count(line => line.contains("bo's total")) == 6
  })
}

test "each ride of a match has its own totals, and an earlier one keeps its offices" {
  set_time_limit(2m)
  play_with_offices(0, [ann_and_bo, [(1, 7), (6, 12)]], () => {
    table = start_game(["ann", "bo"], match_of(2))
    place_each(table, whole_ride)
    tab = tab_for(table, 0)
    expect tab.is_enabled("Ready") and effects(tab) == anns_result

    table.end_break()
    place_each(table, [(:climb, 7)])
    expect becomes_true(2s, () => effects(tab) == ["Your total 10 → 9."])
    tab.click(css(".scoreboard a", text: "Ride 1"))
    expect effects(tab) == anns_result
  })
}

test "a line names the placer as their game does, and no other rider" {
  play_with_offices(2, [[(1, 7), (4, 12), (6, 9)]], () => {
    setup = Setup { ..Setup.usual("Monday"), launch_speed: 7 }
    table = start_among(people_called(["ann", "Sam", "Sam"]), setup)
    place_each(table, [(:steep_climb, 4)])
    table.play_turns(11)
    expect effects(tab_for(table, 0))[0] == "Your total 14 → 12. Sam (2)'s total 14 → 10."
  })
}

test "a long name doesn't push its rider's figures out of sight" {
  play(() => {
    table = start_among(people_called(["ann", "W".repeat(30)]))
    table.play_turns(12)
    tab = tab_for(table, 0)
    tab.resize(each(390, 1280), 800)
    expect effects(tab).count(line => line.contains("W's total")) == 6
    expect not tab.overflows_horizontally(css("html, .turn-log .effect"))
  })
}

test "the autopilot's piece counts as that of the person it stood in for" {
  play_with_offices(1, [[(5, 10), (2, 12)]], () => {
    table = start_game(["ann", "bo"])
    wait(11m)
    expect effects(tab_for(table, 0)) == ["Your total stays 10."]
    table.play_turns(11)
    ann = tab_for(table, 0)
    expect ann.is_visible("The autopilot, for bo, placed a climb at Corner Office (12).")
    expect effects(ann)[0] == "Your total stays 10. bo's total 10 → 9."
    expect effects(tab_for(table, 1))[0] == "Your total 10 → 9."
  })
}

// What a line should say of the last of these moves.
fn said_of(whose: Str, own: Offices, moves: [Move]) -> Text {
  totals = [speeds_after(moves[..moves.size - 1]), speeds_after(moves)].map(speeds => {
    speeds[own.early] + speeds[own.late]
  })

  change = if totals[0] == totals[1] { "stays" } else { "{totals[0]} →" }
  "{whose} total {change} {totals[1]}."
}

test "a robot's total is kept back and then shown, as any rider's is" {
  set_time_limit(2m)
  play(() => {
    (ann, bo) = (joined("ann"), joined("bo"))
    code = open_lobby([ann], robots: each(1, 4)).code

    // bo has the last seat, after the robots.
    bo.send(Server.lobby.join(code))
    ann.send(start_call(ann, code))
    wait(21m)
    midway = bo.open_tab("/games/{code}")
    expect midway.has_text(css(".turn-log"), "Stapler placed")
    expect effects(midway).all(line => not line.contains("'s total"))
    midway.close()

    wait(2h)
    game = shown(bo, code)
    :finished(outcome) = game.stage else panic("it isn't over")
    (own_seat, standings) = (game.seats.size - 1, outcome.standings)
    expected = List.filled_by(12, number => {
      (moves, seat) = (outcome.track.moves[..number + 1], outcome.turns[number].seat)
      own = said_of("Your", standings[own_seat].offices, moves)
      if seat == own_seat { return own }
      "{own} {said_of("{game.seats[seat].name}'s", standings[seat].offices, moves)}"
    })

    expect effects(bo.open_tab("/games/{code}")) == expected
  })
}
