// Choosing and placing a piece, through the page.
import test_tabs { BrowserTab, css }
import server/scenarios { becomes_true, wait }
import ../../share/hand
import ../../share/setup { Setup }
import ../../share/track { Move }
import ../dealer { play_with_offices }
import ../helpers/screens { charted_speeds, pick, speeds_after, tab_for, tower_button }
import ../helpers/tables { start_game, Table }
import ../lobby
import ../main { play }

with scenarios, test_tabs

test "a rider tries a climb at their office, and only placing it changes the track" {
  play(() => {
    table = start_game(["ann", "bo"])
    seen = table.seen_from(table.mover())
    (mover, other) = (tab_for(table, table.mover()), tab_for(table, 1 - table.mover()))
    climb = Move { place: seen.offices.late, piece: seen.hand[0] }
    slowed = 5 + climb.piece.change
    expect mover.is_disabled("Place it") and mover.texts(css(".own-offices dd")) == ["5", "5", "10"]

    pick(mover, climb)
    expect charted_speeds(mover) == speeds_after([climb])
      and charted_speeds(other) == speeds_after([])
    expect mover.has_text(css(".advice"), "takes your total from 10 to {5 + slowed}.")

    mover.click("Place it")
    expect mover.texts(css(".own-offices dd")) == ["5", "{slowed}", "{5 + slowed}"]
    expect mover.is_disabled("Wait for your turn")
    expect becomes_true(2s, () => charted_speeds(other) == speeds_after([climb]))
    expect other.is_disabled(tower_button(climb.place))
  })
}

test "the offices' box shows a move that's tried, and the first piece stays number 1" {
  play_with_offices(0, [[(5, 10), (1, 7)]], () => {
    table = start_game(["ann", "bo"])
    tab = tab_for(table, 0)
    tab.click("Climb")
    tab.hover(tower_button(6))
    expect tab.texts(css(".own-offices dd")) == ["5 → 5", "5 → 4", "10 → 9"]

    tab.click(tower_button(2))
    expect tab.texts(css(".own-offices dd")) == ["5 → 4", "5 → 4", "10 → 8"]
    expect tab.is_visible("A climb at Reply-All Radio (3) takes your total from 10 to 8.")

    tab.click("Place it")
    expect tab.texts(css(".own-offices dd")) == ["4", "4", "8"]
    for count in 1..=3 {
      expect becomes_true(2s, () => tab.count(css(".turn-log li")) == count)
      expect tab.texts(css(".turn-log li:last-child :is(.turn-number, p)"))
        == ["1", "You placed a climb at Reply-All Radio (3)."]
      table.play_turns(1)
    }
  })
}

test "picking a tower again takes the choice back" {
  play_with_offices(0, [[(5, 10)]], () => {
    tab = tab_for(start_game(["ann", "bo"]), 0)
    pick(tab, Move { place: 2, piece: :climb })
    expect tab.is_enabled("Place it")

    wait(1s)
    tab.click(tower_button(2))
    tab.hover(css("h1"))
    expect tab.is_disabled("Place it") and tab.is_visible("Now pick an empty tower for it.")
    expect tab.texts(css(".own-offices dd")) == ["5", "5", "10"]
  })
}

test "the hand shows each kind of piece that's held, and how many" {
  play(() => {
    table = start_game(["ann", "bo"])
    table.play_turns(2)
    (tab, held) = (tab_for(table, 0), table.seen_from(0).hand)
    var shown = List<Text>()
    for label in tab.texts(css(".piece-card span")) {
      count = tab.texts(css(".piece-card[aria-label='{label}'] small")).first() else "×1"
      shown.grow_by(count.replace("×", "").to_int() else panic("that isn't a count"), label)
    }

    expect shown.size == 7 and shown == held.map(piece => Text(piece.label))
  })
}

test "a rider who's waiting can plan, and is told if their tower is taken first" {
  play(() => {
    table = start_game(["ann", "bo"])
    waiting = 1 - table.mover()
    tab = tab_for(table, waiting)
    pick(tab, Move { place: 0, piece: table.seen_from(waiting).hand[7] })
    expect tab.is_disabled("Wait for your turn")
    table.place(table.legal_moves()[0])
    expect becomes_true(2s, () => tab.is_visible("Overtime Clock (1) already has a piece."))
    expect tab.is_disabled("Place it")
    wait(1s)
    tab.click(tower_button(1))
    expect tab.is_enabled("Place it")
  })
}

test "a climb that would stall the car is marked and explained, and can't be placed" {
  play(() => {
    table = start_game(["ann", "bo", "cy"], Setup { ..Setup.usual("Slow"), launch_speed: 3 })
    var place = 11
    while table.legal_moves().has(Move { place, piece: table.seen_from(table.mover()).hand[0] }) {
      table.place(Move { place, piece: table.seen_from(table.mover()).hand[0] })
      place -= 1
    }

    tab = tab_for(table, table.mover())
    pick(tab, Move { place: 0, piece: table.seen_from(table.mover()).hand[0] })
    expect tab.count(css(".refused")) == place + 1
      and tab.is_visible(css(".chart .stalled:last-child"))
    own = table.seen_from(table.mover())
    expect tab.texts(css(".own-offices dd"))[1]
      == "{own.track.speed_at(own.offices.late)} → {charted_speeds(tab)[own.offices.late]}"
    expect tab.has_text(css(".advice"), "The car would stall at") and tab.is_disabled("Place it")
  })
}

test "a piece is placed once, whatever the network does" {
  set_time_limit(2m)
  play(() => {
    table = start_game(["ann", "bo"])
    (tab, move) = (tab_for(table, table.mover()), table.legal_moves()[0])
    pick(tab, move)
    tab.set_network(each(:lost_request(1), :lost_reply(1), :repeat(5s)))
    tab.click("Place it")
    wait(45s)
    expect table.seen_from(0).track.moves == [move]
    expect tab.is_visible("Pick a piece from your hand.") and tab.count(css(".turn-log li")) == 1
  })
}

test "a move that's overtaken by the autopilot is refused in plain words" {
  set_time_limit(2m)
  play(() => {
    table = start_game(["ann", "bo"], Setup { ..Setup.usual("Quick"), pace: :rush_hour })
    tab = tab_for(table, table.mover())
    pick(tab, table.legal_moves()[0])
    wait(table.seen_from(0).due - Clock.now() - 1s)
    tab.set_network(:late_request(1.5s))
    tab.click("Place it")
    refusal = "Another piece has been placed since you chose. Take another look."
    expect becomes_true(10s, () => tab.has_text(css("body"), refusal))
    expect table.seen_from(0).turns.map(turn => turn.was_missed) == [true]
  })
}

test "both riders see whose turn it is, and the time run down" {
  set_time_limit(2m)
  play(() => {
    table = start_game(["ann", "bo"], Setup { ..Setup.usual("Quick"), pace: :rush_hour })
    name = ["ann", "bo"][table.mover()]
    (mover, other) = (tab_for(table, table.mover()), tab_for(table, 1 - table.mover()))
    expect mover.texts(css("h1")) == ["Your turn"] and mover.title() == "Your turn · Quick"
    expect other.texts(css("h1")) == ["{name}'s turn"] and other.title() == "Quick"
    expect other.texts(css(".seat-chips [aria-current] b")) == [name]

    wait(table.seen_from(0).due - Clock.now() - 30s)
    expect becomes_true(1.1s, () => other.texts(css("[role=timer]")) == ["0:30 left"])
    other.hide()
    wait(50s)
    expect other.title() == "Your turn · Quick"
  })
}

test "a countdown turns to the danger color near its end, and a robot's turn has none" {
  set_time_limit(2m)
  play_with_offices(0, [], () => {
    table = start_game(["ann"], Setup { ..Setup.usual("Quick"), pace: :rush_hour }, robots: 1)
    (tab, due) = (tab_for(table, 0), table.seen_from(0).due)
    wait(due - Clock.now() - 30s)
    expect becomes_true(1.1s, () => tab.texts(css("[role=timer]:not(.danger)")) == ["0:30 left"])
    wait(due - Clock.now() - 10s)
    expect becomes_true(1.1s, () => tab.texts(css("[role=timer].danger")) == ["0:10 left"])

    pick(tab, Move { place: 2, piece: :climb })
    tab.click("Place it")
    expect tab.texts(css("h1")) == ["Stapler's turn"] and tab.count(css("[role=timer]")) == 0
  })
}

test "pointing at a tower shows which speeds a piece would change, and which way" {
  play(() => {
    table = start_game(["ann", "bo"])
    (tab, drop) = (tab_for(table, 0), table.seen_from(0).hand[7])
    tab.click(drop.label)
    tab.hover(tower_button(9))
    expect charted_speeds(tab) == speeds_after([Move { place: 9, piece: drop }])
    expect tab.texts(css(".reading small")) == List.filled(3, Text("↑{drop.change}"))
  })
}

// Slows the car to a crawl at the sixth tower, and puts the drops after that. Returns true as soon
// as a rider has nothing that fits.
fn play_until_stuck(table: Table) -> Bool {
  for _ in 0..12 {
    seen = table.seen_from(table.mover())
    if seen.hand.all(piece => not hand.fits_somewhere(seen.track, piece)) { return true }
    best =
      table.legal_moves().max_by(move => (move.piece.change < 0 and move.place < 6, move.place))
    table.place(best else panic("there's always a move"))
  }

  false
}

test "a rider who has nothing that fits is offered a spare flat, and can place it" {
  play(() => {
    var table = start_game(["ann", "bo", "cy", "di", "ed", "flo"], Setup {
      ..Setup.usual("Slow"),
      launch_speed: 3,
    })

    while not play_until_stuck(table) {
      codes = table.people.map(person => person.send(Server.lobby.rematch(table.code)))
      table.code = codes[0]
      table.start()
    }

    (tab, move) = (tab_for(table, table.mover()), table.legal_moves()[0])
    count = table.seen_from(0).turns.size
    expect tab.texts(css(".piece-card[aria-label=Flat] small")) == ["Spare"]
    expect tab.is_visible("Nothing that you hold fits, so you get a spare flat.")
    pick(tab, move)
    tab.click("Place it")
    expect tab.count(css(".placed")) == count + 1
  })
}
