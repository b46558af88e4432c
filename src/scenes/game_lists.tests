// A person's lists of games, through the page.
import test_tabs { css }
import server/scenarios { becomes_true, kill, start, wait }
import ../../share/setup { Setup }
import ../../share/track { Move }
import ../account { joined }
import ../dealer { play_with_fixed_deal }
import ../helpers/tables { host_game, shown, start_among, Table }
import ../home
import ../main { play }

with scenarios, test_tabs

// Plays on until it's this seat's turn, and returns how many pieces that took.
fn pass_turn_to(table: Table, seat: Int) -> Int {
  count = if table.mover() == seat { 2 } else { 1 }
  table.play_turns(count)
  count
}

test "the games that are waiting for a person come first, and nobody else's are listed" {
  play(() => {
    (ann, bo) = (joined("ann"), joined("bo"))
    tab = ann.open_tab("/")
    expect tab.has_text(css(".empty"), "You have no game under way.")
    _ = (host_game(ann, "Lobby"), host_game(bo, "Not hers"))
    theirs = pass_turn_to(start_among([ann, bo], Setup.usual("Theirs")), 1)
    urgent = pass_turn_to(start_among([bo, ann], Setup.usual("Urgent")), 1)
    wait(5m)
    later = pass_turn_to(start_among([ann, bo], Setup.usual("Later")), 0)
    wait(2s)
    expect tab.texts(css(".game-cards h2")) == ["Urgent", "Later", "Theirs", "Lobby"]
    expect tab.texts(css(".game-cards .badge"))
      == ["Your turn", "Your turn", "bo's turn", "Boarding"]
    expect tab.texts(css(".pieces-placed"))
      == [urgent, later, theirs, 0].map(count => "{count} of 12 pieces placed")
    expect tab.count(css(".game-cards li:first-child .trestle")) == urgent
  })
}

test "a finished game moves to the results, with the person's own place and total" {
  play(() => {
    (ann, bo) = (joined("ann"), joined("bo"))
    var rows = List<List<Text>>(), wins = 0
    for title in ["First", "Second", "Third", "Fourth"] {
      table = start_among([ann, bo], Setup.usual(title))
      offices = [table.seen_from(0).offices, table.seen_from(1).offices]
      table.play_turns(12)
      :finished(outcome) = shown(bo, table.code).stage else panic("it isn't over")
      [anns, bos] = offices.map(pair => pair.total_speed(outcome.track))[..] else never
      winners = if anns == bos { "ann and bo" } else if anns < bos { "ann" } else { "bo" }
      rows.insert(0, [title, winners, if bos <= anns { "1st of 2" } else { "2nd of 2" }, "{bos}"])
      if bos <= anns { wins += 1 }
    }

    tab = bo.open_tab("/")
    for number, row in rows {
      cells = tab.texts(css("tbody tr:nth-child({number + 1}) td"))
      expect [cells[0], cells[2], cells[3], cells[4]][..] == row
    }

    expect tab.is_visible("{wins.with_noun("win", "wins")} from 4 rides")
    expect tab.count(css(".game-cards")) == 0
    expect joined("cy").send(Server.home.past_games()).is_empty()
  })
}

test "a friend's code finds their game, and a wrong one is explained" {
  play(() => {
    code = host_game(joined("ann"))
    tab = joined("bo").open_tab("/")
    for (typed, message) in [("ABC", "A code has 8 letters"), ("ABCD2345", "There's no game")] {
      tab.type("A friend's code", typed)
      tab.click("Find game")
      expect tab.has_text(css("form"), message)
      wait(1s)
    }

    tab.type("A friend's code", code.lower_ascii())
    tab.click("Find game")
    expect tab.is_visible("ann has saved you a seat")
  })
}

test "the results go back fifty games, a page at a time" {
  set_time_limit(2m)
  play(() => {
    ann = joined("ann")
    for number in 1..=52 {
      _ = start_among([ann], Setup.usual("Game {number}"), robots: 5)
      wait(30s)
    }

    wait(21m)
    titles = ann.send(Server.home.past_games()).map(game => game.title)
    expect titles == List.filled_by(50, age => Text("Game {52 - age}"))
    tab = ann.open_tab("/")
    tab.click("Next page")
    expect tab.texts(css("tbody a")).last() == "Game 3"
  })
}

type Winner = host | guest | both

// With the fixed deal, each of the guest's offices is one tower past one of the host's, so the
// pieces at the guest's offices decide who wins.
fn play_out(table: Table, winner: Winner) {
  table.place(Move { place: 2, piece: if winner is :guest { :climb } else { :drop } })
  table.place(Move { place: 8, piece: if winner is :host { :drop } else { :climb } })
  table.play_turns(10)
}

test "wins and rides are counted over every finished game, though only fifty are listed" {
  set_time_limit(5m)
  play_with_fixed_deal(() => {
    (ann, bo) = (joined("ann"), joined("bo"))
    for number in 1..=60 {
      winner: Winner = if number <= 3 { :both } else if number <= 10 { :host } else { :guest }
      play_out(start_among([ann, bo], Setup.usual("Game {number}")), winner)
      if number == 50 {
        full = ann.open_tab("/")
        expect full.texts(css("section hgroup p")) == ["10 wins from 50 rides"]
        full.close()
      }
    }

    start_among([ann, bo], Setup.usual("Under way")).play_turns(11)
    for _ in 0..2 {
      tab = ann.open_tab("/")
      expect tab.texts(css("section hgroup p"))
        == ["10 wins from 60 rides", "These are the latest 50."]
      first_page = tab.texts(css("tbody td:nth-child(4)"))
      tab.click("Next page")
      expect first_page + tab.texts(css("tbody td:nth-child(4)"))
        == List.filled(50, Text("2nd of 2"))
      expect bo.open_tab("/").is_visible("53 wins from 60 rides")
      kill()
      start([])
    }
  })
}

test "a pasted link finds its game, even if a chat app has added to it" {
  play(() => {
    code = host_game(joined("ann"))
    tab = joined("bo").open_tab("/")
    tab.type("A friend's code", "https://app.example/games/{code}?utm_source=chat")
    tab.click("Find game")
    expect tab.address() == "/games/{code}"
  })
}
