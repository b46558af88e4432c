// What the riders of a game are called, on each screen that names them.
import test_tabs { BrowserTab, css }
import server/scenarios { TestClient, becomes_true, wait }
import ../../share/track { Move }
import ../account { people_called }
import ../dealer { play_with_fixed_deal }
import ../games
import ../helpers/screens { pins, seat_names, tab_for }
import ../helpers/tables { host_game, open_lobby, start_among }
import ../lobby
import ../main { play }

with scenarios, test_tabs

test "riders who share a name are numbered, and the numbers follow the seats" {
  play(() => {
    people = people_called(["Sam", "sam", "Sam", "ann"])
    code = open_lobby(people[..3]).code
    lobby = people[0].open_tab("/games/{code}")
    expect seat_names(lobby) == ["Sam", "sam (2)", "Sam (3)"]
    expect seat_names(people[3].open_tab("/games/{code}")) == ["Sam", "sam (2)", "Sam (3)"]

    people[1].send(Server.lobby.leave(code))
    expect becomes_true(2s, () => seat_names(lobby) == ["Sam", "Sam (2)"])
    expect people[2].send(Server.account.my_name()) == "Sam"
  })
}

test "the second Sam is Sam (2) from the first turn to the offer of a rematch" {
  play_with_fixed_deal(() => {
    table = start_among(people_called(["Sam", "Sam"]))
    table.place(Move { place: 2, piece: :climb })
    first = tab_for(table, 0)
    expect first.texts(css("h1")) == ["Sam (2)'s turn"]
    expect first.texts(css(".seat-chips b")) == ["You", "Sam (2)"]
    first.visit("/")
    expect first.texts(css(".game-cards .badge")) == ["Sam (2)'s turn"]
    expect first.attribute(css(".faces"), "aria-label") == "Sam and Sam (2)"

    table.place(Move { place: 8, piece: :climb })
    table.play_turns(10)
    for person in table.people {
      expect person.open_tab("/").texts(css("tbody td"))[2] == "Sam (2)"
    }

    first.visit("/games/{table.code}")
    expect first.texts(css("h1")) == ["Sam (2) wins"]
    expect first.texts(css(".standings .rider b")) == ["Sam (2)", "Sam"]
    expect pins(first) == [(1, "You"), (2, "Sam (2)"), (7, "You"), (8, "Sam (2)")]
    expect first.is_visible("Sam (2) placed a climb at Bullet Point (9).")

    second = tab_for(table, 1)
    expect second.texts(css("h1")) == ["You win!"]
    second.click("Ride again")
    expect becomes_true(2s, () => first.is_visible("Go to Sam (2)'s rematch"))
    wait(1s)
    first.click("Go to Sam (2)'s rematch")
    expect seat_names(first) == ["Sam", "Sam (2)"]
    expect first.texts(css("li:nth-child(2) .seat-name .badge")) == ["You"]
  })
}

test "a person isn't shown as You, or under a robot's name" {
  play(() => {
    table = open_lobby(people_called(["ann", "You", "Pager"]), robots: 2)
    tab = tab_for(table, 0)
    expect seat_names(tab) == ["ann", "You (2)", "Pager (2)", "Stapler", "Pager"]
    tab.close()

    table.start()
    own = table.seen_from(0).offices
    wait(2h)
    finished = pins(tab_for(table, 0))
    expect finished.size == 10
    expect finished.filter(pin => pin.1 == "You").map(pin => pin.0) == [own.early, own.late]
  })
}

test "an invitation names its host as their game does, even once it's closed" {
  play(() => {
    people = people_called(["You", "ann"])
    table = open_lobby(people[..1], robots: 1)
    expect people[1].open_tab("/games/{table.code}").is_visible("You (2) has saved you a seat")
    table.start()
    expect people[1].send(Server.games.invitation(table.code)).host_name == "You (2)"
  })
}

test "a character that sets a direction isn't taken for a name's initial" {
  play(() => {
    bo = people_called(["\u{2069}bo\u{202E}"])[0]
    expect bo.open_tab("/games/{host_game(bo)}").texts(css(".avatar")) == ["b", "b"]
  })
}

// Returns the numbers that can be read in full, of the names in these boxes.
fn numbers_in(tab: BrowserTab, selector: Str) -> List<Text> {
  (boxes, target) = (tab.bounding_boxes(css(selector)), css("{selector} .name-number"))
  for number in tab.bounding_boxes(target) {
    expect number.width > 10.0 and boxes.any(box => {
      box.overlaps(number) and box.x <= number.x and number.x + number.width <= box.x + box.width
    })
  }

  tab.texts(target).map(text => Text(text.trim()))
}

test "a name that's cut short keeps its number, on a screen of any width" {
  set_time_limit(2m)
  play(() => {
    name = "W".repeat(30)
    table = start_among(people_called([name, name]))
    table.play_turns(1 - table.mover())
    tab = table.people[0].open_tab("/")
    tab.resize(each(340, 920, 1280), 800)
    expect tab.texts(css(".faces .avatar")) == ["W", "W2"]
    expect tab.texts(css(".game-status .badge")) == ["{name} (2)'s turn"]
    expect not tab.overflows_horizontally(css(".game-status .badge"))
    expect not tab.overflows_horizontally(css("html"))

    tab.visit("/games/{table.code}")
    expect numbers_in(tab, ".seat-chips li") == ["(2)"]

    table.play_turns(12 - table.seen_from(0).turns.size)
    _ = table.people[1].send(Server.lobby.rematch(table.code))
    tab.reload()
    expect numbers_in(tab, ".pin") == ["(2)", "(2)"]
    expect tab.is_visible("Go to {name} (2)'s rematch")
    expect not tab.overflows_horizontally(css("html"))

    tab.click("Replay the ride")
    expect numbers_in(tab, ".running-totals li") == ["(2)"]
  })
}
