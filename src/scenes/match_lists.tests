// Matches on the home screen.
import test_tabs { BrowserTab, css }
import server/scenarios { becomes_true, wait }
import ../../share/setup { Setup }
import ../account { joined }
import ../helpers/rides { play_rides, ride_12_5_7, ride_5_12_7 }
import ../helpers/screens { shows_ride }
import ../helpers/tables { match_of, shown, start_among, start_game }
import ../home
import ../main { play }

with scenarios, test_tabs

fn counts(tab: BrowserTab) -> List<Text> { tab.texts(css("section hgroup p")) }

test "a match is one card, and each of its rides is listed and counted as soon as it's over" {
  play_rides([ride_5_12_7, ride_12_5_7], () => {
    table = start_game(["ann", "bo"], match_of(3))
    ride_5_12_7.build(table)
    tab = table.people[0].open_tab("/")
    expect tab.texts(css(".game-cards h2")) == ["Monday"]
    expect tab.texts(css(".game-cards .badge")) == ["Ready?"]
    expect tab.texts(css(".pieces-placed")) == ["Ride 1 of 3 · 12 of 12 pieces placed"]
    expect tab.texts(css("tbody a")) == ["Monday, ride 1 of 3"]
    expect counts(tab) == ["1 win from 1 ride"]

    table.ready(0)
    expect becomes_true(2s, () => tab.texts(css(".game-cards .badge")) == ["Waiting for bo"])
    table.ready(1)
    ride_12_5_7.build(table)
    table.end_break()
    table.play_turns(11)
    expect becomes_true(2s, () => tab.has_text(css(".pieces-placed"), "Ride 3 of 3 · 11 of 12"))
    expect tab.texts(css("tbody td:not(:nth-child(2))")) == [
      "Monday, ride 2 of 3", "bo", "2nd of 2", "12",
      "Monday, ride 1 of 3", "ann", "1st of 2", "5",
    ]
    expect counts(tab) == ["1 win from 2 rides"]
    tab.click("Monday, ride 2 of 3")
    expect shows_ride(tab, "Ride 2 of 3") and tab.texts(css("h1")) == ["bo wins"]
  })
}

test "being awaited in a break sorts as a turn does, by when it's due" {
  play_rides([], () => {
    (ann, bo) = (joined("ann"), joined("bo"))
    _ = start_among([bo, ann], Setup.usual("Theirs"))
    ready = start_among([ann, bo], Setup { ..match_of(2), title: "Ready" })
    ready.play_turns(12)
    ready.ready(0)
    _ = start_among([ann, bo], Setup.usual("Sooner"))
    start_among([ann, bo], Setup { ..match_of(2), title: "Awaited" }).play_turns(12)
    _ = start_among([ann, bo], Setup.usual("Later"))
    tab = ann.open_tab("/")
    expect tab.texts(css(".game-cards h2")) == ["Sooner", "Awaited", "Later", "Theirs", "Ready"]
    expect tab.count(css(".game-cards .own-turn")) == 3
  })
}

test "a finished match has a count of its own, in which a shared win is a win" {
  play_rides([ride_5_12_7, ride_12_5_7], () => {
    (ann, bo, cy) = (joined("ann"), joined("bo"), joined("cy"))
    for count in [3, 2] {
      table = start_among([ann, bo, cy][..count], match_of(2))
      ride_5_12_7.build(table)
      table.end_break()
      ride_12_5_7.build(table)
      expect counts(cy.open_tab("/")) == ["0 wins from 2 rides", "1 win from 1 match"]
      expect counts(ann.open_tab("/"))
        == if count == 3 {
          ["1 win from 2 rides", "0 wins from 1 match"]
        } else {
          ["2 wins from 4 rides", "1 win from 2 matches"]
        }
    }
  })
}

test "a match that everyone walks away from still plays all of its rides" {
  set_time_limit(5m)
  play(() => {
    table = start_game(["ann", "bo"], match_of(6, pace: :rush_hour))
    for _ in 0..23 { wait(5m) }

    // The 72 turns and 5 breaks take 115 and a half minutes.
    expect table.seen_from(0).pieces_placed == 71
    wait(5m)
    for person in table.people {
      expect shown(person, table.code).stage is :finished(_)
      tab = person.open_tab("/")
      expect counts(tab).map(count => count.cut_text(" from ").1) == ["6 rides", "1 match"]
      expect tab.count(css(".game-cards")) == 0
    }
  })
}

test "the latest fifty rides are listed in the order that they ended, whichever game they're from" {
  set_time_limit(5m)
  play(() => {
    people = [joined("ann"), joined("bo")]
    slow = start_among(people, match_of(3, pace: :nine_to_five))
    var ended = List<(Text, Int)>()
    for round in 0..3 {
      slow.play_turns(12)
      slow.end_break()
      ended.push((slow.code, round))
      for rides in [6, 1, 5, 6] {
        table = start_among(people, match_of(rides))
        for ride in 0..rides {
          table.play_turns(12)
          table.end_break()
          ended.push((table.code, ride))
        }
      }
    }

    listed = people[0].send(Server.home.past_games()).map(past => (past.code, past.ride))
    expect listed == ended.reversed()[..50]
    tally = people[0].send(Server.home.tally())
    expect (tally.rides, tally.matches) == (57, 10)
  })
}
