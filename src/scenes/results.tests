// The end of a game, through the page.
import test_tabs { css }
import server/scenarios { becomes_true, wait }
import ../../share/setup { Building }
import ../helpers/rides { play_rides, ride_8_10_8 }
import ../helpers/screens { charted_speeds, pins, seat_names, speeds_after, tab_for }
import ../helpers/tables { host_game, shown, start_call, start_game }
import ../lobby
import ../main { play }

with scenarios, test_tabs

test "the standings give each rider's offices, speeds and place, from the lowest total" {
  play(() => {
    names: List<Str> = ["ann", "bo", "cy", "di"]
    table = start_game(names)
    offices = List.filled_by(4, seat => table.seen_from(seat).offices)
    table.play_turns(11)
    (last_mover, last) = (table.mover(), table.legal_moves()[0])
    speeds = speeds_after(table.seen_from(0).track.moves + [last])
    waiting = (last_mover + 1) % 4
    unplayed = table.seen_from(waiting).hand.map(piece => ["−2", "−1", "0", "+1", "+2"][Int(piece)])
    table.place(last)

    tab = tab_for(table, 0)
    totals = offices.map(pair => speeds[pair.early] + speeds[pair.late])
    expect charted_speeds(tab) == speeds
    for row, seat in [0, 1, 2, 3].sorted_by(seat => totals[seat]) {
      cells = tab.texts(css(".standings tbody tr:nth-child({row + 1}) td"))
      rank = ["1st", "2nd", "3rd", "4th"][totals.count(total => total < totals[seat])]
      rider = tab.texts(css(".standings tbody tr:nth-child({row + 1}) .rider > :is(b, .badge)"))
      expect rider.join(" ") == if seat == 0 { "ann You" } else { names[seat] }
      expect cells[1] == rank and cells[5] == "{totals[seat]}"
      if seat == waiting { expect cells[4] == unplayed.join(", ") }
      for cell, place in [offices[seat].early, offices[seat].late] {
        expect cells[2 + cell]
          == "Speed {speeds[place]} at {Building.all[place].usual_name} ({place + 1})"
        expect pins(tab).has((place, if seat == 0 { "You" } else { names[seat] }))
      }

      expect tab.has_text(css("h1"), if seat == 0 { "You" } else { names[seat] }) == (rank == "1st")
    }
  })
}

test "two riders who tie share the win and first place, and the next is third" {
  play_rides([ride_8_10_8], () => {
    table = start_game(["ann", "bo", "cy"])
    ride_8_10_8.build(table)
    (ann, bo) = (tab_for(table, 0), tab_for(table, 1))
    expect ann.texts(css("h1")) == ["You share the win with cy"]
    expect bo.texts(css("h1")) == ["ann and cy share the win"]
    expect ann.texts(css(".standings :is(.rider b, .rank)"))
      == ["ann", "1st", "cy", "1st", "bo", "3rd"]

    bo.visit("/")
    expect bo.texts(css("tbody td"))[2..] == ["ann and cy", "3rd of 3", "10"]
  })
}

test "those who watch the last piece go in ride past the offices before they see who won" {
  set_time_limit(2m)
  play(() => {
    table = start_game(["ann", "bo", "cy", "di", "ed", "flo"])
    own = table.seen_from(0).offices
    table.play_turns(11)
    tab = tab_for(table, 0)
    tab.set_frame_rate(5)
    table.play_turns(1)
    expect becomes_true(2s, () => tab.texts(css("h1")) == ["All aboard!"])
    expect tab.count(css(".pin")) < 6 and tab.count(css(".standings")) == 0

    expect becomes_true(20s, () => tab.count(css(".pin")) == 6)
    expect tab.texts(css("output"))[0] == "{charted_speeds(tab)[own.early]} + ?"
    expect becomes_true(20s, () => tab.count(css(".standings tbody tr")) == 6)
    expect tab.count(css(".pin")) == 12

    wait(1s)
    tab.click("Replay the ride")
    expect tab.count(css(".standings")) == 0
    wait(1s)
    tab.click("Skip to the result")
    expect tab.count(css(".standings")) == 1
  })
}

test "someone who has asked for less motion gets the result at once" {
  play(() => {
    table = start_game(["ann", "bo"])
    table.play_turns(11)
    tab = tab_for(table, 0)
    tab.set_reduced_motion(true)
    table.play_turns(1)
    expect becomes_true(1s, () => tab.count(css(".standings")) == 1)
  })
}

test "one rider asks for a rematch, and another follows them into it" {
  play(() => {
    table = start_game(["ann", "bo"])
    table.play_turns(12)
    (ann, bo) = (tab_for(table, 0), tab_for(table, 1))
    bo.click("Ride again")
    expect becomes_true(2s, () => ann.is_visible("Go to bo's rematch"))
    wait(1s)
    ann.click("Go to bo's rematch")
    expect ann.address() == bo.address() and seat_names(ann) == ["bo", "ann"]
  })
}

test "a rider with ten games waiting can't open a rematch, but can follow another into it" {
  play(() => {
    table = start_game(["ann", "bo"])
    table.play_turns(12)
    for _ in 0..10 { _ = host_game(table.people[0]) }
    ann = tab_for(table, 0)
    ann.click("Ride again")
    expect ann.is_visible("You have 10 games waiting. Start one or call one off first.")

    tab_for(table, 1).click("Ride again")
    expect becomes_true(2s, () => ann.is_visible("Go to bo's rematch"))
    wait(1s)
    ann.click("Go to bo's rematch")
    expect seat_names(ann) == ["bo", "ann"]
  })
}

test "a rider isn't offered a rematch that has left without them" {
  play(() => {
    table = start_game(["ann", "bo", "cy"])
    table.play_turns(12)
    codes = table.people[..2].map(person => person.send(Server.lobby.rematch(table.code)))
    table.people[0].send(start_call(table.people[0], codes[0]))
    tab = tab_for(table, 2)
    expect not tab.is_visible("Go to ann's rematch")
    expect tab.is_visible("There's no seat for you in ann's rematch.")
  })
}

type RematchStep = join | leave | be_removed | fill | start | call_off

test "a rematch is offered exactly when the server would seat the rider" {
  set_time_limit(5m)
  play(() => {
    table = start_game(["ann", "bo"])
    table.play_turns(12)
    (ann, bo) = (table.people[0], table.people[1])
    asking = Server.lobby.rematch(table.code)
    code = ann.send(asking)
    ann.send(Server.lobby.add_robot(code))
    rider = shown(bo, table.code).seats[1].rider
    guests_steps = each<List<RematchStep>>([], [:join], [:join, :leave], [:join, :be_removed])
    for step in guests_steps + each<List<RematchStep>>([], [:fill], [:start], [:call_off]) {
      match step {
        :join => bo.send(Server.lobby.join(code))
        :leave => bo.send(Server.lobby.leave(code))
        :be_removed => ann.send(Server.lobby.remove_rider(code, rider))
        :fill => {
          for _ in shown(ann, code).seats.size..6 { ann.send(Server.lobby.add_robot(code)) }
        }
        :start => ann.send(start_call(ann, code))
        :call_off => ann.send(Server.lobby.call_off(code))
      }
    }

    is_offered = tab_for(table, 1).count(css("main header button.primary")) == 1
    expect is_offered == (bo.post_call(asking).status() == 200)
  })
}
