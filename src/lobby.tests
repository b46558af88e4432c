import calls { CallErrorKind, ExportCall }
import json
import sim
import server/scenarios { TestClient, anonymous, kill, start, wait }
import ./account { joined }
import ./helpers/tables { host_game, open_lobby, shown, start_among, start_call, start_game }
import ./main { play, race }
import ./state { boarding_after }
import ./games { ShownGame }
import ./home

test "a game is made once, even if it's sent again after the server is killed" with scenarios {
  play(() => {
    ann = joined("ann")
    same_call = ann.with_header("idempotency-key", "k1")
    code = host_game(same_call)
    kill()
    start([])
    expect host_game(same_call) == code
    expect ann.send(Server.home.open_games()).map(game => game.code) == [code]
    expect host_game(anonymous()) fails e and e.kind is :signed_out
  })
}

test "a person can host ten games that haven't started, and no more" with scenarios {
  play(() => {
    ann = joined("ann")
    for _ in 0..10 { _ = host_game(ann) }
    expect host_game(ann) fails e and e.message.contains("You have 10 games waiting")
    _ = host_game(joined("bo"))
  })
}

fn rider_names(rider: TestClient, code: Str) -> List<Text> {
  shown(rider, code).seats.map(seat => seat.name)
}

test "a friend joins by the code, once, and can leave and come back" with scenarios {
  play(() => {
    (ann, bo) = (joined("ann"), joined("bo"))
    code = host_game(ann)
    expect bo.send(Server.games.find(code)) is none
    for _ in 0..2 { bo.send(Server.lobby.join(code)) }
    expect rider_names(ann, code) == ["ann", "bo"]

    bo.send(Server.lobby.leave(code))
    expect rider_names(ann, code) == ["ann"] and bo.send(Server.games.find(code)) is none
    bo.send(Server.lobby.join(code))
    expect ann.send(Server.lobby.leave(code)) fails e and e.message.contains("You're the host")
  })
}

test "three people race for the last seat, and one gets it" (seed: sim.Seed) with scenarios {
  play(() => {
    ann = joined("ann")
    code = open_lobby([ann], robots: 4).code
    friends = ["bo", "cy", "di"].map(name => joined(name))
    replies = race(seed, 3, i => friends[i].post_call(Server.lobby.join(code)))
    expect replies.count(reply => reply.status() == 200) == 1
    expect replies.count(reply => reply.contains("Every seat in this game is taken.")) == 2
    expect friends.map(friend => friend.send(Server.games.find(code)) is not none)
      == replies.map(reply => reply.status() == 200)
    expect ann.send(Server.lobby.add_robot(code)) fails e and e.message.contains("Every seat")
  })
}

test "a person whom the host removes stays out, but a robot can come back" with scenarios {
  play(() => {
    (ann, bo) = (joined("ann"), joined("bo"))
    code = open_lobby([ann, bo], robots: 1).code
    removals = shown(ann, code).seats.map(seat => Server.lobby.remove_rider(code, seat.rider))
    expect ann.send(removals[0]) fails e and e.message == "A game can't do without its host."
    ann.send(removals[1])
    ann.send(removals[2])
    expect ann.send(removals[2]) fails e and e.message == "They've already left."
    expect bo.send(Server.lobby.join(code)) fails e and e.message.contains("has removed you")
    ann.send(Server.lobby.add_robot(code))
    expect rider_names(ann, code) == ["ann", "Stapler"]
  })
}

test "only the host runs a game" with scenarios {
  play(() => {
    (ann, bo, stranger) = (joined("ann"), joined("bo"), joined("mal"))
    code = open_lobby([ann, bo], robots: 1).code
    renaming = Server.lobby.change_setup(code, Edit.of(Setup.usual("Monday"), Setup.usual("Mine")))
    for (caller, kind) in [(bo, CallErrorKind.forbidden), (stranger, CallErrorKind.not_found)] {
      expect caller.send(Server.lobby.setup_to_change(code)) fails e and e.kind == kind
      expect caller.send(renaming) fails e and e.kind == kind
      expect caller.send(Server.lobby.add_robot(code)) fails e and e.kind == kind
      expect caller.send(Server.lobby.remove_rider(code, :robot(:stapler))) fails e
        and e.kind == kind
      expect caller.send(Server.lobby.call_off(code)) fails e and e.kind == kind
    }

    expect ann.send(renaming).title == "Mine"
    ann.send(Server.lobby.call_off(code))
    expect stranger.send(Server.lobby.join(code)) fails e and e.message.contains("called off")
  })
}

test "a game doesn't start with one rider, or with riders that the host hasn't seen"
    with scenarios {
  play(() => {
    (ann, bo) = (joined("ann"), joined("bo"))
    code = host_game(ann)
    alone = start_call(ann, code)
    expect ann.send(alone) fails e and e.message.contains("You need a friend or a robot")
    bo.send(Server.lobby.join(code))
    expect ann.send(alone) fails e and e.message.contains("Someone has just joined or left")
    expect bo.send(start_call(bo, code)) fails e and e.kind is :forbidden
    ann.send(start_call(ann, code))
    expect shown(bo, code).stage is :in_play(_)
  })
}

test "a start races with a join and a leave, and either wins or is refused" (seed: sim.Seed)
    with scenarios {
  play(() => {
    people = ["ann", "bo", "cy"].map(name => joined(name))
    code = open_lobby(people[..2]).code
    calls = [start_call(people[0], code), Server.lobby.leave(code), Server.lobby.join(code)]
    statuses = race(seed, 3, i => people[i].post_call(calls[i]).status())
    if statuses[0] == 200 {
      expect statuses == [200, 400, 403] and rider_names(people[0], code) == ["ann", "bo"]
      expect shown(people[1], code).stage is :in_play(_)
    } else {
      expect statuses == [400, 200, 200] and rider_names(people[0], code) == ["ann", "cy"]
      expect shown(people[2], code).stage is :boarding
    }
  })
}

test "a start is refused only if its host has 200 from less than 24 hours ago" {
  (host_id, count, ago, is_refused) = each(
    ("ann", 199, 0s, false),
    ("ann", 200, 0s, true),
    ("ann", 200, 24h - 1ms, true),
    ("ann", 200, 24h, false),
    ("ann", 200, -1h, true),  // The clock has been set back.
    ("anne", 200, 0s, false),
  )

  var db = boarding_after(host_id, count, ago)
  if is_refused {
    expect count_start(edit db, "ann", "G", 1, Moment.epoch()) fails _
  } else {
    count_start(edit db, "ann", "G", 1, Moment.epoch())
  }
}

test "a match that doesn't fit is told how many starts are left" {
  (count, rides, left) = each((198, 3, 2), (199, 2, 1), (195, 6, 5), (200, 2, 0), (250, 2, 0))
  var db = boarding_after("ann", count, 1h)
  expect count_start(edit db, "ann", "G", rides, Moment.epoch()) fails e
    and e.message
      == "This match takes {rides} of your 200 starts in 24 hours, and you have {left} left."
}

test "a game has from 1 to 6 rides" with scenarios {
  play(() => {
    ann = joined("ann")
    towers = Setup.usual("Monday").towers.map(tower => {
      json.fill(`{"building": ?, "name": "A"}`, tower.building.name)
    })

    settings = `"title": "Monday", "launch_speed": 5, "pace": "rush_hour"`
    for (rides, status) in [(0, 400), (1, 200), (6, 200), (7, 400)] {
      body = "\{\"setup\": \{{settings}, \"towers\": [{towers.join(",")}], \"rides\": {rides}}}"
      reply = ann.with_header("idempotency-key", "k{rides}").post("/_calls/lobby/create", body)
      expect reply.status() == status
    }

    expect ann.send(Server.home.open_games()).map(game => Int(game.setup.rides)).sorted() == [1, 6]
  })
}

test "once a game has started, nothing in its lobby works" with scenarios {
  play(() => {
    (ann, bo, cy) = (joined("ann"), joined("bo"), joined("cy"))
    code = start_among([ann, bo]).code
    before = shown(ann, code)
    for call in [
      start_call(ann, code),
      Server.lobby.add_robot(code),
      Server.lobby.remove_rider(code, before.seats[1].rider),
      Server.lobby.call_off(code),
    ] {
      expect ann.send(call) fails e and e.message == "This game has already started."
    }

    renaming = Server.lobby.change_setup(code, Edit.of(before.setup, Setup.usual("Tuesday")))
    expect ann.send(renaming) fails e and e.message == "This game has already started."
    expect bo.send(Server.lobby.leave(code)) fails e and e.message.contains("yours to the end")
    expect cy.send(Server.lobby.join(code)) fails e and e.message.contains("left the station")
    expect shown(ann, code) == before
  })
}

test "two riders ask for a rematch at once, and end up in the same one" (seed: sim.Seed)
    with scenarios {
  play(() => {
    table = start_game(["ann", "bo", "cy"], Setup { ..Setup.usual("Friday"), launch_speed: 7 })
    asking = Server.lobby.rematch(table.code)
    expect table.people[1].send(asking) fails e and e.message == "Finish this game first."
    table.play_turns(12)
    expect joined("mal").send(asking) fails e and e.kind is :not_found

    codes = race(seed, 2, i => table.people[i + 1].send(asking))
    expect codes[0] == codes[1] and codes[0] != table.code
    expect rider_names(table.people[1], codes[0]).sorted() == ["bo", "cy"]
    expect shown(table.people[1], codes[0]).setup == shown(table.people[0], table.code).setup
  })
}

test "a rematch keeps the robots, and can be opened again if it's called off" with scenarios {
  play(() => {
    ann = joined("ann")
    code = start_among([ann], robots: 5).code
    wait(21m)
    ann.send(Server.lobby.call_off(ann.send(Server.lobby.rematch(code))))
    expect rider_names(ann, ann.send(Server.lobby.rematch(code))) == rider_names(ann, code)
  })
}
