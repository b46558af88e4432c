import calls { Edit }
import test_tabs
import server/access_test { Customer }
import server/request_search
import server/scenarios { anonymous }
import server/two_worlds
import ../share/setup { Setup }
import ./account { joined }
import ./breaks
import ./dealer { play_with_fixed_deal }
import ./games
import ./helpers/tables { match_of, open_lobby, shown, start_among, start_game }
import ./lobby
import ./main { play }
import ./turns

// This fails if a user can see or change what's another's. It finds each export by itself.
// It replays requests on other servers, so the deal has to be the same there for a move to be
// legal.
test "each route keeps users apart" with scenarios {
  set_time_limit(5m)
  access_test.run(play_with_fixed_deal, set_up_users, [
    :shared("/_calls/account/join"),
    :shared("/_calls/reset/*"),

    // A game's code is its invitation, and works for whoever has it.
    :shared_input("/_calls/games/invitation", "code"),
    :shared_input("/_calls/lobby/join", "code"),
    :grants_access("/_calls/lobby/join"),
  ])
}

// The proofs say nothing of a call that panics, and this looks for one.
test "no request breaks a rule or gets a 500" with scenarios {
  set_time_limit(5m)

  // Most of a search's time goes on getting started, so this makes a few long ones.
  seed = request_search.Seed(u8(each(0..8)))

  // Setting a password takes a link from a mail, so reset.tests covers that.
  except: [Str] = ["POST /_calls/reset/set_password"]
  request_search.run(play_with_fixed_deal, seed, set_up_users, except: except, requests: 2000)
}

// This is called for each of two users, on one server.
fn set_up_users(name: Str) -> Customer {
  (user, signed_out) = (joined(name), joined("old-{name}"))
  expect signed_out.post("/_calls/sign_out", "").status() == 204
  friend = joined("friend-{name}")

  // This leaves a lobby, and gives the search a sample of each call that changes one.
  code = open_lobby([user, friend], Setup.usual("{name}'s game"), robots: 1).code
  user.send(Server.lobby.remove_rider(code, :robot(:stapler)))
  friend.send(Server.lobby.leave(code))
  friend.send(Server.lobby.join(code))
  setup = shown(user, code).setup
  _ = user.send(Server.lobby.change_setup(code, Edit.of(setup, Setup {
    ..setup,
    pace: :nine_to_five,
  })))

  single = start_among([user, friend], Setup.usual("{name}'s other game"))
  single.play_turns(12)
  _ = user.send(Server.lobby.rematch(single.code))

  // This leaves a game in which it's the user's turn.
  start_among([user, friend], Setup.usual("{name}'s third game")).play_turns(2)

  finished = start_among([user, friend], Setup { ..match_of(2), title: "{name}'s first match" })
  finished.play_turns(12)
  finished.end_break()
  finished.play_turns(12)

  // This leaves a match in its second break, which awaits the user.
  series = start_among([user, friend], Setup { ..match_of(3), title: "{name}'s match" })
  series.play_turns(12)
  series.end_break()
  series.play_turns(12)
  series.ready(1)
  Customer { people: [user, friend], refused: [(signed_out, "/_calls/account/my_name")] }
}

// This plays a scene twice, changing only a secret, and fails if any route then sends an outsider
// something different.
test "someone whom the host has removed can't tell who has joined since" with scenarios {
  set_time_limit(5m)
  two_worlds.run(play, worlds => {
    (ann, bo, cy) = (joined("ann"), joined("bo"), joined("cy"))
    code = open_lobby([ann, bo]).code
    ann.send(Server.lobby.remove_rider(code, shown(ann, code).seats[1].rider))
    _ = worlds.secretly(
      owner: cy,
      outsiders: [bo, anonymous()],
      () => cy.post_call(Server.lobby.join(code)),
    )
  })
}

test "someone who has the code but no seat can't tell what has been placed" with scenarios {
  set_time_limit(5m)
  two_worlds.run(play, worlds => {
    (table, stranger) = (start_game(["ann", "bo"]), joined("mal"))
    _ = stranger.send(Server.games.invitation(table.code))
    mover = table.people[table.mover()]
    move = Server.turns.place(table.code, 0, table.legal_moves()[0])
    _ = worlds.secretly(
      owner: mover,
      outsiders: [stranger, anonymous()],
      () => mover.post_call(move),
    )

    // The test can't make up an Edit for someone who can't read the settings.
    renaming = Edit.of(Setup.usual("Monday"), Setup.usual("Mine"))
    _ = stranger.post_call(Server.lobby.change_setup(table.code, renaming))
  })
}

test "someone who has the code but no seat can't tell that a match's next ride has begun"
    with scenarios {
  set_time_limit(5m)
  two_worlds.run(play, worlds => {
    (table, stranger) = (start_game(["ann", "bo"], match_of(2)), joined("mal"))
    _ = stranger.send(Server.games.invitation(table.code))
    table.play_turns(12)
    table.ready(0)
    last = table.people[1]
    _ = worlds.secretly(
      owner: last,
      outsiders: [stranger, anonymous()],
      () => last.post_call(Server.breaks.ready(table.code, 0)),
    )

    renaming = Edit.of(match_of(2), Setup.usual("Mine"))
    _ = stranger.post_call(Server.lobby.change_setup(table.code, renaming))
  })
}

test "no rider's page is sent another's email address" with scenarios, test_tabs {
  play(() => {
    table = start_game(["ann", "bo"])
    tab = table.people[1].open_tab("/")
    tab.visit("/games/{table.code}")
    table.play_turns(12)
    tab.visit("/")
    expect tab.received_text().contains("ann") and not tab.received_text().contains("ann@")
  })
}
