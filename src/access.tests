import server/access_test { Customer }
import server/scenarios { anonymous }
import server/two_worlds
import ../share/setup { Setup }
import ./account { joined }
import ./lobby { host_game }
import ./main { play }

// This fails if a user can see or change what's another's. It finds each export by itself.
test "each route keeps users apart" with scenarios {
  set_time_limit(5m)
  access_test.run(play, set_up_users, [:shared("/_calls/account/join"), :shared("/_calls/reset/*")])
}

// This is called for each of two users, on one server.
fn set_up_users(name: Str) -> Customer {
  (user, signed_out) = (joined(name), joined("old-{name}"))
  expect signed_out.post("/_calls/sign_out", "").status() == 204
  _ = host_game(user, "{name}'s game")
  Customer { people: [user], refused: [(signed_out, "/_calls/account/my_name")] }
}

// This plays a scene twice, changing only a secret, and fails if any route then sends an outsider
// something different.
test "nobody else can tell what a person's game is called" with scenarios {
  set_time_limit(5m)
  two_worlds.run(play, worlds => {
    (ann, bo) = (joined("ann"), joined("bo"))
    _ = worlds.secretly_either(
      owner: ann,
      outsiders: [bo, anonymous()],
      () => ann.post_call(Server.lobby.create(Setup.usual("Monday"))),
      () => ann.post_call(Server.lobby.create(Setup.usual("Friday"))),
    )
  })
}
