import server/scenarios { TestClient, anonymous, kill, start }
import ./account { joined }
import ./main { play }
import ./home

// Returns the new game's code.
pub fn host_game(host: TestClient, title: Str = "Monday") -> Text {
  host.send(Server.lobby.create(Setup.usual(title)))
}

test "a game is made once, even if it's sent again after the server is killed" with scenarios {
  play(() => {
    ann = joined("ann")
    same_call = ann.with_header("idempotency-key", "k1")
    code = host_game(same_call)
    kill()
    start([])
    expect host_game(same_call) == code
    expect ann.send(Server.home.open_games()).map(game => game.code) == [code]
    expect host_game(anonymous()) fails e and e.kind is :signed_out
  })
}

test "a person can host ten games that haven't started, and no more" with scenarios {
  play(() => {
    ann = joined("ann")
    for _ in 0..10 { _ = host_game(ann) }
    expect host_game(ann) fails e and e.message.contains("You have 10 games waiting")
    _ = host_game(joined("bo"))
  })
}
