// These tests break each rule in `State.rules` on purpose. The mutations never do, so nothing else
// would notice if a rule were weakened or removed.
import ../share/setup { Setup }

// Ann is the host, Bo has joined, and Mal has been removed.
fn boarding() -> State {
  var db = State {}
  hosted = Game(Setup.usual("Monday"), "ann", Moment.epoch())
  db.games.put("G", Game { ..hosted.with_rider(:person("bo")), barred_ids: ["mal"] })
  db
}

fn allows(before: State, user_id: Str, make_edit: fn(edit State)) -> Bool {
  var after = copy before, tx = saved_state.fake_tx(user_id, Moment.epoch())
  make_edit(edit after)
  saved_state.run_rules(before, after, edit tx)
  tx.broken_rule is none
}

// Returns who the rules would let make this edit to the game. "" stands for a job.
fn who_may(before: State, make_edit: fn(edit Game)) -> List<Text> {
  everyone: List<Text> = ["ann", "bo", "cy", "mal", ""]
  everyone.filter(id => allows(before, id, db => { _ = db.games.update("G", make_edit) }))
}

test "nobody sets someone else's name" {
  expect allows(State {}, "ann", db => db.names.put("ann", "Ann"))
  expect not allows(State {}, "bo", db => db.names.put("ann", "Ann"))
}

test "a game's host is whoever made it" {
  anns_game = Game { ..Game(Setup.usual("Monday"), "ann", Moment.epoch()), riders: [] }
  expect allows(State {}, "ann", db => db.games.put("G", anns_game))
  expect not allows(State {}, "bo", db => db.games.put("G", anns_game))
  expect who_may(boarding(), game => { game.host_id = "bo" }) == []
}

test "only the host sets a game up or calls it off" {
  expect who_may(boarding(), game => game.setup.towers.swap(0, 1)) == ["ann"]
  expect who_may(boarding(), game => { game.barred_ids = [] }) == ["ann"]
  expect allows(boarding(), "ann", db => db.games.remove("G"))
  expect not allows(boarding(), "bo", db => db.games.remove("G"))
}

test "people seat themselves, and only the host unseats another" {
  expect who_may(boarding(), game => game.riders.push(:person("cy"))) == ["cy"]
  expect who_may(boarding(), game => game.riders.push(:person("mal"))) == []
  expect who_may(boarding(), game => game.riders.push(:robot(:fax))) == ["ann"]
  expect who_may(boarding(), game => game.riders.truncate(1)) == ["ann", "bo"]
}
