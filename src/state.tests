// These tests break each rule in `State.rules` on purpose. The mutations never do, so nothing else
// would notice if a rule were weakened or removed.
import ../share/setup { Setup }

// Returns whether the rules let `user_id` make this edit to an empty State.
fn is_allowed(user_id: Str, make_edit: fn(edit State)) -> Bool {
  before = State {}
  var after = copy before, tx = saved_state.fake_tx(user_id, Moment.epoch())
  make_edit(edit after)
  saved_state.run_rules(before, after, edit tx)
  tx.broken_rule is none
}

test "nobody sets someone else's name" {
  expect is_allowed("ann", db => db.names.put("ann", "Ann"))
  expect not is_allowed("bo", db => db.names.put("ann", "Ann"))
}

test "nobody is made a host by someone else" {
  anns_game = Game { setup: Setup.usual("Monday"), host_id: "ann", changed_at: Moment.epoch() }
  expect is_allowed("ann", db => db.games.put("G", anns_game))
  expect not is_allowed("bo", db => db.games.put("G", anns_game))
}
