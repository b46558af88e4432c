// Who may see and do what. Queries and mutations get their rows from these functions, and don't
// test the user themselves.
import calls
import server/backend { User }
import server/private_rows
import ./dealer { Deal }
import ./game { Game, Play }
import ./referee
import ./state { State }

// The user's unfinished games, with their codes.
pub fn open_games(db: State, user: User) -> List<(Text, Game)> {
  db.games.all_with_key(it => it.open_for, user.id).to_list()
}

// The games in which the user has finished a ride, from the one where they last did.
pub fn ridden_games(db: State, user: User, limit: Size) -> List<(Text, Game)> {
  db.games.all_by(it => it.finished_for).under(user.id).reversed().limit(limit).to_list()
}

// The codes of all of those games.
pub fn ridden_codes(db: State, user: User) -> List<Text> {
  claim result.all_distinct(code => code)
  claim every code: Text { result.has(code) == referee.has_ridden(db, user.id, code) }

  db.games.all_with_key(it => it.ridden_by, user.id).keys()
}

// The code is the invitation, so this is for anyone who has it.
pub fn game_by_code(db: State, code: Str) -> Game {
  db.games.get(code)
    else fail calls.not_found("There's no game with that code. It may have been called off.")
}

// Returns none unless the user has a seat in the game.
pub fn own_game(db: State, user: User, code: Str) -> Game? {
  claim if result is some(found) { found.riders.has(:person(user.id)) }

  game = try db.games.get(code)
  if game.has_person(user.id) { game } else { none }
}

// Returns the rematch of one of the user's games, with its code, if someone has opened one.
pub fn rematch(db: State, user: User, code: Str) -> (Text, Game)? {
  _ = try own_game(db, user, code)
  db.games.find(it => it.rematch_of, code)
}

pub fn game_to_act_in(db: State, user: User, code: Str) -> Game {
  own_game(db, user, code)
    else fail calls.not_found("You aren't in that game, or it was called off.")
}

pub fn game_to_run(db: State, user: User, code: Str) -> Game {
  game = game_to_act_in(db, user, code)
  if game.host_id != user.id { fail calls.forbidden("Only the host can do that.") }
  if game.has_started() { fail calls.invalid("This game has already started.") }
  game
}

pub fn game_to_leave(db: State, user: User, code: Str) -> Game {
  game = game_to_act_in(db, user, code)
  if game.has_started() {
    fail calls.invalid("This game has started, so your seat is yours to the end.")
  }

  if game.host_id == user.id {
    fail calls.forbidden("You're the host, so you can't leave. You can call the game off.")
  }

  game
}

// Returns why the user can't take a seat, or none if they can. The invitation shows this too, so
// the page offers only what the server would allow.
pub fn join_refusal(user: User, game: Game) -> Str? {
  if game.barred_ids.has(user.id) { return "The host has removed you from this game." }
  if game.has_started() { return "This game has already left the station." }
  if game.is_full() { return "Every seat in this game is taken." }
  none
}

pub fn seat_to_play(user: User, game: Game, play: Play) -> Int {
  require game.has_started()

  seat = game.seat_to_move(play)
  if game.riders[seat] != :person(user.id) { fail calls.forbidden("It isn't your turn.") }
  seat
}

// Returns what a seat was dealt for a ride, or none if the user may not see it. This is the only
// way for a query to look inside a deal. Every ride is dealt at the start, so a later one is kept
// even from its owner.
pub fn deal(db: State, user: User, code: Str, ride: Int, seat: Int) -> Deal? {
  claim identical(result, referee.visible_deal(db, user.id, code, ride, seat))

  game = try own_game(db, user, code)
  if ride < 0 or ride > game.ride() or not game.has_started() { return none }
  stored = try db.deals.get((code, ride, seat))
  reader = private_rows.read_as(if ride < game.rides_finished() { stored.owner } else { user.id })
  copy try stored.read(reader)
}
