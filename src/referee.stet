// The rules in NOTES.md, for claims to hold the server to. Only a claim can call these. Don't merge
// one with the code that it judges, since a slip would then change both.
part proofs/referee

import unicode
import server/private_rows
import ../share/hand
import ../share/offices { Offices }
import ../share/rider { Rider, Robot }
import ../share/track { Move, Piece, Track }
import ./dealer { Deal }
import ./game { Game, Play }
import ./state { Names, State }

// What a seat was dealt for a ride, whoever may see it.
pub spec fn dealt(db: State, code: Str, ride: Int, seat: Int) -> Deal? {
  stored = try db.deals.row((code, ride, seat))
  stored.read(private_rows.read_as(stored.owner))
}

// A rider sees their own deal once its ride has begun, and the others' once it's complete.
pub spec fn visible_deal(db: State, user_id: Str, code: Str, ride: Int, seat: Int) -> Deal? {
  play = try play_in(try db.games.row(code), ride)
  may_see = is_rider(db, user_id, code)
    and (play.track.moves.size == 12 or db.deals.row((code, ride, seat))?.owner == user_id)
  if may_see { dealt(db, code, ride, seat) } else { none }
}

pub spec fn is_rider(db: State, user_id: Str, code: Str) -> Bool {
  db.games.row(code) is some(game)
    and game.riders.any(rider => rider is :person(id) and id == user_id)
}

pub spec fn has_seat_for(game: Game, user_id: Str) -> Bool {
  game.play is none and game.riders.size < 6 and game.barred_ids.all(id => id != user_id)
}

// ## Names

// They differ only by capitals, or by spaces at either end.
pub spec fn are_alike(a: Str, b: Str) -> Bool { folded(a) == folded(b) }

spec fn folded(name: Str) -> [u8] { unicode.fold_full_spec(utf8_chars(unicode.trim(name))) }

// `names_before` are those that are shown for the seats before this one.
pub spec fn is_taken(name: Str, names_before: [Text]) -> Bool {
  are_alike(name, "You")
    or (any robot: Robot { are_alike(name, robot.label) })
    or (any other in names_before { are_alike(name, other) })
}

// A person keeps their own name unless it's taken, and then has a number after it.
pub spec fn is_own_or_numbered(own: Str, names_before: [Text], shown: Str) -> Bool {
  if not is_taken(own, names_before) { return shown == own }
  not is_taken(shown, names_before)
    and any number: Int { number >= 2 and shown == "{unicode.trim(own)} ({number})" }
}

pub spec fn is_name_for(names: Names, rider: Rider, names_before: [Text], shown: Str) -> Bool {
  match rider {
    :person(id) => is_own_or_numbered(names.row(id) else "", names_before, shown)
    :robot(robot) => shown == robot.label
  }
}

// ## Rides

// This is none for a ride that hasn't begun. Rides are counted from 0.
pub spec fn play_in(game: Game, ride: Int) -> Play? {
  if 0 <= ride < game.earlier.size { return game.earlier[ride].play }
  if ride == game.earlier.size { game.play } else { none }
}

pub spec fn rides_finished(game: Game) -> Int {
  if game.play?.track.moves.size == 12 { game.earlier.size + 1 } else { game.earlier.size }
}

pub spec fn is_on_break(game: Game) -> Bool {
  game.play?.track.moves.size == 12 and game.earlier.size + 1 < game.setup.rides
}

pub spec fn is_awaited(game: Game, rider: Rider) -> Bool {
  :person(id) = rider else return false
  is_on_break(game) and game.riders.has(rider) and game.ready_ids.all(other => other != id)
}

// The ride that's over is kept as it was. The next has the same riders and settings and an empty
// track, its first turn goes one seat further round, and that turn's time runs from `now`.
pub spec fn is_next_ride(was: Game, next: Game, now: Moment) -> Bool {
  over = was.play else return false
  play = next.play else return false
  next.setup == was.setup
    and next.riders == was.riders
    and next.earlier.size == was.earlier.size + 1
    and next.earlier[..was.earlier.size] == was.earlier
    and next.earlier[was.earlier.size].play == over
    and next.earlier[was.earlier.size].finished_at == was.changed_at
    and play.track.launch_speed == was.setup.launch_speed
    and play.track.moves.is_empty()
    and play.missed_turns.is_empty()
    and play.first_seat == mover(was, over, 1)
    and next.ready_ids.is_empty()
    and next.changed_at == now
}

// If this person was the last to be awaited, the next ride has begun. Otherwise the break goes on
// as it was, and awaits the rest.
pub spec fn is_after_ready(was: Game, next: Game, user_id: Str, now: Moment) -> Bool {
  if was.riders.all(rider => rider == :person(user_id) or not is_awaited(was, rider)) {
    return is_next_ride(was, next, now)
  }

  next.earlier == was.earlier
    and next.play == was.play
    and next.changed_at == was.changed_at
    and every rider in was.riders {
      is_awaited(next, rider) == (is_awaited(was, rider) and rider != :person(user_id))
    }
}

// ## Turns and hands

// Whose turn this is. After the first, each goes to the next seat round the table.
pub spec fn mover(game: Game, play: Play, turn: Int) -> Int {
  claim 0 <= result < max(1, game.riders.size)

  if turn <= 0 { return play.first_seat % max(1, game.riders.size) }
  next = mover(game, play, turn - 1) + 1
  if next < game.riders.size { next } else { 0 }
}

pub spec fn next_rider(game: Game, play: Play) -> Rider {
  game.riders[mover(game, play, play.track.moves.size)]
}

// When the time for this turn or this break is up, or none if there's neither.
pub spec fn deadline(game: Game) -> Moment? {
  play = try game.play
  if play.track.moves.size == 12 {
    if not is_on_break(game) { return none }
  } else if next_rider(game, play) is :robot(_) {
    return game.changed_at + 2s
  }

  game.changed_at + match game.setup.pace {
    :rush_hour => 90s
    :coffee_break => 10m
    :nine_to_five => 24h
  }
}

// How many of this piece a seat has placed in this many turns.
pub spec fn times_played(game: Game, play: Play, seat: Int, piece: Piece, turns: Int) -> Int {
  range_list(0, turns)
    .count(turn => mover(game, play, turn) == seat and play.track.moves[turn].piece == piece)
}

// How many of this piece a seat still holds. A spare flat doesn't take that below 0.
pub spec fn held(game: Game, play: Play, seat: Int, deal: Deal, piece: Piece) -> Int {
  played = times_played(game, play, seat, piece, play.track.moves.size)
  max(0, deal.pieces.count(other => other == piece) - played)
}

pub spec fn is_hand(game: Game, play: Play, seat: Int, deal: Deal, pieces: [Piece]) -> Bool {
  every piece: Piece {
    pieces.count(other => other == piece) == held(game, play, seat, deal, piece)
  }
}

// Nobody has to sit out while another rider goes twice.
pub proof fn everyone_gets_a_turn(game: Game, play: Play, turn: Int, later_turn: Int) {
  require 0 <= turn < later_turn < 12 and later_turn - turn < game.riders.size

  claim mover(game, play, turn) != mover(game, play, later_turn)

  turns_go_round(game, play, turn)
  turns_go_round(game, play, later_turn)
}

// `State.rules` begins each ride one seat further round, and never changes an earlier one. So among
// as many rides as there are riders, nobody goes first twice.
pub proof fn everyone_goes_first(game: Game, one_ride: Int, later_ride: Int) {
  require game.play is not none
  require every ride in 0..game.earlier.size {
    first_seat(game, ride + 1) == (first_seat(game, ride) + 1) % game.riders.size
  }

  require 0 <= one_ride < later_ride <= game.earlier.size
    and later_ride - one_ride < game.riders.size

  claim play_in(game, one_ride) is some(one)
    and play_in(game, later_ride) is some(other)
    and mover(game, one, 0) != mover(game, other, 0)
}

spec fn first_seat(game: Game, ride: Int) -> Int { play_in(game, ride)?.first_seat else 0 }

// Until its last ride is over, a game that has started always has a time at which the autopilot
// will move it on, so it needs nobody to come back.
pub proof fn never_waits_for_ever(game: Game) {
  require game.play is not none

  claim rides_finished(game) <= game.setup.rides
  claim (deadline(game) is none) == (rides_finished(game) == game.setup.rides)
  claim if deadline(game) is some(due) { due <= game.changed_at + 24h }
}

// ## Moves

// The tower is empty, and the speed would be at least 1 from there on.
pub spec fn fits(track: Track, place: Int, piece: Piece) -> Bool {
  track.moves.all(move => move.place != place)
    and every later in place..12 { track.speed_at(later) + piece.change >= 1 }
}

// The piece fits, and the rider whose turn it is either holds it or is due a spare flat.
pub spec fn is_legal(db: State, code: Str, game: Game, play: Play, move: Move) -> Bool {
  opaque

  seat = mover(game, play, play.track.moves.size)
  deal = dealt(db, code, game.earlier.size, seat) else return false
  is_stuck = every piece: Piece {
    held(game, play, seat, deal, piece) == 0
      or every place in 0..12 { not fits(play.track, place, piece) }
  }

  fits(play.track, move.place, move.piece)
    and (held(game, play, seat, deal, move.piece) > 0 or (move.piece == :flat and is_stuck))
}

// `pieces_seen` counts those of all of the game's rides.
pub spec fn may_place(db: State, user_id: Str, code: Str, pieces_seen: Int, move: Move) -> Bool {
  game = db.games.row(code) else return false
  play = game.play else return false
  pieces_seen == 12 * game.earlier.size + play.track.moves.size
    and next_rider(game, play) == :person(user_id)
    and is_legal(db, code, game, play, move)
}

// This game's track has gained that piece, and the next turn's time runs from `now`.
pub spec fn is_placed(before: State, after: State, code: Str, move: Move, now: Moment) -> Bool {
  game = after.games.row(code) else return false
  old_play = before.games.row(code)?.play else return false
  game.play is some(play)
    and play.track.moves == old_play.track.moves + [move]
    and game.changed_at == now
    and after.games.differs_only_at(before.games, code)
}

// ## Who wins

// The combined speed at the two offices that a seat was dealt for a ride, on that ride's track.
pub spec fn total(db: State, code: Str, game: Game, ride: Int, seat: Int) -> Int {
  deal = dealt(db, code, ride, seat) else return 0
  track = play_in(game, ride)?.track else return 0
  track.speed_at(deal.offices.early) + track.speed_at(deal.offices.late)
}

// This is one more than the number of riders who have a lower total.
pub spec fn rank(db: State, code: Str, game: Game, ride: Int, seat: Int) -> Int {
  own = total(db, code, game, ride, seat)
  1 + range_list(0, game.riders.size).count(other => total(db, code, game, ride, other) < own)
}

pub spec fn wins(db: State, code: Str, game: Game, ride: Int, seat: Int) -> Bool {
  every other in 0..game.riders.size {
    total(db, code, game, ride, seat) <= total(db, code, game, ride, other)
  }
}

// The winners among this many seats, in order.
pub spec fn winners(db: State, code: Str, game: Game, ride: Int, among: Int) -> [Int] {
  range_list(0, among).filter(seat => wins(db, code, game, ride, seat))
}

// A seat's total in each of the rides that have finished.
pub spec fn totals(db: State, code: Str, game: Game, seat: Int) -> [Int] {
  range_list(0, rides_finished(game)).map(ride => total(db, code, game, ride, seat))
}

pub spec fn rides_won(db: State, code: Str, game: Game, seat: Int) -> Int {
  range_list(0, rides_finished(game)).count(ride => wins(db, code, game, ride, seat))
}

pub spec fn is_ahead(db: State, code: Str, game: Game, seat: Int, of: Int) -> Bool {
  (own, theirs) = (totals(db, code, game, seat).sum(), totals(db, code, game, of).sum())
  if own != theirs { return own < theirs }
  rides_won(db, code, game, seat) > rides_won(db, code, game, of)
}

pub spec fn match_rank(db: State, code: Str, game: Game, seat: Int) -> Int {
  1 + range_list(0, game.riders.size).count(other => is_ahead(db, code, game, other, of: seat))
}

// The codes of all the games in which this person has finished a ride.
pub spec fn ridden_games(db: State, user_id: Str) -> [Text] {
  db.games.entries().map(((code, _)) => code).filter(code => has_ridden(db, user_id, code))
}

pub spec fn has_ridden(db: State, user_id: Str, code: Str) -> Bool {
  is_rider(db, user_id, code) and db.games.row(code) is some(game) and rides_finished(game) > 0
}

pub spec fn rides_in(db: State, code: Str) -> Int {
  game = db.games.row(code) else return 0
  rides_finished(game)
}

pub spec fn wins_in(db: State, user_id: Str, code: Str) -> Int {
  game = db.games.row(code) else return 0
  seat = game.riders.find(:person(user_id)) else return 0
  rides_won(db, code, game, seat)
}

pub spec fn is_over(db: State, code: Str) -> Bool {
  db.games.row(code) is some(game) and rides_finished(game) == game.setup.rides
}

pub spec fn is_finished_match(db: State, code: Str) -> Bool {
  is_over(db, code) and db.games.row(code)?.setup.rides != 1
}

pub spec fn has_won_match(db: State, user_id: Str, code: Str) -> Bool {
  game = db.games.row(code) else return false
  seat = game.riders.find(:person(user_id)) else return false
  is_finished_match(db, code) and match_rank(db, code, game, seat) == 1
}
