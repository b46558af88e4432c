// A game, as one of its riders is shown it.

// A query's address begins with its module's name, so these are parts, and stay under games/.
part games/invitation, games/server_time

import server/backend { Now, User }
import ../share/offices { Offices }
import ../share/rider { Rider }
import ../share/setup { Setup }
import ../share/track { Move, Piece, Track }
import ./access
import ./game { Game, Play }
import ./naming { Seat }
import ./ranking { Standing }
import ./referee
import ./score { Score }
import ./state { State }

pub data Turn { move: Move, seat: Int, was_missed: Bool }

// The offices and the hand are the person's own.
pub data InPlay {
  track: Track,
  turns: List<Turn>,
  pieces_placed: Int,  // This counts the earlier rides' too, and a move is sent with it.
  seat_to_move: Int,
  due: Moment,
  own_seat: Int,
  offices: Offices,
  hand: List<Piece>,
}

// Its host is named as in the game that has finished. `has_seat` is true if the person has a seat
// in it, or could take one.
pub data ShownRematch { host_name: Text, has_seat: Bool }

// The standings are in the order of the seats.
pub data Outcome { track: Track, turns: List<Turn>, standings: List<Standing> }

pub data Break { awaited: List<Rider>, due: Moment }

pub type Stage = boarding | in_play(InPlay) | on_break(Outcome, Break) | finished(Outcome)

pub data ShownGame {
  code: Text,
  setup: Setup,
  seats: List<Seat>,
  is_host: Bool,
  ride: Int,  // This is the latest, counting from 0, and the stage is about it.
  stage: Stage,
  earlier: List<Outcome>,  // These are the rides before it.
  scores: List<Score>,
  rematch: ShownRematch?,
}

// Returns none for someone who has no seat, and the page then shows them the invitation.
export query find(user: User, db: State, code: Text) -> ShownGame? {
  claim succeeds and (result is not none) == referee.is_rider(db, user.id, code)
  claim if succeeds and result is some(shown) {
    db.games.row(code) is some(saved)
      and naming.are_true_seats(db.names, user, saved, shown.seats)
      and shown.ride == saved.earlier.size
      and is_true_stage(db, user, code, saved, shown.stage)
      and are_true_earlier_rides(db, code, saved, shown.earlier)
      and score.are_true_scores(db, code, saved, shown.scores)
  }

  game = try access.own_game(db, user, code)
  ShownGame {
    code,
    setup: game.setup,
    seats: naming.seats(db.names, user, game),
    is_host: game.host_id == user.id,
    ride: game.ride(),
    stage: stage(db, user, code, game),
    earlier: earlier_rides(db, user, code, game),
    scores: score.scores(db, user, code, game),
    rematch: rematch(db, user, code, game),
  }
}

// Once the twelfth piece is placed, a rider is sent that track and its true standings.
spec fn is_true_stage(db: State, user: User, code: Str, game: Game, shown: Stage) -> Bool {
  opaque

  play = game.play else return shown is :boarding
  if play.track.moves.size < 12 {
    return shown is :in_play(seen) and is_true_view(db, user, code, game, play, seen)
  }

  if not referee.is_on_break(game) {
    return shown is :finished(ending) and is_true_outcome(db, code, game, game.earlier.size, ending)
  }

  shown is :on_break(ending, pause)
    and is_true_outcome(db, code, game, game.earlier.size, ending)
    and pause.due == referee.deadline(game)
    and every rider: Rider { pause.awaited.has(rider) == referee.is_awaited(game, rider) }
}

spec fn is_true_outcome(db: State, code: Str, game: Game, ride: Int, ending: Outcome) -> Bool {
  opaque

  referee.play_in(game, ride) is some(play)
    and ending.track == play.track
    and are_true_turns(game, play, ending.turns)
    and ranking.are_true_standings(db, code, game, ride, ending.standings)
}

// Until then, they're sent whose turn it is and when it ends, and their own offices and hand.
spec fn is_true_view(
  db: State,
  user: User,
  code: Str,
  game: Game,
  play: Play,
  seen: InPlay,
) -> Bool {
  opaque

  seen.track == play.track
    and are_true_turns(game, play, seen.turns)
    and seen.pieces_placed == 12 * game.earlier.size + play.track.moves.size
    and seen.seat_to_move == referee.mover(game, play, play.track.moves.size)
    and seen.due == referee.deadline(game)
    and game.riders.get(seen.own_seat) == :person(user.id)
    and referee.dealt(db, code, game.earlier.size, seen.own_seat) is some(deal)
    and seen.offices == deal.offices
    and referee.is_hand(game, play, seen.own_seat, deal, seen.hand)
}

pub fn stage(db: State, user: User, code: Str, game: Game) -> Stage {
  claim if succeeds { is_true_stage(db, user, code, game, result) }

  play = game.play else return :boarding
  if game.is_finished() { return :finished(outcome(db, user, code, game, game.ride())) }
  due = game.due() else panic("it's a break, or somebody's turn")
  if game.is_on_break() {
    pause = Break { awaited: game.riders.filter(rider => game.awaits(rider)), due }
    return :on_break(outcome(db, user, code, game, game.ride()), pause)
  }

  seat = game.seat_of(user.id)
  deal = access.deal(db, user, code, game.ride(), seat) else panic("every rider has a deal")
  :in_play(InPlay {
    track: play.track,
    turns: turns(game, play),
    pieces_placed: game.pieces_placed(),
    seat_to_move: game.seat_to_move(play),
    due,
    own_seat: seat,
    offices: deal.offices,
    hand: game.hand_of(play, seat, deal),
  })
}

spec fn are_true_turns(game: Game, play: Play, shown: [Turn]) -> Bool {
  opaque

  shown.size == play.track.moves.size and every number, turn in shown {
    turn.move == play.track.moves[number] and turn.seat == referee.mover(game, play, number)
  }
}

fn turns(game: Game, play: Play) -> List<Turn> {
  claim are_true_turns(game, play, result)

  List.filled_by(play.turn(), turn => Turn {
    move: play.track.moves[turn],
    seat: game.seat_at(play, turn),
    was_missed: play.missed_turns.has(turn),
  })
}

pub fn outcome(db: State, user: User, code: Str, game: Game, ride: Int) -> Outcome {
  claim is_true_outcome(db, code, game, ride, result)

  play = game.play_in(ride) else panic("a finished ride has a track")
  Outcome {
    track: play.track,
    turns: turns(game, play),
    standings: ranking.standings(db, user, code, game, ride),
  }
}

spec fn are_true_earlier_rides(db: State, code: Str, game: Game, shown: [Outcome]) -> Bool {
  opaque

  shown.size == game.earlier.size
    and every ride, ending in shown { is_true_outcome(db, code, game, ride, ending) }
}

pub fn earlier_rides(db: State, user: User, code: Str, game: Game) -> List<Outcome> {
  claim are_true_earlier_rides(db, code, game, result)

  List.filled_by(game.ride(), ride => outcome(db, user, code, game, ride))
}

fn rematch(db: State, user: User, code: Str, game: Game) -> ShownRematch? {
  (_, next) = try access.rematch(db, user, code)
  ShownRematch {
    host_name: naming.seats(db.names, user, game)[game.seat_of(next.host_id)].name,
    has_seat: next.has_person(user.id) or access.join_refusal(user, next) is none,
  }
}
