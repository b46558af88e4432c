// Placing a piece.
import calls
import server/backend { Tx, User }
import server/store
import ../share/hand
import ../share/track { Move, Piece }
import ./access
import ./game { Game, Play }
import ./referee
import ./state { State }

// The call's `turn` is how many pieces the rider had seen placed, in this ride and the earlier
// ones. Without it, a move from a screen that's out of date could be made on their next turn.
// Everywhere else that's `pieces_seen`, and a turn is counted within its ride.
export mutation place(user: User, edit db: State, edit tx: Tx, code: Text, turn: Int, move: Move) {
  // Refusing every move would keep all of `State.rules`, so this says exactly when one is accepted.
  claim succeeds == referee.may_place(old db, user.id, code, turn, move)
  claim if succeeds {
    referee.is_placed(old db, db, code, move, tx.now)
  } else {
    identical(db, old db)
  }

  pieces_seen = turn
  game = access.game_to_act_in(db, user, code)
  play = game.play else fail calls.invalid("This game hasn't started yet.")
  if play.track.is_complete() { fail calls.invalid("The track is already complete.") }
  if pieces_seen != game.pieces_placed() {
    fail calls.invalid("Another piece has been placed since you chose. Take another look.")
  }

  seat = access.seat_to_play(user, game, play)
  deal = access.deal(db, user, code, game.ride(), seat) else panic("every rider has a deal")
  held = game.hand_of(play, seat, deal)
  proof referee.legal_by_hand(db, code, game, play, held, move)
  check_move(game, play, held, move)
  db.games.put(code, game.after(move, tx.now))
}

fn check_move(game: Game, play: Play, held: [Piece], move: Move) {
  claim succeeds == (hand.may_play(play.track, held, move.piece) and play.track.fits(move))

  if not hand.may_play(play.track, held, move.piece) {
    fail calls.invalid("That piece isn't in your hand.")
  }

  if play.track.misfit(move) is some(misfit) {
    fail calls.invalid(misfit.explain(game.setup.towers, move))
  }
}

// The claims above say nothing of a call that panics, so this shows that a legal move doesn't, if
// the rider's deal is saved as theirs. Nothing calls it.
pub fn legal_move_goes_through(
  user: User,
  edit db: State,
  edit tx: Tx,
  code: Text,
  pieces_seen: Int,
  move: Move,
) {
  proved require referee.may_place(db, user.id, code, pieces_seen, move)
  proved require db.games.row(code) is some(game)
    and game.play is some(play)
    and db.deals.row((code, game.earlier.size, referee.mover(game, play, play.turn())))?.owner
      == user.id

  claim succeeds
  claim never panics except [store.panic_key_has_wrong_type]  // That one is inside the store.

  place(user, edit db, edit tx, code, pieces_seen, move)
}
