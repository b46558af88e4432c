// Placing a piece.
import calls
import server/backend { Tx, User }
import ../share/hand
import ../share/track { Move, Piece }
import ./access
import ./game { Game, Play }
import ./state { State }

// `turn` is how many pieces the rider saw on the track. Without it, a move from a screen that's out
// of date could be made on their next turn.
export mutation place(user: User, edit db: State, edit tx: Tx, code: Text, turn: Int, move: Move) {
  game = access.game_to_act_in(db, user, code)
  play = game.play else fail calls.invalid("This game hasn't started yet.")
  if game.is_finished() { fail calls.invalid("The track is already complete.") }
  if turn != play.turn() {
    fail calls.invalid("Another piece has been placed since you chose. Take another look.")
  }

  seat = access.seat_to_play(user, game, play)
  deal = access.deal(db, user, code, seat) else panic("every rider has a deal")
  check_move(game, play, game.hand_of(seat, deal), move)
  db.games.put(code, game.after(move, tx.now))
}

fn check_move(game: Game, play: Play, held: [Piece], move: Move) {
  // Refusing every move would keep all the rules, so this says exactly when one is accepted.
  claim succeeds == (hand.may_play(play.track, held, move.piece) and play.track.fits(move))

  if not hand.may_play(play.track, held, move.piece) {
    fail calls.invalid("That piece isn't in your hand.")
  }

  if play.track.misfit(move) is some(misfit) {
    fail calls.invalid(misfit.explain(game.setup.towers, move))
  }
}
