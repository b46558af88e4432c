// Plays for the robots, and for a person whose time has run out.
import server/backend { Tx }
import server/private_rows
import ../share/hand
import ../share/offices { half_way, Offices }
import ../share/setup { tower_count }
import ../share/track { Move, Piece, Track }
import ./referee
import ./state { State }

// The server calls this when a game's turn is due.
pub fn play_due_turn(edit db: State, edit tx: Tx, code: Text) {
  // It makes one legal move once the time is up, and does nothing before then.
  claim succeeds
  claim if (old db).games.row(code) is some(was) and was.play is some(earlier) {
    if referee.deadline(was) is some(deadline) and deadline <= tx.now {
      db.games.row(code)?.play?.track.moves.last() is some(made)
        and referee.is_legal(old db, code, was, earlier, made)
        and referee.is_placed(old db, db, code, made, tx.now)
    } else {
      identical(db, old db)
    }
  }

  game = db.games.get(code) else panic("a game that's due is there")
  play = game.play else panic("a game that's due has started")
  if not game.is_overdue(tx.now) { return }

  seat = game.seat_to_move(play)
  stored = db.deals.get((code, seat)) else panic("every rider has a deal")
  deal = stored.read(private_rows.read_as(game.riders[seat].owner())) else panic("it's their deal")
  held = game.hand_of(seat, deal)
  move =
    choose(play.track, deal.offices, held) else panic("there's a move until the track is complete")
  proof referee.legal_by_hand(db, code, game, play, held, move)
  db.games.put(code, game.after(move, tx.now, was_missed: game.riders[seat] is :person(_)))
}

// This is given only what the rider knows, so it can't cheat.
fn choose(track: Track, own: Offices, held: [Piece]) -> Move? {
  claim (result is none) == track.is_complete()
  claim if result is some(chosen) {
    track.fits(chosen) and hand.may_play(track, held, chosen.piece)
  }

  hand.legal_moves(track, held).min_by(move => ground_lost(own, move))
}

// How much more a move adds to the rider's total than to a rival's, on average. A rival is at each
// of the other towers one time in five, so this counts in fifths.
fn ground_lost(own: Offices, move: Move) -> Int {
  own_passed = Int(own.early >= move.place) + Int(own.late >= move.place)
  others_passed = tower_count - move.place - own_passed
  move.piece.change * (own_passed * (half_way - 1) - others_passed)
}
