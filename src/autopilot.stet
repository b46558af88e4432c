// Plays for the robots, and for a person whose time has run out. It also ends a break that has.
import server/backend { Tx }
import server/private_rows
import ../share/hand
import ../share/offices { half_way, Offices }
import ../share/setup { tower_count }
import ../share/track { Move, Piece, Track }
import ./referee
import ./state { State }

// The server calls this when a game's turn or break is due.
pub fn play_due_turn(edit db: State, edit tx: Tx, code: Text) {
  // Once the time is up it makes one legal move, or begins the next ride. Until then it does
  // nothing.
  claim succeeds
  claim if (old db).games.row(code) is some(was) and was.play is some(old_play) {
    if referee.deadline(was) is some(deadline) and deadline <= tx.now {
      if referee.is_on_break(was) {
        db.games.row(code) is some(next)
          and referee.is_next_ride(was, next, tx.now)
          and db.games.differs_only_at((old db).games, code)
      } else {
        db.games.row(code)?.play?.track.moves.last() is some(made)
          and referee.is_legal(old db, code, was, old_play, made)
          and referee.is_placed(old db, db, code, made, tx.now)
      }
    } else {
      identical(db, old db)
    }
  }

  game = db.games.get(code) else panic("a game that's due is there")
  play = game.play else panic("a game that's due has started")
  if not game.is_overdue(tx.now) { return }
  if game.is_on_break() {
    db.games.put(code, game.next_ride(tx.now))
    return
  }

  seat = game.seat_to_move(play)
  stored = db.deals.get((code, game.ride(), seat)) else panic("every rider has a deal")
  deal = stored.read(private_rows.read_as(game.riders[seat].owner())) else panic("it's their deal")
  held = game.hand_of(play, seat, deal)
  is_person = game.riders[seat] is :person(_)
  choice = if is_person {
    choose_for_person(play.track, deal.pieces, held)
  } else {
    choose_for_robot(play.track, deal.offices, held)
  }

  move = choice else panic("there's a move until the track is complete")
  proof referee.legal_by_hand(db, code, game, play, held, move)
  db.games.put(code, game.after(move, tx.now, was_missed: is_person))
}

// Rivals could work backwards from the best move to the person's offices and hand. So this takes
// the pieces in the order that they were dealt, which is random, and the last empty tower, where a
// piece does least.
fn choose_for_person(track: Track, dealt: [Piece], held: [Piece]) -> Move? {
  claim (result is none) == track.is_complete()
  claim if result is some(chosen) {
    track.fits(chosen) and hand.may_play(track, held, chosen.piece)
  }

  hand.legal_moves(track, held).min_by(move => (dealt_at(dealt, held, move.piece), -move.place))
}

// Whatever a person has played, and whichever piece they could play next, a deal that has those
// pieces first has the autopilot play it too. The same hand can be dealt in any order, so a run of
// missed turns rules out no hand that the same moves by the person would allow.
pub proof fn any_piece_can_be_next(track: Track, dealt: [Piece], held: [Piece], played: Int) {
  require 0 <= played < dealt.size and is_permutation(held, dealt[played..])
  require hand.fits_somewhere(track, dealt[played])

  claim choose_for_person(track, dealt, held) is some(chosen)
    and chosen.piece == dealt[played]
    and every later in chosen.place + 1..tower_count { track.is_filled(later) }

  next = dealt[played]
  prove every piece: Piece {
    hand.copies(held, piece) == hand.copies(dealt[played..], piece)
  }

  prove held.has(next)
  prove dealt_at(dealt, held, next) == played
  prove every piece: Piece { piece == next or dealt_at(dealt, held, piece) > played }
  if choose_for_person(track, dealt, held) is some(chosen) {
    prove every later in chosen.place + 1..tower_count {
      not track.fits(Move { place: later, piece: next })
    }
  }
}

// Where in the deal the next such piece came, counting those that were played as its earliest.
fn dealt_at(dealt: [Piece], held: [Piece], piece: Piece) -> Int {
  for position, other in dealt {
    if other == piece and hand.copies(dealt[position..], piece) == hand.copies(held, piece) {
      return position
    }
  }

  dealt.size  // It's a spare flat.
}

// This is given only what the robot knows, so it can't cheat.
fn choose_for_robot(track: Track, own: Offices, held: [Piece]) -> Move? {
  claim (result is none) == track.is_complete()
  claim if result is some(chosen) {
    track.fits(chosen) and hand.may_play(track, held, chosen.piece)
  }

  hand.legal_moves(track, held).min_by(move => ground_lost(own, move))
}

// How much more a move adds to the rider's total than to a rival's, on average. A rival is at each
// of the other towers one time in five, so this counts in fifths.
fn ground_lost(own: Offices, move: Move) -> Int {
  own_passed = Int(own.early >= move.place) + Int(own.late >= move.place)
  others_passed = tower_count - move.place - own_passed
  move.piece.change * (own_passed * (half_way - 1) - others_passed)
}
