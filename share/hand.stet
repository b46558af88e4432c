// The pieces that a rider holds, and which moves they allow.
import ./setup { tower_count }
import ./track { Move, Piece, Track }

// What's left of the pieces that were dealt, from the steepest climb to the steepest drop. A spare
// flat was never dealt, so playing one takes nothing away.
pub fn left_over(dealt: [Piece], played: [Piece]) -> List<Piece> {
  claim every piece: Piece {
    copies(result, piece) == max(0, copies(dealt, piece) - copies(played, piece))
  }

  var hand = List<Piece>()
  for piece in Piece.all {
    hand.grow_by(max(0, copies(dealt, piece) - copies(played, piece)), piece)
  }

  hand
}

pub fn copies(pieces: [Piece], wanted: Piece) -> Int { pieces.count(piece => piece == wanted) }

pub fn fits_somewhere(track: Track, piece: Piece) -> Bool {
  any place in 0..tower_count { track.fits(Move { place, piece }) }
}

// A hand of climbs may fit nowhere. A flat changes no speed, so it fits at any empty tower.
pub fn gets_spare_flat(track: Track, hand: [Piece]) -> Bool {
  not hand.any(piece => fits_somewhere(track, piece))
}

pub fn may_play(track: Track, hand: [Piece], piece: Piece) -> Bool {
  // Nobody gets a piece that they don't hold, unless it's a flat and they're stuck.
  claim if result and not hand.has(piece) {
    piece == :flat and every held in hand {
      every place in 0..tower_count { not track.fits(Move { place, piece: held }) }
    }
  }

  claim if hand.has(piece) { result }

  hand.has(piece) or (piece == :flat and gets_spare_flat(track, hand))
}

pub fn legal_moves(track: Track, hand: [Piece]) -> List<Move> {
  claim every move in result { track.fits(move) and may_play(track, hand, move.piece) }
  claim every move: Move {
    if track.fits(move) and may_play(track, hand, move.piece) { result.has(move) }
  }

  // Nobody is ever stuck, whatever they hold.
  claim result.is_empty() == track.is_complete()

  // A flat fits at any empty tower.
  prove every place in 0..tower_count {
    track.is_filled(place) or track.fits(Move { place, piece: :flat })
  }

  var moves = List<Move>()
  for place in 0..tower_count {
    invariant every other: Move {
      moves.has(other)
        == (other.place < place and track.fits(other) and may_play(track, hand, other.piece))
    }

    for tried, piece in Piece.all {
      invariant every other: Move {
        moves.has(other)
          == ((other.place < place
              or (other.place == place and Piece.all[..tried].has(other.piece)))
            and track.fits(other)
            and may_play(track, hand, other.piece))
      }

      move = Move { place, piece }
      if track.fits(move) and may_play(track, hand, piece) { moves.push(move) }
    }
  }

  moves
}
