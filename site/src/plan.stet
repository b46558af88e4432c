// What a rider is thinking of doing, and what the page tells them about it.
import ../../share/hand
import ../../share/setup { Row, tower_label }
import ../../share/track { Move, Piece, Place, Track }
import ../../src/games { InPlay }

pub data Plan { piece: Piece? = none, place: Place? = none }

pub fn Plan.move(self) -> Move? { Move { place: try @place, piece: try @piece } }

// Leaves out a piece that the rider no longer has, as when the autopilot has played it.
pub fn Plan.within(self, play: InPlay) -> Plan {
  is_held = @piece is some(piece) and hand.may_play(play.track, play.hand, piece)
  Plan { piece: if is_held { @piece } else { none }, place: @place }
}

pub fn Plan.is_refused_at(self, track: Track, place: Place) -> Bool {
  @piece is some(piece) and track.misfit(Move { place, piece }) is some(:stalls_at(_))
}

pub data Advice { text: Text, is_refusal: Bool = false }

pub fn Plan.advice(self, play: InPlay, towers: Row) -> Advice {
  piece = @piece else return Advice { text: "Pick a piece from your hand." }
  place = @place else return Advice { text: "Now pick an empty tower for it." }
  move = Move { place, piece }
  if play.track.misfit(move) is some(misfit) {
    return Advice { text: misfit.explain(towers, move), is_refusal: true }
  }

  (now, then) =
    (play.offices.total_speed(play.track), play.offices.total_speed(play.track.after(move)))
  effect = if then == now {
    "leaves your total at {now}"
  } else {
    "takes your total from {now} to {then}"
  }

  Advice { text: "A {piece.label.lower_ascii()} at {tower_label(towers, place)} {effect}." }
}
