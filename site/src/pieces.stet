// How pieces are shown.
import ../../share/track { Piece }

pub fn signed(change: Int) -> Text {
  if change > 0 { "+{change}" } else if change < 0 { "−{-change}" } else { "0" }
}

pub fn tone(change: Int) -> Literal {
  if change > 0 { "faster" } else if change < 0 { "slower" } else { "level" }
}

// A piece's outline, as it would run from left to right.
pub view PieceShape(piece: Piece) {
  rise = piece.change * 5

  <svg class="piece-shape" viewBox="0 0 40 26" aria-hidden="true">
    <path d="M3 {13 - rise}C20 {13 - rise} 20 {13 + rise} 37 {13 + rise}"/>
  </svg>
}
