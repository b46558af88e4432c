import ../../share/offices { Offices }
import ../../share/setup { Setup }
import ../../share/track { track_of }

// The speeds are 3 3 3 4 4 4 4 4 4 2 2 2, so the offices add up to 4 + 2.
fn sample() -> InPlay {
  InPlay {
    track: track_of(3, [(3, :drop), (9, :steep_climb)]),
    turns: [],
    pieces_placed: 2,
    seat_to_move: 0,
    due: Moment.epoch(),
    own_seat: 0,
    offices: Offices { early: 4, late: 10 },
    hand: [:steep_climb, :climb, :drop],
  }
}

fn advise(piece: Piece?, place: Place?) -> Text {
  Plan { piece, place }.within(sample()).advice(sample(), Setup.usual("Monday").towers).text
}

test advise {
  none, 4         => "Pick a piece from your hand."
  :steep_drop, 4  => "Pick a piece from your hand."
  :climb, none    => "Now pick an empty tower for it."
  :climb, 4       => "A climb at Pivot Point (5) takes your total from 6 to 4."
  :drop, 6        => "A drop at Synergy Spire (7) takes your total from 6 to 7."
  :drop, 11       => "A drop at Corner Office (12) leaves your total at 6."
  :drop, 3        => "Bank of Mondays (4) already has a piece."
  :steep_climb, 0 => "The car would stall at Red Tape Works (10). Its speed can't go below 1."
}
