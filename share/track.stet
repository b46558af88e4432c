// The track, its pieces and its speeds. The server decides by these, and the page uses them to show
// what a move would do.
part proofs/track

import ./setup { LaunchSpeed, Row, tower_count, tower_label }

pub const min_speed = 1

// A tower's position in the row, counting from 0 at the station.
pub type Place = Int where 0 <= it < tower_count

pub table Piece | label: Str    | change: Int {
  steep_climb   | "Steep climb" | -2
  climb         | "Climb"       | -1
  flat          | "Flat"        | 0
  drop          | "Drop"        | 1
  steep_drop    | "Steep drop"  | 2
}

pub data Move { place: Place, piece: Piece }

// `moves` is in the order that they were made. No track that breaks these rules can be built, saved
// or sent.
pub data Track { launch_speed: LaunchSpeed, moves: List<Move> = [] }
  where has_one_piece_each(moves) and never_stalls(launch_speed, moves)

fn has_one_piece_each(moves: [Move]) -> Bool {
  every place in 0..tower_count { moves.count(move => move.place == place) <= 1 }
}

fn never_stalls(launch_speed: Int, moves: [Move]) -> Bool {
  every place in 0..tower_count { launch_speed + change_through(moves, place) >= min_speed }
}

// What the pieces from the station through `place` add up to.
fn change_through(moves: [Move], place: Int) -> Int {
  moves.sum(move => if move.place <= place { move.piece.change } else { 0 })
}

// The car's speed as it passes a tower, which includes that tower's own piece.
pub fn Track.speed_at(self, place: Place) -> Int {
  claim result >= 1

  @launch_speed + change_through(@moves, place)
}

// What that speed was when only the first `count` pieces had been placed.
pub fn Track.past_speed_at(self, count: Int, place: Place) -> Int {
  require 0 <= count <= @moves.size

  @launch_speed + change_through(@moves[..count], place)
}

pub fn Track.speeds(self) -> List<Int> {
  claim result.size == 12 and every place in 0..12 { result[place] == @speed_at(place) }

  List.filled_by(tower_count, place => @speed_at(place))
}

pub fn Track.piece_at(self, place: Place) -> Piece? {
  claim if result is some(piece) { @moves.has(Move { place, piece }) }
  claim every move in @moves {
    if move.place == place { result == move.piece }
  }

  proof places_differ(@moves)
  @moves.first_where(move => move.place == place)?.piece
}

pub fn Track.is_filled(self, place: Place) -> Bool { @moves.any(move => move.place == place) }

pub fn Track.is_complete(self) -> Bool {
  // The secrets come out at the twelfth piece, and no sooner.
  claim result == (@moves.size == 12)

  proof twelve_fill_the_row(@moves)
  every place in 0..tower_count { @is_filled(place) }
}

pub type Misfit = taken | stalls_at(Place)

pub fn Misfit.explain(self, towers: Row, move: Move) -> Text {
  match self {
    :taken => "{tower_label(towers, move.place)} already has a piece."
    :stalls_at(place) => {
      "The car would stall at {tower_label(towers, place)}. Its speed can't go below 1."
    }
  }
}

// Returns why the track can't take this move, or none if it can.
pub fn Track.misfit(self, move: Move) -> Misfit? {
  // A move is refused only if it has to be.
  claim (result is none)
    == (not @is_filled(move.place)
      and every later in move.place..tower_count { @speed_at(later) + move.piece.change >= 1 })

  if @is_filled(move.place) { return :taken }
  for later in move.place..tower_count {
    if @speed_at(later) + move.piece.change < min_speed { return :stalls_at(later) }
  }

  none
}

pub fn Track.fits(self, move: Move) -> Bool { @misfit(move) is none }

pub fn Track.after(self, move: Move) -> Track {
  require @fits(move)

  // A piece changes the speed at its own tower and all that follow, and nowhere else.
  claim every place in 0..tower_count {
    result.speed_at(place)
      == @speed_at(place) + (if place >= move.place { move.piece.change } else { 0 })
  }

  // A move that fits never breaks the rules in Track's `where`.
  claim never panics

  Track { launch_speed: @launch_speed, moves: @moves + [move] }
}

// Until a piece is placed, the car keeps the speed that it was launched at.
pub proof fn empty_track_is_flat(launch_speed: LaunchSpeed, place: Place) {
  claim Track { launch_speed }.speed_at(place) == launch_speed
}

// The car comes to a tower at the speed that it had at the one before, or at the station, and only
// that tower's piece changes it. This doesn't use the table of pieces, so it notices a slip there.
pub proof fn speed_follows_the_pieces(track: Track, place: Place) {
  spec arriving = if place == 0 { track.launch_speed } else { track.speed_at(place - 1) }
  claim track.speed_at(place) == match track.piece_at(place) {
    some(:steep_drop) => arriving + 2
    some(:drop) => arriving + 1
    some(:flat) | none => arriving
    some(:climb) => arriving - 1
    some(:steep_climb) => arriving - 2
  }

  places_differ(track.moves)
  change_by_tower(track.moves, place)
}
