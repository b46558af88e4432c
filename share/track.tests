pub fn track_of(launch_speed: LaunchSpeed, moves: [(Place, Piece)]) -> Track {
  Track { launch_speed, moves: moves.map(((place, piece)) => Move { place, piece }) }
}

test "drops add speed and climbs remove it, from their own tower on" {
  track = track_of(5, [(9, :steep_climb), (1, :drop), (4, :climb), (2, :steep_drop), (6, :flat)])
  expect track.speeds() == [5, 6, 8, 8, 7, 7, 7, 7, 7, 5, 5, 5]
  expect track.piece_at(4) == :climb and track.piece_at(5) is none
}

test "a climb is refused if the car would stall, even far down the track" {
  track = track_of(3, [(10, :steep_climb), (11, :steep_drop)])
  expect track.misfit(Move { place: 0, piece: :climb }) == :stalls_at(10)
  expect track.misfit(Move { place: 10, piece: :drop }) == :taken
  expect track.after(Move { place: 9, piece: :drop }).fits(Move { place: 0, piece: :climb })
}

test "a later drop doesn't make up for a stall" {
  track = track_of(3, [(0, :climb), (2, :steep_drop)])
  expect track.misfit(Move { place: 1, piece: :steep_climb }) == :stalls_at(1)
  expect track.fits(Move { place: 1, piece: :climb })
}

// A plain model, which rides past the towers one at a time.
fn ride(launch_speed: Int, pieces: [Piece?]) -> List<Int> {
  var speed = launch_speed, speeds = List<Int>()
  for piece in pieces {
    match piece else :flat {
      :steep_climb => speed -= 2
      :climb => speed -= 1
      :flat => {}
      :drop => speed += 1
      :steep_drop => speed += 2
    }

    speeds.push(speed)
  }

  speeds
}

test "a track agrees with the plain model" (launch_speed: LaunchSpeed, moves: List<Move>) {
  var track = Track { launch_speed }, pieces = List<Piece?>.filled(12, none)
  for move in moves {
    var tried = copy pieces
    tried[move.place] = move.piece
    fits = pieces[move.place] is none and ride(launch_speed, tried).all(speed => speed >= 1)
    expect track.fits(move) == fits
    if fits { (track, pieces) = (track.after(move), tried) }
    expect track.speeds() == ride(launch_speed, pieces)
    expect track.is_complete() == pieces.all(piece => piece is not none)
  }
}
