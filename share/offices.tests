import ./setup { LaunchSpeed }
import ./track { Move, track_of }

test "the lowest total wins, and a tie shares a rank" {
  // The speeds are 5 3 3 4 4 4 6 6 6 5 5 5.
  track = track_of(5, [(1, :steep_climb), (3, :drop), (6, :steep_drop), (9, :climb)])
  riders = [(0, 6), (1, 7), (3, 9), (2, 11)].map(((early, late)) => Offices { early, late })
  expect riders.map(offices => offices.total_speed(track)) == [11, 9, 9, 8]
  expect ranks(track, riders) == [4, 2, 2, 1]
  expect ranks(track, riders[..3]) == [3, 1, 1]
}

test "a piece's effect is on the track as it then stood, and counts each office from its tower on" {
  track = track_of(5, [(4, :climb), (0, :steep_drop), (10, :drop), (9, :steep_climb), (1, :flat)])
  effects = List.filled_by(5, number => Offices { early: 4, late: 9 }.effect(track, number))
  expect effects.map(it => (it.before, it.after))
    == [(10, 8), (8, 12), (12, 12), (12, 10), (10, 10)]
}

test "the effects are the totals that a rider saw as the track was built" (
  launch_speed: LaunchSpeed,
  own: Offices,
  moves: List<Move>,
) {
  var track = Track { launch_speed }, seen: List<Int> = [2 * launch_speed]
  for move in moves {
    if not track.fits(move) { continue }
    track = track.after(move)
    seen.push(own.total_speed(track))
  }

  for number in 0..track.moves.size {
    expect own.effect(track, number) == Effect { before: seen[number], after: seen[number + 1] }
  }
}
