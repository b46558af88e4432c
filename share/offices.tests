import ./track { track_of }

test "the lowest total wins, and a tie shares a rank" {
  // The speeds are 5 3 3 4 4 4 6 6 6 5 5 5.
  track = track_of(5, [(1, :steep_climb), (3, :drop), (6, :steep_drop), (9, :climb)])
  riders = [(0, 6), (1, 7), (3, 9), (2, 11)].map(((early, late)) => Offices { early, late })
  expect riders.map(offices => offices.total_speed(track)) == [11, 9, 9, 8]
  expect ranks(track, riders) == [4, 2, 2, 1]
  expect ranks(track, riders[..3]) == [3, 1, 1]
}
