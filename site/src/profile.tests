import ../../share/track { track_of }

test "a move that's tried changes the speeds from its tower on, even to a stall" {
  track = track_of(3, [(2, :steep_climb), (9, :drop)])
  expect Profile(track, Move { place: 5, piece: :climb }).speeds
    == [3, 3, 1, 1, 1, 0, 0, 0, 0, 1, 1, 1]
}

test "a climb goes up the picture and a drop goes down, and the rails stay inside it" {
  profile = Profile(track_of(3, [(0, :steep_climb), (1, :flat), (2, :steep_drop)]))
  expect profile.slope_at(0.4) < 0.0
    and profile.slope_at(1.4) == 0.0
    and profile.slope_at(2.4) > 0.0
  expect profile.y_at(-0.3) == profile.y_at(12.0) and profile.y_at(1.5) == 95.0

  plunge = Profile(Track {
    launch_speed: 9,
    moves: List.filled_by(12, place => Move { place, piece: :steep_drop }),
  })

  expect plunge.top_speed() == 33 and plunge.y_at(12.0) == 318.0
}

test "a piece's rail runs from the last tower's level to its own" {
  // Speed 1 is drawn at 95 and speed 8 at 318, so 3 is at 159 and 5 at 222.
  profile = Profile(track_of(5, [(1, :steep_climb)]))
  expect profile.rail(1) == "M160 222C185 222 210 159 235 159H260"
  expect profile.rail(2) == "M260 159C285 159 310 159 335 159H360"
}
