import ./track { track_of }

test "a piece that's played leaves the hand, one copy at a time" {
  dealt: List<Piece> = [:drop, :climb, :steep_climb, :climb]
  expect left_over(dealt, []) == [:steep_climb, :climb, :climb, :drop]
  expect left_over(dealt, [:climb, :drop]) == [:steep_climb, :climb]
  expect left_over(dealt, [:flat]) == left_over(dealt, [])
}

test "the spare flat is only for a hand that fits nowhere" {
  crawling = track_of(3, [(11, :steep_climb)])
  expect may_play(crawling, [:climb, :steep_climb], :flat)
  expect not may_play(crawling, [:climb, :steep_climb], :drop)
  expect not may_play(crawling, [:climb, :drop], :flat)
  expect legal_moves(crawling, [:climb])
    == List.filled_by(11, place => Move { place, piece: :flat })
}

test "one tower that takes a climb is enough to lose the spare flat" {
  track = track_of(3, [(0, :steep_climb), (10, :drop)])
  expect legal_moves(track, [:climb, :steep_climb]) == [Move { place: 11, piece: :climb }]
}
