// Lemmas for the claims in track.stet.
part of track

proof fn places_differ(moves: [Move]) {
  require has_one_piece_each(moves)

  claim moves.all_distinct(move => Int(move.place))

  if moves.last() is some(last) {
    spec rest = moves[..moves.size - 1]
    prove every place in 0..tower_count {
      rest.count(move => move.place == place) + Int(last.place == place) <= 1
    }

    prove rest.count(move => move.place == last.place) == 0
    places_differ(rest)
  }
}

proof fn twelve_fill_the_row(moves: [Move]) {
  require has_one_piece_each(moves)

  claim moves.size <= 12
  claim (moves.size == 12) == every place in 0..12 { moves.any(move => move.place == place) }

  places_differ(moves)
  pigeonhole_in_range(moves, move => Int(move.place), 0, 12)
  if every place in 0..12 { moves.any(move => move.place == place) } {
    pigeonhole(range_list(0, 12), place => place, moves.map(move => Int(move.place)))
  }
}

// The sum through a tower differs from the sum before it by that tower's piece, if it has one.
proof fn change_by_tower(moves: [Move], place: Place) {
  require moves.all_distinct(move => Int(move.place))

  spec step = change_through(moves, place) - change_through(moves, place - 1)
  claim every move in moves {
    if move.place == place { step == move.piece.change }
  }

  claim if moves.all(move => move.place != place) { step == 0 }

  if not moves.is_empty() { change_by_tower(moves[..moves.size - 1], place) }
}
