// Lemmas for the claims in score.stet.
part of score

proof fn wins_by_ride(db: State, code: Str, game: Game, by_ride: [List<Standing>], seat: Int) {
  require 0 <= seat < game.riders.size
  require every ride, standings in by_ride {
    ranking.are_true_standings(db, code, game, ride, standings)
  }

  claim by_ride.count(standings => standings[seat].rank == 1)
    == range_list(0, by_ride.size).count(ride => referee.wins(db, code, game, ride, seat))

  if not by_ride.is_empty() {
    wins_by_ride(db, code, game, by_ride[..by_ride.size - 1], seat)
  }
}

proof fn ahead_by_seat(db: State, code: Str, game: Game, sums: [Int], wins: [Int], own: Int) {
  require 0 <= own < sums.size and sums.size == wins.size
  require every seat, sum in sums { sum == referee.totals(db, code, game, seat).sum() }
  require every seat, won in wins { won == referee.rides_won(db, code, game, seat) }

  spec seats = range_list(0, sums.size)
  claim seats.count(other => is_better(sums, wins, other, own))
    == seats.count(other => referee.is_ahead(db, code, game, other, of: own))

  count_same(
    seats,
    other => is_better(sums, wins, other, own),
    other => referee.is_ahead(db, code, game, other, of: own),
  )
}
