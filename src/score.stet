// A game's score, which is worked out afresh from its finished rides.
part proofs/score

import server/backend { User }
import ./game { Game }
import ./ranking { Standing }
import ./referee
import ./state { State }

// `totals` has one for each finished ride, and `wins` counts those that were won or shared.
pub data Score { totals: List<Int>, sum: Int, wins: Int, rank: Int }

// These are in the order of the seats.
pub fn scores(db: State, user: User, code: Str, game: Game) -> List<Score> {
  claim are_true_scores(db, code, game, result)

  by_ride =
    List.filled_by(game.rides_finished(), ride => ranking.standings(db, user, code, game, ride))
  totals = List.filled_by(game.riders.size, seat => by_ride.map(standings => standings[seat].total))
  sums = totals.map(own => own.sum())
  wins =
    List.filled_by(game.riders.size, seat => by_ride.count(standings => standings[seat].rank == 1))
  prove every seat in 0..game.riders.size { totals[seat] == referee.totals(db, code, game, seat) }
  prove every seat in 0..game.riders.size {
    wins[seat] == referee.rides_won(db, code, game, seat)
  } by {
    wins_by_ride(db, code, game, by_ride, seat)
  }

  prove every seat in 0..game.riders.size {
    sums[seat] == referee.totals(db, code, game, seat).sum()
  }

  places = ranks(sums, wins)
  prove every seat in 0..game.riders.size {
    places[seat] == referee.match_rank(db, code, game, seat)
  } by {
    ahead_by_seat(db, code, game, sums, wins, seat)
  }

  List.filled_by(game.riders.size, seat => Score {
    totals: totals[seat],
    sum: sums[seat],
    wins: wins[seat],
    rank: places[seat],
  })
}

pub spec fn are_true_scores(db: State, code: Str, game: Game, shown: [Score]) -> Bool {
  opaque

  shown.size == game.riders.size and every seat, score in shown {
    score.totals == referee.totals(db, code, game, seat)
      and score.sum == referee.totals(db, code, game, seat).sum()
      and score.wins == referee.rides_won(db, code, game, seat)
      and score.rank == referee.match_rank(db, code, game, seat)
  }
}

// Those who are level share a rank.
fn ranks(sums: [Int], wins: [Int]) -> List<Int> {
  require sums.size == wins.size

  claim result.size == sums.size and every own, rank in result {
    rank == 1 + range_list(0, sums.size).count(other => is_better(sums, wins, other, own))
  }

  // Nobody is placed behind someone who went faster over the match, or level with them.
  claim every own, rank in result {
    every other, theirs in result { sums[own] >= sums[other] or rank < theirs }
  }

  seats = List.filled_by(sums.size, seat => seat)
  seats.map(own => 1 + seats.count(other => is_better(sums, wins, other, own)))
}

// The lowest sum leads, and then the most wins.
fn is_better(sums: [Int], wins: [Int], seat: Int, than: Int) -> Bool {
  sums[seat] < sums[than] or (sums[seat] == sums[than] and wins[seat] > wins[than])
}

test ranks {
  [26, 26, 27], [2, 1, 1] => [1, 2, 3]
  [26, 26, 25], [1, 2, 0] => [3, 2, 1]
  [17, 17, 14], [1, 1, 0] => [2, 2, 1]
  [17, 17, 18], [1, 1, 2] => [1, 1, 3]
}
