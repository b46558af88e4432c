// A game's score, which is worked out afresh from its finished rides.
import server/backend { User }
import ./game { Game }
import ./games
import ./referee
import ./state { State }

// `totals` has one for each finished ride, and `wins` counts those that were won or shared.
pub data Score { totals: List<Int>, sum: Int, wins: Int, rank: Int }

// These are in the order of the seats.
pub fn scores(db: State, user: User, code: Str, game: Game) -> List<Score> {
  claim are_true_scores(db, code, game, result)

  rides = List.filled_by(game.rides_finished(), ride => games.standings(db, user, code, game, ride))
  totals = List.filled_by(game.riders.size, seat => rides.map(ride => ride[seat].total))
  sums = totals.map(own => own.sum())
  wins = List.filled_by(game.riders.size, seat => rides.count(ride => ride[seat].rank == 1))
  places = ranks(sums, wins)
  List.filled_by(game.riders.size, seat => Score {
    totals: totals[seat],
    sum: sums[seat],
    wins: wins[seat],
    rank: places[seat],
  })
}

pub spec fn are_true_scores(db: State, code: Str, game: Game, shown: [Score]) -> Bool {
  opaque

  shown.size == game.riders.size and every seat, score in shown {
    score.totals == referee.totals(db, code, game, seat)
      and score.sum == referee.totals(db, code, game, seat).sum()
      and score.wins == referee.rides_won(db, code, game, seat)
      and score.rank == referee.match_rank(db, code, game, seat)
  }
}

// The lowest sum leads, and then the most wins. Those who are still level share a rank.
fn ranks(sums: [Int], wins: [Int]) -> List<Int> {
  require sums.size == wins.size

  seats = List.filled_by(sums.size, seat => seat)
  seats.map(
    own => 1 + seats.count(other => {
      sums[other] < sums[own] or (sums[other] == sums[own] and wins[other] > wins[own])
    })
  )
}

test ranks {
  [26, 26, 27], [2, 1, 1] => [1, 2, 3]
  [26, 26, 25], [1, 2, 0] => [3, 2, 1]
  [17, 17, 14], [1, 1, 0] => [2, 2, 1]
  [17, 17, 18], [1, 1, 2] => [1, 1, 3]
}
