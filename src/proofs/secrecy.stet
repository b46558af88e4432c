// Lemmas for the claims in secrecy.stet. Each shows that one part of an answer depends only on the
// deals that its reader may see.
part of secrecy

// A rider may see all that a score is worked out from.
proof fn same_score(a: State, b: State, user_id: Str, code: Text, game: Game) {
  require shows_the_same_deals(a, b, user_id) and identical(a.games, b.games)
  require identical(a.games.row(code), some(game)) and referee.is_rider(a, user_id, code)

  claim every seat: Int {
    referee.totals(a, code, game, seat) == referee.totals(b, code, game, seat)
      and referee.rides_won(a, code, game, seat) == referee.rides_won(b, code, game, seat)
      and referee.match_rank(a, code, game, seat) == referee.match_rank(b, code, game, seat)
  }

  spec rides = range_list(0, referee.rides_finished(game))
  prove every ride in rides {
    every seat: Int {
      identical(
        referee.visible_deal(a, user_id, code, ride, seat),
        referee.dealt(a, code, ride, seat),
      )
        and identical(
          referee.visible_deal(b, user_id, code, ride, seat),
          referee.dealt(b, code, ride, seat),
        )
    }
  }

  prove every ride in rides {
    every seat: Int {
      referee.total(a, code, game, ride, seat) == referee.total(b, code, game, ride, seat)
    }
  }

  prove every seat: Int {
    referee.totals(a, code, game, seat) == referee.totals(b, code, game, seat)
  }

  prove every seat: Int {
    referee.rides_won(a, code, game, seat) == referee.rides_won(b, code, game, seat)
  } by {
    count_same(
      rides,
      ride => referee.wins(a, code, game, ride, seat),
      ride => referee.wins(b, code, game, ride, seat),
    )
  }

  prove every seat: Int {
    referee.match_rank(a, code, game, seat) == referee.match_rank(b, code, game, seat)
  } by {
    count_same(
      range_list(0, game.riders.size),
      other => referee.is_ahead(a, code, game, other, of: seat),
      other => referee.is_ahead(b, code, game, other, of: seat),
    )
  }
}

proof fn same_outcome(a: State, b: State, user: User, code: Text, game: Game, ride: Int) {
  require shows_the_same_deals(a, b, user.id)

  claim if games.outcome(a, user, code, game, ride) returns one
      and games.outcome(b, user, code, game, ride) returns other {
    identical(one, other)
  }
}

proof fn same_stage(a: State, b: State, user: User, code: Text, game: Game) {
  require shows_the_same_deals(a, b, user.id)

  claim if games.stage(a, user, code, game) returns one
      and games.stage(b, user, code, game) returns other {
    identical(one, other)
  }

  same_outcome(a, b, user, code, game, game.ride())
}

proof fn same_earlier_rides(a: State, b: State, user: User, code: Text, game: Game) {
  require shows_the_same_deals(a, b, user.id)

  claim if games.earlier_rides(a, user, code, game) returns one
      and games.earlier_rides(b, user, code, game) returns other {
    identical(one, other)
  }

  if games.earlier_rides(a, user, code, game) returns one
      and games.earlier_rides(b, user, code, game) returns other {
    prove every ride in 0..game.earlier.size { identical(one[ride], other[ride]) } by {
      same_outcome(a, b, user, code, game, ride)
    }
  }
}
