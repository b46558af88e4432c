// A finished ride's standings, which its screen, the score and the home screen all go by.
import server/backend { User }
import ../share/offices { Offices }
import ../share/track { Piece }
import ./access
import ./game { Game }
import ./referee
import ./state { State }

pub data Standing { offices: Offices, total: Int, rank: Int, unplayed: List<Piece> }

// These are in the order of the seats.
pub fn standings(db: State, user: User, code: Str, game: Game, ride: Int) -> List<Standing> {
  claim are_true_standings(db, code, game, ride, result)

  play = game.play_in(ride) else panic("a finished ride has a track")
  track = play.track
  deals = List.filled_by(game.riders.size, seat => {
    access.deal(db, user, code, ride, seat) else panic("a finished ride has no secrets")
  })

  pairs = deals.map(deal => deal.offices)
  ranks = offices.ranks(track, pairs)
  prove every seat in 0..pairs.size {
    pairs[seat].total_speed(track) == referee.total(db, code, game, ride, seat)
  }

  prove every seat in 0..pairs.size { ranks[seat] == referee.rank(db, code, game, ride, seat) } by {
    referee.count_by_seat(
      db,
      code,
      game,
      ride,
      track,
      pairs,
      referee.total(db, code, game, ride, seat),
    )
  }

  List.filled_by(deals.size, seat => Standing {
    offices: deals[seat].offices,
    total: deals[seat].offices.total_speed(track),
    rank: ranks[seat],
    unplayed: game.hand_of(play, seat, deals[seat]),
  })
}

pub spec fn are_true_standings(
  db: State,
  code: Str,
  game: Game,
  ride: Int,
  standings: [Standing],
) -> Bool {
  opaque

  standings.size == game.riders.size and every seat, standing in standings {
    referee.dealt(db, code, ride, seat)?.offices == standing.offices
      and standing.total == referee.total(db, code, game, ride, seat)
      and standing.rank == referee.rank(db, code, game, ride, seat)
      and (standing.rank == 1) == referee.wins(db, code, game, ride, seat)
  }
}
