// A person's lists of games.
import server/backend { User }
import ../share/setup { Setup }
import ../share/track { Track }
import ./access
import ./account
import ./game { Game }
import ./games { Seat }
import ./state { Names, State }

const results_listed = 50

pub type Status = own_turn | turn_of(Text) | boarding

pub data OpenGame {
  key code: Text,
  setup: Setup,
  track: Track,
  seats: List<Seat>,
  status: Status,
  due: Moment?,
}

export query open_games(user: User, db: State) -> List<OpenGame> {
  by_urgency(db.names, user, access.open_games(db, user))
}

// The games that are waiting for the user come first, and the earliest due first among those.
fn by_urgency(names: Names, user: User, rows: [(Text, Game)]) -> List<OpenGame> {
  listed = rows.map(((code, game)) => OpenGame {
    code,
    setup: game.setup,
    track: game.play?.track else Track { launch_speed: game.setup.launch_speed },
    seats: games.seats(names, user, game),
    status: status(names, user, game),
    due: game.due(),
  })

  listed.sorted_by(game => (game.status != :own_turn, game.due is none, game.due?.ms() else 0))
}

fn status(names: Names, user: User, game: Game) -> Status {
  play = game.play else return :boarding
  mover = game.riders[game.seat_to_move(play)]
  if mover == :person(user.id) { :own_turn } else { :turn_of(account.name_of_rider(names, mover)) }
}

// `rank` and `total` are the user's own.
pub data PastGame {
  code: Text,
  title: Text,
  finished_at: Moment,
  winners: List<Text>,
  rider_count: Int,
  rank: Int,
  total: Int,
}

// The latest comes first.
export query past_games(user: User, db: State) -> List<PastGame> {
  access.finished_games(db, user, results_listed)
    .map(((code, game)) => past_game(db, user, code, game))
}

fn past_game(db: State, user: User, code: Str, game: Game) -> PastGame {
  standings = games.standings(db, user, code, game)
  own = standings[game.seat_of(user.id)]
  winners = games.seats(db.names, user, game).filter(seat => standings[seat.number].rank == 1)
  PastGame {
    code,
    title: game.setup.title,
    finished_at: game.changed_at,
    winners: winners.map(seat => seat.name),
    rider_count: game.riders.size,
    rank: own.rank,
    total: own.total,
  }
}
