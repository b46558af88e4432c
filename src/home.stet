// A person's lists of games.
import server/backend { User }
import ../share/setup { Setup }
import ../share/track { Track }
import ./access
import ./game { Game }
import ./games { Seat, Standing }
import ./referee
import ./state { Names, State }

const results_listed = 50

pub type Status = own_turn | turn_of(Text) | boarding

pub data OpenGame {
  key code: Text,
  setup: Setup,
  track: Track,
  seats: List<Seat>,
  status: Status,
  due: Moment?,
}

export query open_games(user: User, db: State) -> List<OpenGame> {
  // These are all of the user's unfinished games, and nobody else's.
  claim succeeds and every code: Text {
    result.any(listed => listed.code == code)
      == (referee.is_rider(db, user.id, code) and not referee.has_finished(db, user.id, code))
  }

  by_urgency(db.names, user, access.open_games(db, user))
}

// The games that are waiting for the user come first, and the earliest due first among those.
fn by_urgency(names: Names, user: User, rows: [(Text, Game)]) -> List<OpenGame> {
  listed = rows.map(((code, game)) => {
    seats = games.seats(names, user, game)
    OpenGame {
      code,
      setup: game.setup,
      track: game.play?.track else Track { launch_speed: game.setup.launch_speed },
      status: status(game, seats),
      seats,
      due: game.due(),
    }
  })

  listed.sorted_by(game => (game.status != :own_turn, game.due is none, game.due?.ms() else 0))
}

fn status(game: Game, seats: [Seat]) -> Status {
  play = game.play else return :boarding
  mover = seats[game.seat_to_move(play)]
  if mover.is_mine { :own_turn } else { :turn_of(mover.name) }
}

// `rank` and `total` are the user's own.
pub data PastGame {
  code: Text,
  title: Text,
  finished_at: Moment,
  winners: List<Text>,
  rider_count: Int,
  rank: Int,
  total: Int,
}

// The latest comes first.
export query past_games(user: User, db: State) -> List<PastGame> {
  claim succeeds and every past in result {
    db.games.row(past.code) is some(saved) and is_true_result(db, user, saved, past)
  }

  access.finished_games(db, user, results_listed)
    .map(((code, game)) => past_game(db, user, code, game))
}

// The user rode in this game, and is told their own total and rank, and who won.
spec fn is_true_result(db: State, user: User, game: Game, past: PastGame) -> Bool {
  opaque

  ride = game.earlier.size
  seat = game.riders.find(:person(user.id)) else return false
  seats = games.seats(db.names, user, game)
  winners = referee.winners(db, past.code, game, ride, among: game.riders.size)
  past.total == referee.total(db, past.code, game, ride, seat)
    and past.rank == referee.rank(db, past.code, game, ride, seat)
    and past.rider_count == game.riders.size
    and past.winners == winners.map(winner => seats[winner].name)
}

fn past_game(db: State, user: User, code: Str, game: Game) -> PastGame {
  claim result.code == code and is_true_result(db, user, game, result)

  standings = games.standings(db, user, code, game, game.ride())
  own = standings[game.seat_of(user.id)]
  seats = games.seats(db.names, user, game)
  winners = seats.filter(seat => standings[seat.number].rank == 1)
  proof winners_by_seat(db, code, game, game.ride(), seats, standings)
  PastGame {
    code,
    title: game.setup.title,
    finished_at: game.changed_at,
    winners: winners.map(seat => seat.name),
    rider_count: game.riders.size,
    rank: own.rank,
    total: own.total,
  }
}

proof fn winners_by_seat(
  db: State,
  code: Str,
  game: Game,
  ride: Int,
  seats: [Seat],
  standings: [Standing],
) {
  require seats.size <= standings.size
  require games.are_true_standings(db, code, game, ride, standings)
  require every number, seat in seats { seat.number == number }

  claim seats.filter(seat => standings[seat.number].rank == 1).map(seat => seat.name)
    == referee.winners(db, code, game, ride, among: seats.size).map(winner => seats[winner].name)

  if not seats.is_empty() {
    winners_by_seat(db, code, game, ride, seats[..seats.size - 1], standings)
  }
}

pub data Tally { wins: Int, rides: Int }

// This is counted afresh from the games, so no saved total can fall out of step with them.
export query tally(user: User, db: State) -> Tally {
  spec ridden = referee.finished_games(db, user.id)
  claim succeeds and result.rides == ridden.size
  claim succeeds and result.wins == ridden.count(code => referee.has_won(db, user.id, code))

  codes = access.finished_codes(db, user)
  proof referee.same_finished_games(db, user.id, codes)
  var wins = 0
  for done, code in codes {
    invariant wins == codes[..done].count(it => referee.has_won(db, user.id, it))

    if has_won(db, user, code) { wins += 1 }
  }

  proof permutation_filter(codes, ridden, code => referee.has_won(db, user.id, code))
  Tally { wins, rides: codes.size }
}

fn has_won(db: State, user: User, code: Str) -> Bool {
  claim result == referee.has_won(db, user.id, code)

  game = access.own_game(db, user, code) else panic("they rode in it")
  games.standings(db, user, code, game, game.ride())[game.seat_of(user.id)].rank == 1
}
