// A person's lists of games.
part proofs/home

import server/backend { User }
import ../share/setup { Setup }
import ../share/track { Track }
import ./access
import ./game { Game }
import ./naming { Seat }
import ./ranking { Standing }
import ./referee
import ./score
import ./state { Names, State }

const results_listed = 50

// In a break, the user is either `awaited` or `waiting_for` the others who are.
pub type Status = own_turn | turn_of(Text) | awaited | waiting_for(List<Text>) | boarding

pub data OpenGame {
  key code: Text,
  setup: Setup,
  ride: Int,
  track: Track,
  seats: List<Seat>,
  status: Status,
  due: Moment?,
}

export query open_games(user: User, db: State) -> List<OpenGame> {
  // These are all of the user's unfinished games, and nobody else's.
  claim succeeds and every code: Text {
    result.any(listed => listed.code == code)
      == (referee.is_rider(db, user.id, code) and not referee.is_over(db, code))
  }

  by_urgency(db.names, user, access.open_games(db, user))
}

// The games that are waiting for the user come first, and the earliest due first among those.
fn by_urgency(names: Names, user: User, rows: [(Text, Game)]) -> List<OpenGame> {
  listed = rows.map(((code, game)) => {
    seats = naming.seats(names, user, game)
    OpenGame {
      code,
      setup: game.setup,
      ride: game.ride(),
      track: game.play?.track else Track { launch_speed: game.setup.launch_speed },
      status: status(game, seats),
      seats,
      due: game.due(),
    }
  })

  listed.sorted_by(
    game => (game.status is not (:own_turn | :awaited), game.due is none, game.due?.ms() else 0)
  )
}

fn status(game: Game, seats: [Seat]) -> Status {
  play = game.play else return :boarding
  if game.is_on_break() {
    awaited = seats.filter(seat => game.awaits(seat.rider))
    if awaited.any(seat => seat.is_mine) { return :awaited }
    return :waiting_for(awaited.map(seat => seat.name))
  }

  mover = seats[game.seat_to_move(play)]
  if mover.is_mine { :own_turn } else { :turn_of(mover.name) }
}

// A single game, or one ride of a match. `rank` and `total` are the user's own.
pub data PastGame {
  code: Text,
  title: Text,
  ride: Int,
  ride_count: Int,
  finished_at: Moment,
  winners: List<Text>,
  rider_count: Int,
  rank: Int,
  total: Int,
}

// The latest comes first.
export query past_games(user: User, db: State) -> List<PastGame> {
  claim succeeds and every past in result {
    db.games.row(past.code) is some(saved) and is_true_result(db, user, saved, past)
  }

  latest_rides(access.ridden_games(db, user, results_listed))
    .map(((code, game, ride)) => past_game(db, user, code, game, ride))
}

// Each of these games has a ride that's later than any in the games that were left out, so the
// latest rides are all among theirs.
fn latest_rides(rows: [(Text, Game)]) -> List<(Text, Game, Int)> {
  claim every listed in result {
    any row in rows { identical(row, (listed.0, listed.1)) }
  }

  var rides = List<(Text, Game, Int)>()
  for (code, game) in rows {
    for ride in reverse 0..game.rides_finished() { rides.push((code, game, ride)) }
  }

  rides.sort_by(((_, game, ride)) => -game.finished_at(ride).ms())
  rides.truncate(results_listed)
  rides
}

// The user finished this ride, and is told their own total and rank, and who won.
spec fn is_true_result(db: State, user: User, game: Game, past: PastGame) -> Bool {
  opaque

  ride = past.ride
  seat = game.riders.find(:person(user.id)) else return false
  seats = naming.seats(db.names, user, game)
  winners = referee.winners(db, past.code, game, ride, among: game.riders.size)
  0 <= ride < referee.rides_finished(game)
    and past.total == referee.total(db, past.code, game, ride, seat)
    and past.rank == referee.rank(db, past.code, game, ride, seat)
    and past.rider_count == game.riders.size
    and past.winners == winners.map(winner => seats[winner].name)
}

fn past_game(db: State, user: User, code: Str, game: Game, ride: Int) -> PastGame {
  claim result.code == code and is_true_result(db, user, game, result)

  standings = ranking.standings(db, user, code, game, ride)
  own = standings[game.seat_of(user.id)]
  seats = naming.seats(db.names, user, game)
  winners = seats.filter(seat => standings[seat.number].rank == 1)
  proof winners_by_seat(db, code, game, ride, seats, standings)
  PastGame {
    code,
    title: game.setup.title,
    ride,
    ride_count: game.setup.rides,
    finished_at: game.finished_at(ride),
    winners: winners.map(seat => seat.name),
    rider_count: game.riders.size,
    rank: own.rank,
    total: own.total,
  }
}

pub data Tally { wins: Int, rides: Int, match_wins: Int, matches: Int }

// This is counted afresh from the games, so no saved total can fall out of step with them.
export query tally(user: User, db: State) -> Tally {
  claim succeeds and is_tally_of(db, user.id, referee.ridden_games(db, user.id), result)

  codes = access.ridden_codes(db, user)
  proof referee.same_ridden_games(db, user.id, codes)
  var sum = Tally { wins: 0, rides: 0, match_wins: 0, matches: 0 }
  for done, code in codes {
    invariant is_tally_of(db, user.id, codes[..done], sum)

    one = tally_game(db, user, code)
    sum.wins += one.wins
    sum.rides += one.rides
    sum.match_wins += one.match_wins
    sum.matches += one.matches
  }

  sum
}

pub spec fn is_tally_of(db: State, user_id: Str, codes: [Text], shown: Tally) -> Bool {
  shown.wins == codes.sum(code => referee.wins_in(db, user_id, code))
    and shown.rides == codes.sum(code => referee.rides_in(db, code))
    and shown.match_wins == codes.count(code => referee.has_won_match(db, user_id, code))
    and shown.matches == codes.count(code => referee.is_finished_match(db, code))
}

fn tally_game(db: State, user: User, code: Str) -> Tally {
  claim result.wins == referee.wins_in(db, user.id, code)
  claim result.rides == referee.rides_in(db, code)
  claim result.match_wins == Int(referee.has_won_match(db, user.id, code))
  claim result.matches == Int(referee.is_finished_match(db, code))

  game = access.own_game(db, user, code) else panic("they rode in it")
  own = score.scores(db, user, code, game)[game.seat_of(user.id)]
  is_finished_match = game.setup.is_match() and game.is_finished()
  Tally {
    wins: own.wins,
    rides: own.totals.size,
    match_wins: Int(is_finished_match and own.rank == 1),
    matches: Int(is_finished_match),
  }
}
