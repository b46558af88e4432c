// A game, as one person is shown it.
import server/backend { Now, User }
import ../share/offices { Offices }
import ../share/rider { Rider }
import ../share/setup { Setup }
import ../share/track { Move, Piece, Track }
import ./access
import ./account
import ./game { Game, Play }
import ./state { Names, State }

pub data Seat { key rider: Rider, number: Int, name: Text, is_host: Bool, is_mine: Bool }

pub data Turn { move: Move, seat: Int, was_missed: Bool }

// The offices and the hand are the person's own.
pub data InPlay {
  track: Track,
  turns: List<Turn>,
  seat_to_move: Int,
  due: Moment,
  own_seat: Int,
  offices: Offices,
  hand: List<Piece>,
}

pub data Standing { offices: Offices, total: Int, rank: Int, unplayed: List<Piece> }

// The standings are in the order of the seats. `rematch_host` is a name.
pub data Outcome { track: Track, turns: List<Turn>, standings: List<Standing>, rematch_host: Text? }

pub type Stage = boarding | in_play(InPlay) | finished(Outcome)
pub data ShownGame { code: Text, setup: Setup, seats: List<Seat>, is_host: Bool, stage: Stage }

// Returns none for someone who has no seat, and the page then shows them the invitation.
export query find(user: User, db: State, code: Text) -> ShownGame? {
  game = try access.own_game(db, user, code)
  ShownGame {
    code,
    setup: game.setup,
    seats: seats(db.names, user, game),
    is_host: game.host_id == user.id,
    stage: stage(db, user, code, game),
  }
}

fn stage(db: State, user: User, code: Str, game: Game) -> Stage {
  play = game.play else return :boarding
  if game.is_finished() { return :finished(outcome(db, user, code, game, play)) }
  seat = game.seat_of(user.id)
  deal = access.deal(db, user, code, seat) else panic("every rider has a deal")
  :in_play(InPlay {
    track: play.track,
    turns: turns(game, play),
    seat_to_move: game.seat_to_move(play),
    due: game.due() else panic("it's somebody's turn"),
    own_seat: seat,
    offices: deal.offices,
    hand: game.hand_of(seat, deal),
  })
}

fn turns(game: Game, play: Play) -> List<Turn> {
  List.filled_by(play.turn(), turn => Turn {
    move: play.track.moves[turn],
    seat: game.seat_at(play, turn),
    was_missed: play.missed_turns.has(turn),
  })
}

fn outcome(db: State, user: User, code: Str, game: Game, play: Play) -> Outcome {
  rematch = access.rematch(db, user, code)
  Outcome {
    track: play.track,
    turns: turns(game, play),
    standings: standings(db, user, code, game),
    rematch_host: rematch.map(((_, next)) => account.name_of(db.names, next.host_id)),
  }
}

pub fn standings(db: State, user: User, code: Str, game: Game) -> List<Standing> {
  track = game.play?.track else panic("a finished game has a track")
  deals = List.filled_by(game.riders.size, seat => {
    access.deal(db, user, code, seat) else panic("a finished game has no secrets")
  })

  ranks = offices.ranks(track, deals.map(deal => deal.offices))
  List.filled_by(deals.size, seat => Standing {
    offices: deals[seat].offices,
    total: deals[seat].offices.total_speed(track),
    rank: ranks[seat],
    unplayed: game.hand_of(seat, deals[seat]),
  })
}

pub fn seats(names: Names, user: User, game: Game) -> List<Seat> {
  List.filled_by(game.riders.size, number => {
    rider = game.riders[number]
    Seat {
      rider,
      number,
      name: account.name_of_rider(names, rider),
      is_host: rider == :person(game.host_id),
      is_mine: rider == :person(user.id),
    }
  })
}

pub type Offer = open(setup: Setup, seats: List<Seat>) | closed(reason: Text)
pub data Invitation { title: Text, host_name: Text, offer: Offer }

export query invitation(user: User, db: State, code: Text) -> Invitation {
  game = access.game_by_code(db, code)
  Invitation {
    title: game.setup.title,
    host_name: account.name_of(db.names, game.host_id),
    offer: match access.join_refusal(user, game) {
      some(reason) => :closed(reason)
      none => :open(game.setup, seats(db.names, user, game))
    },
  }
}

export query server_time(_user: User, now: Now) -> Moment { now }
