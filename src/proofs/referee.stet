// Lemmas for the claims that hold the server to referee.stet.
part of referee

pub proof fn robots_differ() {
  claim every robot: Robot {
    not are_alike(robot.label, "You")
      and every other: Robot { robot == other or not are_alike(robot.label, other.label) }
  }
}

pub proof fn turns_go_round(game: Game, play: Play, turn: Int) {
  require turn >= 0 and 1 <= game.riders.size <= 6

  claim mover(game, play, turn) == (play.first_seat + turn) % game.riders.size

  if turn > 0 { turns_go_round(game, play, turn - 1) }
}

// The server and the page decide by `may_play` and `fits`, which come to the same thing.
pub proof fn legal_by_hand(
  db: State,
  code: Str,
  game: Game,
  play: Play,
  pieces: [Piece],
  move: Move,
) {
  spec seat = mover(game, play, play.track.moves.size)

  require dealt(db, code, game.earlier.size, seat) is some(deal)
    and is_hand(game, play, seat, deal, pieces)

  claim is_legal(db, code, game, play, move)
    == (hand.may_play(play.track, pieces, move.piece) and play.track.fits(move))

  prove every piece: Piece {
    every place in 0..12 {
      fits(play.track, place, piece) == play.track.fits(Move { place, piece })
    }
  }

  prove every piece: Piece {
    pieces.has(piece) == (pieces.count(other => other == piece) > 0)
  }
}

// Counting the lower totals in a list of offices is the same as counting them by seat.
pub proof fn count_by_seat(
  db: State,
  code: Str,
  game: Game,
  ride: Int,
  track: Track,
  pairs: [Offices],
  own: Int,
) {
  require every seat in 0..pairs.size {
    pairs[seat].total_speed(track) == total(db, code, game, ride, seat)
  }

  claim pairs.count(pair => pair.total_speed(track) < own)
    == range_list(0, pairs.size).count(seat => total(db, code, game, ride, seat) < own)

  if not pairs.is_empty() {
    count_by_seat(db, code, game, ride, track, pairs[..pairs.size - 1], own)
  }
}

// A list that has each of those games once, and no others, has them in some order.
pub proof fn same_ridden_games(db: State, user_id: Str, codes: [Text]) {
  require codes.all_distinct(code => code)
  require every code: Text { codes.has(code) == has_ridden(db, user_id, code) }

  claim is_permutation(codes, ridden_games(db, user_id))

  all = db.games.entries().map(((code, _)) => code)
  prove all.all_distinct(code => code)
  prove every code: Text { all.has(code) == (db.games.row(code) is not none) }
  prove every code: Text { codes.count_of(code) == Int(codes.has(code)) } by {
    once_each(codes, code)
  }

  prove every code: Text { all.count_of(code) == Int(all.has(code)) } by { once_each(all, code) }
  prove every code: Text {
    ridden_games(db, user_id).count_of(code) == Int(has_ridden(db, user_id, code))
  }
}

proof fn once_each(codes: [Text], code: Text) {
  require codes.all_distinct(it => it)

  claim codes.count_of(code) == Int(codes.has(code))

  if not codes.is_empty() { once_each(codes[..codes.size - 1], code) }
}
