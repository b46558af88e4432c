// The rules in NOTES.md, for claims to hold the server to. Only a claim can call these. Don't merge
// one with the code that it judges, since a slip would then change both.
import server/private_rows
import ../share/offices { Offices }
import ../share/rider { Rider }
import ../share/track { Track }
import ./dealer { Deal }
import ./game { Game }
import ./state { Names, State }

// What a seat was dealt, whoever may see it.
pub spec fn dealt(db: State, code: Str, seat: Int) -> Deal? {
  stored = try db.deals.row((code, seat))
  stored.read(private_rows.read_as(stored.owner))
}

pub spec fn name(names: Names, rider: Rider) -> Str {
  match rider {
    :person(id) => names.row(id) else ""
    :robot(robot) => robot.label
  }
}

// ## Who wins

// The combined speed at the two offices that a seat was dealt.
pub spec fn total(db: State, code: Str, track: Track, seat: Int) -> Int {
  deal = dealt(db, code, seat) else return 0
  track.speed_at(deal.offices.early) + track.speed_at(deal.offices.late)
}

// This is one more than the number of riders who have a lower total.
pub spec fn rank(db: State, code: Str, game: Game, track: Track, seat: Int) -> Int {
  own = total(db, code, track, seat)
  1 + range_list(0, game.riders.size).count(other => total(db, code, track, other) < own)
}

pub spec fn wins(db: State, code: Str, game: Game, track: Track, seat: Int) -> Bool {
  every other in 0..game.riders.size {
    total(db, code, track, seat) <= total(db, code, track, other)
  }
}

// The names of the winners among this many seats, in order.
pub spec fn winners(db: State, code: Str, game: Game, track: Track, among: Int) -> [Str] {
  range_list(0, among)
    .filter(seat => wins(db, code, game, track, seat))
    .map(seat => name(db.names, game.riders[seat]))
}

// Counting the lower totals in a list of offices is the same as counting them by seat.
pub proof fn count_by_seat(db: State, code: Str, track: Track, pairs: [Offices], own: Int) {
  require every seat in 0..pairs.size {
    pairs[seat].total_speed(track) == total(db, code, track, seat)
  }

  claim pairs.count(pair => pair.total_speed(track) < own)
    == range_list(0, pairs.size).count(seat => total(db, code, track, seat) < own)

  if not pairs.is_empty() { count_by_seat(db, code, track, pairs[..pairs.size - 1], own) }
}
