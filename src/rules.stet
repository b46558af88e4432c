// How a game may change. `State.rules` holds every mutation and job to these. Each is given a game
// as it was and as it's about to be saved, and none stands for one that doesn't exist.
import server/private_rows
import ../share/hand
import ../share/rider { Rider }
import ../share/track { Move, Piece, Track }
import ./dealer { Deal }
import ./game { FinishedRide, Game }
import ./state { State }

pub fn is_hosted_by_its_maker(was: Game?, next: Game?, user_id: Str) -> Bool {
  game = next else return true
  game.host_id == (was?.host_id else user_id)
}

pub fn is_run_by_host(was: Game?, next: Game?, user_id: Str) -> Bool {
  previous = was else return true
  if previous.host_id == user_id { return true }
  game = next else return false
  game.setup == previous.setup
    and game.barred_ids == previous.barred_ids
    and not is_start(was, next)
}

pub fn seats_only_the_willing(was: Game?, next: Game?, user_id: Str) -> Bool {
  game = next else return true
  game.riders.all(rider => is_seated(was, rider) or may_seat(game, rider, user_id))
}

fn is_seated(game: Game?, rider: Rider) -> Bool { game is some(found) and found.riders.has(rider) }

fn may_seat(game: Game, rider: Rider, user_id: Str) -> Bool {
  match rider {
    :person(id) => id == user_id and not game.barred_ids.has(id)
    :robot(_) => game.host_id == user_id
  }
}

pub fn unseats_only_by_right(was: Game?, next: Game?, user_id: Str) -> Bool {
  previous = was else return true
  previous.host_id == user_id
    or previous.riders.all(rider => is_seated(next, rider) or rider == :person(user_id))
}

pub fn keeps_its_host_seated(was: Game?, next: Game?) -> Bool {
  game = next else return true
  host = Rider.person(game.host_id)
  game.riders.has(host) or (was is not none and not is_seated(was, host))
}

// `seats_only_the_willing` then keeps them out.
pub fn bars_whoever_is_removed(was: Game?, next: Game?, user_id: Str) -> Bool {
  previous = was else return true
  game = next else return true
  previous.barred_ids.all(id => game.barred_ids.has(id))
    and previous.riders.all(rider => match rider {
      :person(id) => id == user_id or game.riders.has(rider) or game.barred_ids.has(id)
      :robot(_) => true
    })
}

pub fn is_start(was: Game?, next: Game?) -> Bool { was?.play is none and next?.play is not none }

pub fn keeps_its_line_up(was: Game?, next: Game?) -> Bool {
  previous = was else return true
  old_play = previous.play else return true
  game = next else return false
  game.setup == previous.setup
    and game.riders == previous.riders
    and game.play is some(play)
    and (is_next_ride(was, next) or play.first_seat == old_play.first_seat)
}

fn is_next_ride(was: Game?, next: Game?) -> Bool {
  was is some(previous) and next is some(game) and game.earlier.size > previous.earlier.size
}

// A ride joins the earlier ones just as it ended, and they never change. Game's `where` stops there
// being more of them than the host chose.
pub fn keeps_its_rides(was: Game?, next: Game?) -> Bool {
  game = next else return true
  previous = was else return game.earlier.is_empty()
  if not is_next_ride(was, next) { return game.earlier == previous.earlier }
  play = previous.play else return false
  play.track.is_complete()
    and game.earlier == previous.earlier + [FinishedRide { play, finished_at: previous.changed_at }]
}

pub fn passes_the_first_turn_on(was: Game?, next: Game?) -> Bool {
  if not is_next_ride(was, next) { return true }
  previous = was else return false
  play = previous.play else return false
  next?.play?.first_seat == (play.first_seat + 1) % previous.riders.size
}

// Whoever makes the change needn't have been ready before it.
pub fn waits_out_the_break(was: Game?, next: Game?, user_id: Str, now: Moment) -> Bool {
  if not is_next_ride(was, next) { return true }
  previous = was else return false
  previous.is_overdue(now) or previous.riders.all(rider => match rider {
    :person(id) => id == user_id or previous.ready_ids.has(id)
    :robot(_) => true
  })
}

pub fn readies_only_the_willing(was: Game?, next: Game?, user_id: Str) -> Bool {
  game = next else return true
  previous = was else return game.ready_ids.is_empty()
  if is_next_ride(was, next) { return game.ready_ids.is_empty() }
  game.ready_ids == previous.ready_ids
    or (previous.awaits(:person(user_id)) and game.ready_ids == previous.ready_ids + [user_id])
}

pub fn has_separate_offices(db: State, code: Str) -> Bool {
  game = db.games.get(code) else return false
  every ride in 0..game.setup.rides {
    every seat in 0..game.riders.size {
      deal_of(db, code, ride, seat, game.riders[seat]) is some(own)
        and every other_seat in 0..seat {
          deal_of(db, code, ride, other_seat, game.riders[other_seat]) is some(other)
            and not own.offices.has(other.offices.early)
            and not own.offices.has(other.offices.late)
        }
    }
  }
}

pub fn has_full_hands(db: State, code: Str) -> Bool {
  game = db.games.get(code) else return false
  every ride in 0..game.setup.rides {
    every seat in 0..game.riders.size {
      deal_of(db, code, ride, seat, game.riders[seat]) is some(deal)
        and is_full_hand(deal.pieces, game.riders.size)
    }
  }
}

// A hand has two more pieces than the most turns that anyone gets, and its share of climbs and
// drops.
pub fn is_full_hand(pieces: [Piece], rider_count: Int) -> Bool {
  most_turns = match rider_count {
    2 => 6
    3 => 4
    4 | 5 => 3
    6 => 2
    else => return false
  }

  pieces.size == most_turns + 2
    and pieces.count(piece => piece is :climb | :steep_climb) * 3 >= pieces.size
    and pieces.count(piece => piece is :drop | :steep_drop) * 4 >= pieces.size
}

// Returns none unless the seat has a deal, and it's that rider's.
fn deal_of(db: State, code: Str, ride: Int, seat: Int, rider: Rider) -> Deal? {
  stored = try db.deals.get((code, ride, seat))
  copy try stored.read(private_rows.read_as(rider.owner()))
}

pub fn has_every_ride_counted(db: State, code: Str, now: Moment) -> Bool {
  game = db.games.get(code) else return false
  every ride in 0..game.setup.rides { db.starts.has((game.host_id, now, code, ride)) }
}

pub fn is_within_hosts_limit(db: State, code: Str, now: Moment) -> Bool {
  game = db.games.get(code) else return false
  db.starts.all().under(game.host_id).after((game.host_id, now - 24h)).count() <= 200
}

// Each ride's track starts empty, and each change adds one piece at most.
pub fn only_adds_a_piece(was: Game?, next: Game?) -> Bool {
  game = next else return true
  track = game.play?.track else return true
  is_empty = track == Track { launch_speed: game.setup.launch_speed }
  if is_next_ride(was, next) { return is_empty }
  old_track = was?.play?.track else return is_empty
  if track.launch_speed != old_track.launch_speed { return false }
  track.moves == old_track.moves
    or (track.moves.size == old_track.moves.size + 1
      and track.moves[..old_track.moves.size] == old_track.moves)
}

// Returns the piece that this change has placed, if any.
pub fn new_move(was: Game?, next: Game?) -> Move? {
  turn = (try was?.play).turn()
  (try next?.play).track.moves.get(turn)
}

pub fn starts_the_clock(was: Game?, next: Game?, now: Moment) -> Bool {
  not (is_start(was, next) or is_next_ride(was, next)) or next?.changed_at == now
}

// A turn's time is counted from `changed_at`, so during a ride only a move may set that.
pub fn is_placed_in_turn(was: Game?, next: Game?, user_id: Str, now: Moment) -> Bool {
  previous = was else return true
  play = previous.play else return true
  if is_next_ride(was, next) { return true }
  if new_move(was, next) is none { return next?.changed_at == previous.changed_at }
  is_mover = previous.riders[previous.seat_to_move(play)] == :person(user_id)
  (is_mover or previous.is_overdue(now)) and next?.changed_at == now
}

pub fn is_held_by_mover(db: State, code: Str, piece: Piece) -> Bool {
  game = db.games.get(code) else return false
  play = game.play else return false
  seat = game.seat_to_move(play)
  deal = deal_of(db, code, game.ride(), seat, game.riders[seat]) else return false
  hand.may_play(play.track, game.hand_of(play, seat, deal), piece)
}
