// A game, as it's saved. Every rider may see all of this.
import ../share/hand
import ../share/rider { max_riders, min_riders, Rider }
import ../share/setup { Setup, tower_count }
import ../share/track { Move, Piece, Track }
import ./dealer { Deal }
import ./referee

// This is long enough for people to see whose turn it is.
const robot_pause = 2s

pub data Play {
  track: Track,
  first_seat: Int,
  missed_turns: List<Int> = [],  // The autopilot played these for a person.
} where 0 <= first_seat < max_riders

// The turn that's next in this ride, counting from 0.
pub fn Play.turn(self) -> Int { @track.moves.size }

pub data FinishedRide { play: Play, finished_at: Moment } where play.track.is_complete()

pub data Game {
  setup: Setup,
  host_id: Text,
  riders: List<Rider>,  // A rider's position here is their seat.
  barred_ids: List<Text> = [],  // These are the people whom the host has removed.
  rematch_of: Text? = none,  // This is the code of the game that it follows.
  earlier: List<FinishedRide> = [],  // These are a match's rides before its latest.
  play: Play? = none,  // This is the latest ride, or none until the game starts.
  ready_ids: List<Text> = [],  // These are the people who have pressed Ready in this break.
  changed_at: Moment,  // This is when it was made, its latest ride began or a piece was placed.
}
  where riders.size <= max_riders
    and has_one_seat_each(riders)
    and (play is none or riders.size >= min_riders)
    and (play is not none or earlier.is_empty())
    and earlier.size < setup.rides

fn has_one_seat_each(riders: [Rider]) -> Bool {
  every later in 0..riders.size {
    every earlier in 0..later { riders[earlier] != riders[later] }
  }
}

pub fn Game.new(setup: Setup, host_id: Str, now: Moment) -> Game {
  Game { setup, host_id, riders: [:person(host_id)], changed_at: now }
}

// The other people choose whether to join, so only the robots keep their seats.
pub fn Game.rematch(self, code: Str, host_id: Str, now: Moment) -> Game {
  var game = Game { ..Game(@setup, host_id, now), rematch_of: code }
  for rider in @riders {
    if rider is :robot(_) and not game.is_full() { game.riders.push(rider) }
  }

  game
}

pub fn Game.has_person(self, user_id: Str) -> Bool { @riders.has(:person(user_id)) }

pub fn Game.seat_of(self, user_id: Str) -> Int {
  @riders.find(:person(user_id)) else panic("they have no seat")
}

pub fn Game.is_full(self) -> Bool { @riders.size >= max_riders }

pub fn Game.with_rider(self, rider: Rider) -> Game { Game { ..self, riders: @riders + [rider] } }

pub fn Game.without_rider(self, rider: Rider) -> Game {
  Game { ..self, riders: @riders.filter(other => other != rider) }
}

pub fn Game.has_started(self) -> Bool { @play is not none }

// The latest ride. Rides are counted from 0.
pub fn Game.ride(self) -> Int { @earlier.size }

// Returns none for a ride that hasn't begun.
pub fn Game.play_in(self, ride: Int) -> Play? {
  if ride == @ride() { @play } else { @earlier.get(ride)?.play }
}

pub fn Game.rides_finished(self) -> Int {
  claim result == referee.rides_finished(self)

  @earlier.size + Int(@play is some(play) and play.track.is_complete())
}

pub fn Game.finished_at(self, ride: Int) -> Moment {
  require 0 <= ride < @rides_finished()

  if ride < @ride() { @earlier[ride].finished_at } else { @changed_at }
}

pub fn Game.is_finished(self) -> Bool { @rides_finished() == @setup.rides }

pub fn Game.is_on_break(self) -> Bool { @rides_finished() > @ride() and not @is_finished() }

// Robots are always ready.
pub fn Game.awaits(self, rider: Rider) -> Bool {
  claim result == referee.is_awaited(self, rider)

  @is_on_break() and @riders.has(rider) and rider is :person(id) and not @ready_ids.has(id)
}

// This counts the earlier rides' too, so it's different at every turn of a match.
pub fn Game.pieces_placed(self) -> Int { @ride() * tower_count + (@play?.turn() else 0) }

pub fn Game.started(self, first_seat: Int, now: Moment) -> Game {
  play = Play { track: Track { launch_speed: @setup.launch_speed }, first_seat }
  Game { ..self, play, changed_at: now }
}

pub fn Game.next_ride(self, now: Moment) -> Game {
  require @is_on_break()

  claim referee.is_next_ride(self, result, now)

  play = @play else panic("a break follows a ride")
  Game {
    ..@started(@seat_at(play, 1), now),
    earlier: @earlier + [FinishedRide { play, finished_at: @changed_at }],
    ready_ids: [],
  }
}

// Turns go round the seats, from the one that goes first in this ride.
pub fn Game.seat_at(self, play: Play, turn: Int) -> Int {
  require turn >= 0 and not @riders.is_empty()

  claim result == referee.mover(self, play, turn)

  proof referee.turns_go_round(self, play, turn)
  (play.first_seat + turn) % @riders.size
}

pub fn Game.seat_to_move(self, play: Play) -> Int {
  require not @riders.is_empty()

  claim result == referee.mover(self, play, play.track.moves.size)

  @seat_at(play, play.turn())
}

// When the autopilot takes the turn or ends the break, or none if there's neither.
pub fn Game.due(self) -> Moment? {
  claim result == referee.deadline(self)

  play = try @play
  if @is_finished() { return none }
  is_robot = not @is_on_break() and @riders[@seat_to_move(play)] is :robot(_)
  @changed_at + if is_robot { robot_pause } else { @setup.pace.turn_limit }
}

pub fn Game.is_overdue(self, now: Moment) -> Bool {
  claim result == (referee.deadline(self) is some(deadline) and deadline <= now)

  @due() is some(due) and now >= due
}

pub fn Game.hand_of(self, play: Play, seat: Int, deal: Deal) -> List<Piece> {
  require not @riders.is_empty()

  claim referee.is_hand(self, play, seat, deal, result)

  var played = List<Piece>()
  for turn, move in play.track.moves {
    invariant every piece: Piece {
      played.count(other => other == piece) == referee.times_played(self, play, seat, piece, turn)
    }

    if @seat_at(play, turn) == seat { played.push(move.piece) }
  }

  hand.left_over(deal.pieces, played)
}

pub fn Game.after(self, move: Move, now: Moment, was_missed: Bool = false) -> Game {
  require @play is some(so_far) and so_far.track.fits(move)

  before = @play else panic("only a game that has started has a track")
  var play = Play { ..before, track: before.track.after(move) }
  if was_missed { play.missed_turns.push(before.turn()) }
  Game { ..self, play, changed_at: now }
}
