// Setting a game up, filling its seats and starting it.
part proofs/lobby

import calls { Edit, Seen }
import server/backend { After, Tx, User }
import server/private_rows { Private }
import ../share/game_code
import ../share/rider { min_riders, Rider, Robot }
import ../share/setup { max_rides, RideCount, Setup }
import ./access
import ./dealer { Lots }
import ./game { Game }
import ./referee
import ./rules
import ./state { Deals, State }

const max_hosted = 10

// A game that has started is kept for good, so this limits how fast one person can add them. Each
// of its rides takes one start.
const max_starts = 200
const start_counts_for = 24h

// Returns the new game's code. A transaction can't draw a random number, so this does that first,
// and NewGame's `save` is the transaction.
export mutation create(_user: User, setup: Setup) -> After<NewGame, Text> {
  After(NewGame { code: game_code.random(), setup })
}

data NewGame { code: Text, setup: Setup }

NewGame is backend.Change {
  fn save(self, user: User, edit db: State, edit tx: Tx) -> Text {
    add_game(edit db, @code, Game(@setup, user.id, tx.now))
    @code
  }
}

fn add_game(edit db: State, code: Str, take game: Game) {
  if db.games.count_by(it => it.waiting_host, game.host_id) >= max_hosted {
    fail calls.invalid("You have {max_hosted} games waiting. Start one or call one off first.")
  }

  if db.games.has(code) {
    fail calls.invalid("We couldn't find a free code. Try again.")
  }

  db.games.insert(code, game)
}

// Opens a finished game's rematch, or joins it if another rider was quicker. Returns its code.
export mutation rematch(_user: User, code: Text) -> After<Rematch, Text> {
  After(Rematch { code, new_code: game_code.random() })
}

data Rematch { code: Text, new_code: Text }

Rematch is backend.Change {
  fn save(self, user: User, edit db: State, edit tx: Tx) -> Text {
    game = access.game_to_act_in(db, user, @code)
    if not game.is_finished() { fail calls.invalid("Finish this game first.") }
    if access.rematch(db, user, @code) is some((open_code, _)) {
      take_seat(edit db, user, open_code)
      return open_code
    }

    add_game(edit db, @new_code, game.rematch(@code, user.id, tx.now))
    @new_code
  }
}

export query setup_to_change(user: User, db: State, code: Text) -> Setup {
  access.game_to_run(db, user, code).setup
}

export mutation change_setup(user: User, edit db: State, code: Text, change: Edit<Setup>) -> Setup {
  game = access.game_to_run(db, user, code)
  setup = change.over(game.setup)
  db.games.put(code, Game { ..game, setup })
  setup
}

export mutation call_off(user: User, edit db: State, code: Text) {
  _ = access.game_to_run(db, user, code)
  db.games.remove(code)
}

export mutation join(user: User, edit db: State, code: Text) { take_seat(edit db, user, code) }

fn take_seat(edit db: State, user: User, code: Str) {
  game = access.game_by_code(db, code)
  if game.has_person(user.id) { return }
  if access.join_refusal(user, game) is some(reason) { fail calls.forbidden(reason) }
  db.games.put(code, game.with_rider(:person(user.id)))
}

export mutation leave(user: User, edit db: State, code: Text) {
  game = access.game_to_leave(db, user, code)
  db.games.put(code, game.without_rider(:person(user.id)))
}

export mutation add_robot(user: User, edit db: State, code: Text) {
  game = access.game_to_run(db, user, code)
  if game.is_full() { fail calls.invalid("Every seat in this game is taken.") }
  robot = Robot.all.first_where(robot => not game.riders.has(:robot(robot)))
    else panic("there's a robot for every seat but the host's")
  db.games.put(code, game.with_rider(:robot(robot)))
}

export mutation remove_rider(user: User, edit db: State, code: Text, rider: Rider) {
  game = access.game_to_run(db, user, code)
  if rider == :person(game.host_id) { fail calls.invalid("A game can't do without its host.") }
  if not game.riders.has(rider) { fail calls.invalid("They've already left.") }
  var rest = game.without_rider(rider)
  if rider is :person(id) { rest.barred_ids.push(id) }
  db.games.put(code, rest)
}

// `riders` is who the host saw, so that a game doesn't start without a friend who has just left, or
// with a stranger who has just joined.
export mutation start(_user: User, code: Text, riders: Seen<List<Rider>>) -> After<Start, ()> {
  After(Start { code, riders, lots: List.filled_by(max_rides, _ => dealer.draw_lots()) })
}

// The job that ends a break can't draw lots either, so every ride is dealt now.
data Start { code: Text, riders: Seen<List<Rider>>, lots: List<Lots> }

Start is backend.Change {
  fn save(self, user: User, edit db: State, edit tx: Tx) {
    game = access.game_to_run(db, user, @code)
    @riders.check_unchanged(
      game.riders,
      "Someone has just joined or left. Check the seats, and start again.",
    )
    count = game.riders.size
    if count < min_riders {
      fail calls.invalid("You need a friend or a robot to ride with.")
    }

    for ride in 0..game.setup.rides {
      invariant every done in 0..ride {
        every seat in 0..count {
          is_dealt(db.deals, @code, done, seat, game.riders, @lots[done])
        }
      }

      deal_ride(edit db.deals, @code, ride, game.riders, @lots[ride])
    }

    db.games.put(@code, game.started(@lots[0].first_seat(count), tx.now))
    count_start(edit db, game.host_id, @code, game.setup.rides, tx.now)
    proof offices_are_separate(db, @code, @lots)
    prove rules.has_every_ride_counted(db, @code, tx.now)
    prove rules.is_within_hosts_limit(db, @code, tx.now)
  }
}

fn deal_ride(edit deals: Deals, code: Str, ride: Int, riders: [Rider], lots: Lots) {
  for seat, rider in riders {
    invariant every done in 0..seat { is_dealt(deals, code, ride, done, riders, lots) }
    invariant every key: (Text, Int, Int) {
      (key.0 == code and key.1 == ride) or identical(deals.row(key), (old deals).row(key))
    }

    deals.insert((code, ride, seat), Private(rider.owner(), lots.deal_for(seat, riders.size)))
  }
}

spec fn is_dealt(
  deals: Deals,
  code: Str,
  ride: Int,
  seat: Int,
  riders: [Rider],
  lots: Lots,
) -> Bool {
  deals.row((code, ride, seat)) is some(stored)
    and stored.owner == riders[seat].owner()
    and stored.read(private_rows.read_as(stored.owner)) is some(deal)
    and deal.offices == lots.offices_of(seat)
    and rules.is_full_hand(deal.pieces, riders.size)
}

// A mutation that fails saves nothing, so a start that's refused doesn't count.
fn count_start(edit db: State, host_id: Str, code: Str, rides: RideCount, now: Moment) {
  for ride in 0..rides {
    invariant every key: (Text, Moment, Text, Int) {
      if key.0 == host_id and key.1 == now and key.2 == code and 0 <= key.3 < ride {
        (old db).starts.row(key) is none and db.starts.row(key) is not none
      } else {
        db.starts.row(key) == (old db).starts.row(key)
      }
    }

    db.starts.insert((host_id, now, code, ride), ())
  }

  recent = db.starts.all().under(host_id).after((host_id, now - start_counts_for)).count()
  if recent <= max_starts { return }
  if rides == 1 {
    fail calls.invalid("You've started {max_starts} games in the last 24 hours. Try again later.")
  }

  // If the clock has been set back, there may have been over 200 already.
  left = max(0, max_starts - (recent - rides))
  fail calls.invalid(
    "This match takes {rides} of your {max_starts} starts in 24 hours, and you have {left} left."
  )
}
