// Proofs that a rider's offices and hand stay secret, and a game's track from those who aren't in
// it. Each gets an answer, swaps one secret for any other, and shows that the answer is the same.
// Nothing calls these.
part proofs/secrecy

import server/backend { Tx, User }
import server/private_rows { Private }
import ../share/offices { Offices }
import ../share/rider { Rider }
import ../share/track { Move }
import ./autopilot
import ./breaks
import ./dealer { Deal }
import ./game { FinishedRide, Game, Play }
import ./games
import ./home
import ./lobby
import ./referee
import ./state { State }
import ./turns

pub data Swap { code: Text, ride: Int, seat: Int, other: Deal }

// Returns false, and changes nothing, unless that's someone else's deal for a ride that's under
// way, or anyone's for one that hasn't begun.
fn swap_secret(edit db: State, user: User, swap: Swap) -> Bool {
  claim identical(db, State { ..old db, deals: db.deals })
  claim shows_the_same_deals(old db, db, user.id)

  Swap { code, ride, seat, other } = swap
  stored = db.deals.get((code, ride, seat)) else return false
  if db.games.get(code) is some(game) and game.play_in(ride) is some(play) {
    if stored.owner == user.id or play.track.is_complete() { return false }
  }

  db.deals.put((code, ride, seat), Private(stored.owner, other))
  true
}

spec fn shows_the_same_deals(a: State, b: State, user_id: Str) -> Bool {
  every code: Text {
    every ride: Int {
      every seat: Int {
        identical(
          referee.visible_deal(a, user_id, code, ride, seat),
          referee.visible_deal(b, user_id, code, ride, seat),
        )
      }
    }
  }
}

// A refusal could give a secret away too.
type Answer<T, E> = replied(T) | refused(E)

fn answer<T, E>(call: fn() -> T fails E) -> Answer<T, E> {
  :replied(call() catch failure { return :refused(failure) })
}

pub fn game_screen_keeps_secrets(
  edit db: State,
  user: User,
  code: Text,
  swap: Swap,
) -> ProofOnly<Bool> fails nothing {
  claim result

  spec actual = db
  before = answer(() => games.find(user, db, code))
  if not swap_secret(edit db, user, swap) { return proof_only(true) }
  after = answer(() => games.find(user, db, code))
  if db.games.get(code) is some(game) and game.has_person(user.id) {
    proof same_score(actual, db, user.id, code, game)
    proof same_stage(actual, db, user, code, game)
    proof same_earlier_rides(actual, db, user, code, game)
  }

  prove if before is :replied(some(one)) and after is :replied(some(other)) {
    identical(one.scores, other.scores)
  }

  proof_only(identical(before, after))
}

pub fn invitation_keeps_secrets(
  edit db: State,
  user: User,
  code: Text,
  swap: Swap,
) -> ProofOnly<Bool> fails nothing {
  claim result

  before = answer(() => games.invitation(user, db, code))
  if not swap_secret(edit db, user, swap) { return proof_only(true) }
  after = answer(() => games.invitation(user, db, code))
  proof_only(identical(before, after))
}

pub fn open_games_keep_secrets(edit db: State, user: User, swap: Swap) -> ProofOnly<Bool>
    fails nothing {
  claim result

  before = answer(() => home.open_games(user, db))
  if not swap_secret(edit db, user, swap) { return proof_only(true) }
  after = answer(() => home.open_games(user, db))
  proof_only(identical(before, after))
}

pub fn past_games_keep_secrets(edit db: State, user: User, swap: Swap) -> ProofOnly<Bool>
    fails nothing {
  claim result

  before = answer(() => home.past_games(user, db))
  if not swap_secret(edit db, user, swap) { return proof_only(true) }
  after = answer(() => home.past_games(user, db))
  proof_only(identical(before, after))
}

pub fn tally_keeps_secrets(edit db: State, user: User, swap: Swap) -> ProofOnly<Bool>
    fails nothing {
  claim result

  spec actual = db
  before = answer(() => home.tally(user, db))
  if not swap_secret(edit db, user, swap) { return proof_only(true) }
  after = answer(() => home.tally(user, db))
  spec ridden = referee.ridden_games(db, user.id)
  prove ridden == referee.ridden_games(actual, user.id)
  prove every code in ridden {
    referee.wins_in(db, user.id, code) == referee.wins_in(actual, user.id, code)
      and referee.has_won_match(db, user.id, code) == referee.has_won_match(actual, user.id, code)
  } by {
    if db.games.row(code) is some(game) { same_score(actual, db, user.id, code, game) }
  }

  proof sum_same(
    ridden,
    code => referee.wins_in(db, user.id, code),
    code => referee.wins_in(actual, user.id, code),
  )
  proof sum_same(ridden, code => referee.rides_in(db, code), code => referee.rides_in(actual, code))
  proof count_same(
    ridden,
    code => referee.has_won_match(db, user.id, code),
    code => referee.has_won_match(actual, user.id, code),
  )
  proof count_same(
    ridden,
    code => referee.is_finished_match(db, code),
    code => referee.is_finished_match(actual, code),
  )
  proof_only(identical(before, after))
}

// Whether a move is refused, and why, says nothing about anyone else's secrets.
pub fn move_keeps_secrets(
  db: State,
  edit tx: Tx,
  user: User,
  code: Text,
  pieces_seen: Int,
  move: Move,
  swap: Swap,
) -> ProofOnly<Bool> fails nothing {
  claim result

  var actual = copy db, swapped = copy db

  // allow(lost-edit): these copies are only for comparing.
  if not swap_secret(edit swapped, user, swap) { return proof_only(true) }

  // allow(lost-edit): these copies are only for comparing.
  before = answer(() => turns.place(user, edit actual, edit tx, code, pieces_seen, move))
  after = answer(() => turns.place(user, edit swapped, edit tx, code, pieces_seen, move))
  proof_only(identical(before, after))
}

// Every rider sees what the autopilot places, so that mustn't depend on where any person works.
pub fn autopilot_keeps_offices(
  db: State,
  edit tx: Tx,
  code: Text,
  ride: Int,
  seat: Int,
  deal: Deal,
  other: Offices,
) -> ProofOnly<Bool> {
  claim result

  some(:person(id)) = db.games.get(code)?.riders.get(seat) else return proof_only(true)
  before = after_autopilot(copy db, edit tx, code, ride, seat, Private(id, deal))
  after = after_autopilot(copy db, edit tx, code, ride, seat, Private(id, Deal {
    ..deal,
    offices: other,
  }))

  proof_only(identical(before, after))
}

// Returns the game as the autopilot would leave it, if this were that seat's deal.
fn after_autopilot(
  take db: State,
  edit tx: Tx,
  code: Text,
  ride: Int,
  seat: Int,
  deal: Private<Deal>,
) -> Game? {
  // allow(lost-edit): this copy is only for comparing.
  db.deals.put((code, ride, seat), deal)
  autopilot.play_due_turn(edit db, edit tx, code)
  db.games.get(code)
}

// All that can change once a game has started.
pub data Progress {
  earlier: List<FinishedRide>,
  play: Play,
  ready_ids: List<Text>,
  changed_at: Moment,
}

// Returns false, and changes nothing, unless that game has started without the user.
fn swap_progress(edit db: State, user: User, code: Str, other: Progress) -> Bool {
  game = db.games.get(code) else return false
  if game.play is none or game.riders.has(:person(user.id)) { return false }
  Progress { earlier, play, ready_ids, changed_at } = other
  db.games.put(code, Game { ..game, earlier, play, ready_ids, changed_at })
  true
}

// To someone who has a game's code but no seat, it looks the same whatever has been placed, whose
// turn it is, which ride or break it has got to, and whether it's over.
pub fn strangers_see_no_track(
  edit db: State,
  user: User,
  code: Text,
  other: Progress,
) -> ProofOnly<Bool> fails nothing {
  claim result

  before = (
    answer(() => games.find(user, db, code)),
    answer(() => games.invitation(user, db, code)),
    answer(() => lobby.setup_to_change(user, db, code)),
  )
  if not swap_progress(edit db, user, code, other) { return proof_only(true) }
  after = (
    answer(() => games.find(user, db, code)),
    answer(() => games.invitation(user, db, code)),
    answer(() => lobby.setup_to_change(user, db, code)),
  )
  proof_only(identical(before, after))
}

// Nor can they find out by trying to join it, to move in it or to be ready.
pub fn strangers_are_refused_alike(
  edit db: State,
  edit tx: Tx,
  user: User,
  code: Text,
  attempt: Attempt,
  other: Progress,
) -> ProofOnly<Bool> fails nothing {
  claim result

  var swapped = copy db

  // allow(lost-edit): this copy is only for comparing.
  if not swap_progress(edit swapped, user, code, other) { return proof_only(true) }
  before = answer(() => make(attempt, user, edit db, edit tx, code))
  after = answer(() => make(attempt, user, edit swapped, edit tx, code))
  proof_only(before is :refused(_) and identical(before, after))
}

pub type Attempt =
  | join
  | leave
  | add_robot
  | remove_rider(Rider)
  | call_off
  | place(Int, Move)
  | ready(Int)

fn make(attempt: Attempt, user: User, edit db: State, edit tx: Tx, code: Text) {
  match attempt {
    :join => lobby.join(user, edit db, code)
    :leave => lobby.leave(user, edit db, code)
    :add_robot => lobby.add_robot(user, edit db, code)
    :remove_rider(rider) => lobby.remove_rider(user, edit db, code, rider)
    :call_off => lobby.call_off(user, edit db, code)
    :place(pieces_seen, move) => turns.place(user, edit db, edit tx, code, pieces_seen, move)
    :ready(ride) => breaks.ready(user, edit db, edit tx, code, ride)
  }
}
