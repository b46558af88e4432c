// Proofs that a rider's offices and hand stay secret. Each gets an answer, swaps one secret for any
// other, and shows that the answer is the same. Nothing calls these.
import server/backend { Tx, User }
import server/private_rows { Private }
import ../share/track { Move }
import ./dealer { Deal }
import ./games
import ./home
import ./state { State }
import ./turns

pub data Swap { code: Text, seat: Int, other: Deal }

// Returns false, and changes nothing, unless that's someone else's deal in an unfinished game.
fn swap_secret(edit db: State, user: User, swap: Swap) -> Bool {
  Swap { code, seat, other } = swap
  stored = db.deals.get((code, seat)) else return false
  is_complete = db.games.get(code)?.play?.track.is_complete() == true
  if stored.owner == user.id or is_complete { return false }
  db.deals.put((code, seat), Private(stored.owner, other))
  true
}

// A refusal could give a secret away too.
type Answer<T, E> = replied(T) | refused(E)

fn answer<T, E>(call: fn() -> T fails E) -> Answer<T, E> {
  :replied(call() catch failure { return :refused(failure) })
}

pub fn game_screen_keeps_secrets(
  edit db: State,
  user: User,
  code: Text,
  swap: Swap,
) -> ProofOnly<Bool> fails nothing {
  claim result

  before = answer(() => games.find(user, db, code))
  if not swap_secret(edit db, user, swap) { return proof_only(true) }
  after = answer(() => games.find(user, db, code))
  proof_only(identical(before, after))
}

pub fn invitation_keeps_secrets(
  edit db: State,
  user: User,
  code: Text,
  swap: Swap,
) -> ProofOnly<Bool> fails nothing {
  claim result

  before = answer(() => games.invitation(user, db, code))
  if not swap_secret(edit db, user, swap) { return proof_only(true) }
  after = answer(() => games.invitation(user, db, code))
  proof_only(identical(before, after))
}

pub fn open_games_keep_secrets(edit db: State, user: User, swap: Swap) -> ProofOnly<Bool>
    fails nothing {
  claim result

  before = answer(() => home.open_games(user, db))
  if not swap_secret(edit db, user, swap) { return proof_only(true) }
  after = answer(() => home.open_games(user, db))
  proof_only(identical(before, after))
}

pub fn past_games_keep_secrets(edit db: State, user: User, swap: Swap) -> ProofOnly<Bool>
    fails nothing {
  claim result

  before = answer(() => home.past_games(user, db))
  if not swap_secret(edit db, user, swap) { return proof_only(true) }
  after = answer(() => home.past_games(user, db))
  proof_only(identical(before, after))
}

// Whether a move is refused, and why, says nothing about anyone else's secrets.
pub fn move_keeps_secrets(
  db: State,
  edit tx: Tx,
  user: User,
  code: Text,
  turn: Int,
  move: Move,
  swap: Swap,
) -> ProofOnly<Bool> fails nothing {
  claim result

  var actual = copy db, swapped = copy db

  // allow(lost-edit): these copies are only for comparing.
  if not swap_secret(edit swapped, user, swap) { return proof_only(true) }

  // allow(lost-edit): these copies are only for comparing.
  before = answer(() => turns.place(user, edit actual, edit tx, code, turn, move))
  after = answer(() => turns.place(user, edit swapped, edit tx, code, turn, move))
  proof_only(identical(before, after))
}
