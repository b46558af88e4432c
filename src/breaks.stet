// The break between two rides of a match. If it runs out, the autopilot ends it.
import server/backend { Tx, User }
import ./access
import ./game { Game }
import ./referee
import ./state { State }

// `ride` is the one that the break follows. A press that's repeated, or that arrives outside that
// break, does nothing. It isn't refused, since the person has nothing to put right.
export mutation ready(user: User, edit db: State, edit tx: Tx, code: Text, ride: Int) {
  claim succeeds == referee.is_rider(old db, user.id, code)
  claim if (old db).games.row(code) is some(was)
      and was.earlier.size == ride
      and referee.is_awaited(was, :person(user.id)) {
    db.games.differs_only_at((old db).games, code)
      and db.games.row(code) is some(next)
      and referee.is_after_ready(was, next, user.id, tx.now)
  } else {
    identical(db, old db)
  }

  game = access.game_to_act_in(db, user, code)
  if ride != game.ride() or not game.awaits(:person(user.id)) { return }
  pressed = Game { ..game, ready_ids: game.ready_ids + [user.id] }
  is_last = not game.riders.any(rider => pressed.awaits(rider))
  db.games.put(code, if is_last { game.next_ride(tx.now) } else { pressed })
}
