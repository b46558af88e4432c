// What happens before a game starts.
import calls
import server/backend { After, Tx, User }
import ../share/game_code
import ../share/setup { Setup }
import ./access
import ./game { Game }
import ./state { State }

const max_hosted = 10

// Returns the new game's code. A transaction can't draw a random number, so this does that first,
// and NewGame's `save` is the transaction.
export mutation create(_user: User, setup: Setup) -> After<NewGame, Text> {
  After(NewGame { code: game_code.random(), setup })
}

data NewGame { code: Text, setup: Setup }

NewGame is backend.Change {
  fn save(self, user: User, edit db: State, edit tx: Tx) -> Text {
    if access.own_games(db, user).size >= max_hosted {
      fail calls.invalid("You have {max_hosted} games waiting. Start one or call one off first.")
    }

    if db.games.has(@code) {
      fail calls.invalid("We couldn't find a free code. Try again.")
    }

    db.games.insert(@code, Game { setup: @setup, host_id: user.id, changed_at: tx.now })
    @code
  }
}
