import ../../share/setup { tower_label }
import ../../src/games { ShownGame, Turn }
import ./rider_badge { RiderBadge }

pub fn describe(game: ShownGame, turn: Turn) -> Text {
  seat = game.seats[turn.seat]
  name = if seat.is_mine { "you" } else { seat.name }
  who = if turn.was_missed {
    "The autopilot, for {name},"
  } else if seat.is_mine {
    "You"
  } else {
    name
  }

  tower = tower_label(game.setup.towers, turn.move.place)
  "{who} placed a {turn.move.piece.label.lower_ascii()} at {tower}."
}

// Who placed what is the only clue to where the others work.
pub view TurnLog(game: ShownGame, turns: [Turn]) {
  <section>
    <h2>"Pieces placed: {turns.size} of 12"</h2>
    if turns.is_empty() {
      <p class="muted">
        "Watch where the others put their climbs. It may give their offices away."
      </p>
    }
    <ul class="list turn-log">
      for earlier, turn in reverse turns key turn.move.place {
        <li>
          <b class="turn-number">"{earlier + 1}"</b>
          <RiderBadge seat={game.seats[turn.seat]}/>
          <p>{describe(game, turn)}</p>
        </li>
      }
    </ul>
  </section>
}
