import ../../share/offices { Effect, Offices }
import ../../share/setup { tower_label }
import ../../share/track { Track }
import ../../src/games { ShownGame, Turn }
import ../../src/ranking { Standing }
import ./rider_badge { RiderBadge }
import ./wording { rider_label }

pub fn describe(game: ShownGame, turn: Turn) -> Text {
  seat = game.seats[turn.seat]
  name = if seat.is_mine { "you" } else { rider_label(seat.name) }
  who = if turn.was_missed {
    "The autopilot, for {name},"
  } else if seat.is_mine {
    "You"
  } else {
    name
  }

  tower = tower_label(game.setup.towers, turn.move.place)
  "{who} placed a {turn.move.piece.label.lower_ascii()} at {tower}."
}

fn effect_text(whose: Str, effect: Effect) -> Text {
  if effect.before == effect.after { return "{whose} total stays {effect.before}." }
  "{whose} total {effect.before} → {effect.after}."
}

// Who placed what is the only clue to where the others work. Their totals would give that away, so
// those come from `standings`, which is empty until the ride is over.
pub view TurnLog(
  game: ShownGame,
  track: Track,
  turns: [Turn],
  own_offices: Offices,
  standings: [Standing] = [],
) {
  <section>
    <h2>"Pieces placed: {turns.size} of 12"</h2>
    if turns.is_empty() {
      <p class="muted">
        "Watch where the others put their climbs. It may give their offices away."
      </p>
    }
    <ul class="list turn-log">
      for number, turn in reverse turns key turn.move.place {
        placer = game.seats[turn.seat]
        <li>
          <b class="turn-number">"{number + 1}"</b>
          <RiderBadge seat={placer}/>
          <div>
            <p>{describe(game, turn)}</p>
            <small class="muted effect">
              {effect_text("Your", own_offices.effect(track, number))}
              if not placer.is_mine and standings.get(turn.seat) is some(standing) {
                " {effect_text("{rider_label(placer.name)}'s", standing.offices.effect(track, number))}"
              }
            </small>
          </div>
        </li>
      }
    </ul>
  </section>
}
