// Whose turn it is, and how long they have.
import ../../share/direction { isolated }
import ../../src/games { InPlay, ShownGame }
import ./game_caption { GameCaption }
import ./seat_chip { SeatChip }
import ./server_clock { ServerClock }
import ./wording { rider_label }

pub view TurnBar(game: ShownGame, play: InPlay) {
  live mover = game.seats[play.seat_to_move]

  if @mover.is_mine { <OwnTurnTitle game={game}/> }
  <div class="turn-bar">
    <hgroup>
      <GameCaption setup={game.setup} ride={game.ride}/>
      <div class="row">
        <h1 aria-live="polite">
          if @mover.is_mine { "Your turn" } else { "{rider_label(@mover.name)}'s turn" }
        </h1>
        if @mover.rider is :person(_) { <Countdown due={play.due}/> }
      </div>
    </hgroup>
    <ol class="seat-chips" aria-label="The riders, in the order of their turns">
      for seat in game.seats {
        <SeatChip seat={seat} is_current={seat.number == play.seat_to_move}></SeatChip>
      }
    </ol>
  </div>
}

// This takes the place of the screen's own title, so that a hidden tab shows it.
pub view OwnTurnTitle(game: ShownGame) {
  <title>"Your turn · {isolated(game.setup.title)}"</title>
}

pub view Countdown(due: Moment) {
  var now: Moment? = none

  <ServerClock now={edit @now}/>
  if @now is some(time) {
    <span class="badge" class.danger={due - time < 20s} role="timer">{time_left(due - time)}</span>
  }
}

fn time_left(left: Duration) -> Text {
  seconds = max(0, left.ms().ceil_div(1000))
  if seconds >= 3600 { return "{seconds / 3600} h {seconds % 3600 / 60} min left" }
  "{seconds / 60}:{(seconds % 60).zero_pad(2)} left"
}

test time_left {
  -3s     => "0:00 left"
  200ms   => "0:01 left"
  65s     => "1:05 left"
  3599s   => "59:59 left"
  86_399s => "23 h 59 min left"
}
