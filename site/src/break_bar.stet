// Who is awaited before a match's next ride, and how long they have.
import icons { Icon }
import ../../src/breaks
import ../../src/games { Break, ShownGame }
import ./turn_bar { Countdown }
import ./wording { rider_list }

pub view BreakBar(game: ShownGame, pause: Break) {
  live awaited = game.seats.filter(seat => pause.awaited.has(seat.rider))
  live is_awaited = @awaited.any(seat => seat.is_mine)
  live names = @awaited.map(seat => if seat.is_mine { Text("you") } else { seat.name })

  <div class="card break-bar" class.awaited={@is_awaited}>
    <div>
      <div class="row">
        <h2>"Ride {game.ride + 2} is next"</h2>
        <Countdown due={pause.due}/>
      </div>
      <p role="status">"Waiting for {rider_list(@names)}."</p>
    </div>
    if @is_awaited {
      <button class="primary" on.click={await Server.breaks.ready(game.code, game.ride)}>
        "Ready"
      </button>
    } else {
      <span class="badge success"><Icon name={icons.check}/>"You're ready"</span>
    }
  </div>
}
