// A game whose track is being built.
import ../../src/games { InPlay, ShownGame }
import ./board { Board, Office }
import ./car { Car }
import ./profile { Profile }
import ./turn_log { TurnLog }

pub view GameInPlay(game: ShownGame, play: InPlay) {
  live offices = [play.offices.early, play.offices.late].map(place => {
    Office { place, seat: play.own_seat, label: "You" }
  })

  <h1>{game.setup.title}</h1>
  <Board towers={game.setup.towers} track={play.track} turns={play.turns} offices={@offices}>
    <Car profile={Profile(play.track)} rider_count={game.seats.size}/>
  </Board>
  <TurnLog game={game} turns={play.turns}/>
}
