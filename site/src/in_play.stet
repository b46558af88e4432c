// A game whose track is being built.
import icons { Icon }
import ../../share/direction { isolated }
import ../../share/hand
import ../../share/setup { Row, tower_label }
import ../../share/track { Move, Piece, Place, Track }
import ../../src/games { InPlay, ShownGame }
import ../../src/turns
import ./board { Board, Office }
import ./car { Car }
import ./pieces { PieceShape, signed, tone }
import ./plan { Plan }
import ./profile { Profile }
import ./scoreboard { Scoreboard }
import ./turn_bar { TurnBar }
import ./turn_log { TurnLog }

// A rider can try moves at any time, and place one on their turn.
pub view GameInPlay(game: ShownGame, play: InPlay) {
  var picked = Plan {}
  var hovered: Place? = none
  live plan = @picked.within(play)

  // Until a tower is picked, the board shows the piece wherever the pointer is.
  live tried = Plan { ..@plan, place: @plan.place else @hovered }
  live trial = if @tried.move() is some(move) and not play.track.is_filled(move.place) {
    some(move)
  } else {
    none
  }

  live advice = @tried.advice(play, game.setup.towers)

  live is_own_turn = play.seat_to_move == play.own_seat
  live is_ready = @is_own_turn and @plan.move() is some(move) and play.track.fits(move)
  live offices = [play.offices.early, play.offices.late].map(place => {
    Office { place, seat: play.own_seat, label: "You" }
  })

  fn place_piece() {
    move = @plan.move() else return
    await Server.turns.place(game.code, play.pieces_placed, move)
    @picked = Plan {}
  }

  <div class="game-table">
    <TurnBar game={game} play={play}/>
    <Board
      towers={game.setup.towers}
      track={play.track}
      turns={play.turns}
      offices={@offices}
      trial={@trial}
    >
      <Car profile={Profile(play.track)} rider_count={game.seats.size}/>
      <TowerButtons
        towers={game.setup.towers}
        track={play.track}
        plan={@plan}
        on.pick={@picked.place = if @picked.place == value { none } else { value }}
        on.hover={@hovered = value}
      />
    </Board>
    <div class="controls" class.own-turn={@is_own_turn}>
      <OwnOffices towers={game.setup.towers} play={play} trial={@trial}/>
      <Hand play={play} chosen={@plan.piece} on.pick={@picked.piece = value}/>
      <div class="decision">
        <p class="advice" class.danger={@advice.is_refusal} role="status">{@advice.text}</p>
        <button class="primary" disabled={not @is_ready} on.click={await place_piece()}>
          if @is_own_turn { "Place it" } else { "Wait for your turn" }
        </button>
      </div>
    </div>
  </div>
  <Scoreboard game={game} ride={game.ride}/>
  <TurnLog game={game} track={play.track} turns={play.turns} own_offices={play.offices}/>
}

// A tower that would stall the car can still be picked, so that the rider can find out why.
view TowerButtons(towers: Row, track: Track, plan: Plan, on.pick: Place, on.hover: Place?) {
  <div
    class="by-tower tower-buttons"
    role="group"
    aria-label="Towers"
    on.pointerleave={on.hover(none)}
  >
    <div></div>
    for place, tower in towers {
      <button
        class="plain"
        class.refused={plan.is_refused_at(track, place)}
        aria-label="Tower {place + 1}, {isolated(tower.name)}"
        aria-pressed={plan.place == place}
        disabled={track.is_filled(place)}
        on.click={on.pick(place)}
        on.pointerenter={on.hover(if track.is_filled(place) { none } else { place })}
      ></button>
    }
  </div>
}

view OwnOffices(towers: Row, play: InPlay, trial: Move?) {
  live tried = trial.map(move => Profile(play.track, move).speeds)

  <dl class="own-offices seat-{play.own_seat}" aria-label="Your secret offices">
    for place in [play.offices.early, play.offices.late] key place {
      <div>
        <dt><Icon name={icons.briefcase_business}/>{tower_label(towers, place)}</dt>
        <dd>{change_text(play.track.speed_at(place), @tried.map(speeds => speeds[place]))}</dd>
      </div>
    }
    <div class="total">
      tried_total = @tried.map(speeds => speeds[play.offices.early] + speeds[play.offices.late])
      <dt>"Your total speed"</dt>
      <dd>{change_text(play.offices.total_speed(play.track), tried_total)}</dd>
    </div>
  </dl>
}

fn change_text(now: Int, tried: Int?) -> Text {
  if tried is some(then) { "{now} → {then}" } else { "{now}" }
}

view Hand(play: InPlay, chosen: Piece?, on.pick: Piece) {
  <div class="hand-area">
    <div class="hand" role="group" aria-label="Your hand">
      for piece in Piece.all if hand.may_play(play.track, play.hand, piece) {
        copies = hand.copies(play.hand, piece)
        <button
          class="plain piece-card {tone(piece.change)}"
          aria-label={piece.label}
          aria-pressed={chosen == piece}
          on.click={on.pick(piece)}
        >
          <b>{signed(piece.change)}</b>
          <PieceShape piece={piece}/>
          <span>{piece.label}</span>
          if copies != 1 {
            <small>
              if copies == 0 { "Spare" } else { "×{copies}" }
            </small>
          }
        </button>
      }
    </div>
    if hand.gets_spare_flat(play.track, play.hand) {
      <small class="muted">"Nothing that you hold fits, so you get a spare flat."</small>
    }
  </div>
}
