// A finished ride. The car makes its ride, and each office is shown as it's passed.
import icons { Icon }
import router
import ../../share/setup { tower_count }
import ../../src/games { Outcome, ShownGame, ShownRematch }
import ../../src/lobby
import ../../src/naming { Seat }
import ./board { Board, Office }
import ./car { at_station, Car }
import ./game_caption { GameCaption }
import ./profile { Profile }
import ./scoreboard { Scoreboard }
import ./seat_chip { SeatChip, you_or_name }
import ./standings { Standings }
import ./turn_log { TurnLog }
import ./wording { match_winners_text, rider_label, winners_text }

// `is_news` is for someone who has just watched the last piece go in. They get the ride before the
// result, and anyone else can ask for it. `children` goes under the heading.
pub view Results(game: ShownGame, ride: Int, outcome: Outcome, is_news: Bool, children: view()) {
  var is_riding = is_news and not Window.matches_media("(prefers-reduced-motion: reduce)")
  var position = at_station
  live profile = Profile(outcome.track)
  live towers_passed = if @is_riding {
    (@position + 0.5).floor().to_int_clamped(0, tower_count)
  } else {
    tower_count
  }

  live offices = offices_among(game, outcome, @towers_passed)
  live is_last = ride + 1 == game.setup.rides

  task run_car {
    run while @is_riding

    var last_frame = await Window.next_frame()
    while @position < F64(tower_count) {
      frame = await Window.next_frame()

      // Frame times are in milliseconds. A hidden tab gets no frames, so this limits the gap.
      seconds = min(frame - last_frame, 250.0) / 1000.0
      last_frame = frame
      @position += seconds * towers_a_second(@profile.speed_at(@position))
    }

    end_ride()
  }

  fn end_ride() {
    @is_riding = false
    @position = at_station
  }

  <header>
    <hgroup>
      <GameCaption setup={game.setup} ride={ride}/>
      <h1 aria-live="polite">
        if @is_riding { "All aboard!" } else { {verdict(game, outcome, @is_last)} }
      </h1>
    </hgroup>
    if @is_riding {
      <button on.click={end_ride()}><Icon name={icons.skip_forward}/>"Skip to the result"</button>
    } else {
      <button on.click={@is_riding = true}><Icon name={icons.play}/>"Replay the ride"</button>
      if @is_last { <RematchButton code={game.code} rematch={game.rematch}/> }
    }
  </header>
  children()
  <Board towers={game.setup.towers} track={outcome.track} turns={outcome.turns} offices={@offices}>
    <Car profile={@profile} rider_count={game.seats.size} position={@position}/>
  </Board>
  if @is_riding {
    <RunningTotals seats={game.seats} outcome={outcome} offices={@offices}/>
  } else {
    if game.setup.is_match() {
      <Scoreboard game={game} ride={ride}/>
      <section>
        <h2>"Ride {ride + 1}'s result"</h2>
        <Standings game={game} outcome={outcome}/>
      </section>
    } else {
      <Standings game={game} outcome={outcome}/>
    }
    own = game.seats.first_where(seat => seat.is_mine) else panic("only riders are sent a game")
    <TurnLog
      game={game}
      track={outcome.track}
      turns={outcome.turns}
      own_offices={outcome.standings[own.number].offices}
      standings={outcome.standings}
    />
  }
}

// Says who won the ride, or who won the match if this is its last.
fn verdict(game: ShownGame, outcome: Outcome, is_last: Bool) -> Text {
  ends_match = is_last and game.setup.is_match()
  ranks = if ends_match {
    game.scores.map(it => it.rank)
  } else {
    outcome.standings.map(it => it.rank)
  }

  winners = game.seats.filter(seat => ranks[seat.number] == 1)
  others = winners.filter(seat => not seat.is_mine).map(seat => seat.name)
  includes_you = winners.any(seat => seat.is_mine)
  if ends_match {
    match_winners_text(others, includes_you)
  } else {
    winners_text(others, includes_you)
  }
}

view RematchButton(code: Str, rematch: ShownRematch?) {
  if rematch is some(opened) and not opened.has_seat {
    <p class="muted">"There's no seat for you in {rider_label(opened.host_name)}'s rematch."</p>
    return
  }

  <button
    class="primary"
    on.click={
      next = await Server.lobby.rematch(code)
      router.push("/games/{next}")
    }
  >
    if rematch is some(opened) {
      "Go to {rider_label(opened.host_name)}'s rematch"
    } else {
      "Ride again"
    }
  </button>
}

// The car crawls at 1, and is still easy to follow at 10.
fn towers_a_second(speed: Int) -> F64 { 0.25 + 0.3 * F64(speed) }

expect towers_a_second(1) * 2.0 < towers_a_second(4)

// Everyone's offices among this many towers from the station.
fn offices_among(game: ShownGame, outcome: Outcome, count: Int) -> List<Office> {
  var offices = List<Office>()
  for seat, standing in outcome.standings {
    label = you_or_name(game.seats[seat])
    for place in [standing.offices.early, standing.offices.late] {
      if place < count { offices.push(Office { place, seat, label }) }
    }
  }

  offices
}

view RunningTotals(seats: [Seat], outcome: Outcome, offices: [Office]) {
  <ol class="seat-chips running-totals" aria-label="The totals so far">
    for seat in seats {
      passed = offices.filter(office => office.seat == seat.number)
      speeds = passed.map(office => "{outcome.track.speed_at(office.place)}")
      <SeatChip seat={seat}>
        <output>"{speeds.get(0) else "?"} + {speeds.get(1) else "?"}"</output>
      </SeatChip>
    }
  </ol>
}
