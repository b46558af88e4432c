// A game has one address, which is also its invitation. What it shows follows the game. A match's
// earlier rides each have an address below it.
import browser
import router
import tab
import ../../share/direction { isolated }
import ../../src/games { ShownGame }
import ./break_bar { BreakBar }
import ./how_to_play { HowToPlay }
import ./in_play { GameInPlay }
import ./layout { Shell }
import ./lobby_views { InvitationCard, Lobby }
import ./results { Results }
import ./turn_bar { OwnTurnTitle }

view GameScreen(code: Text) at "/games/{code}" in Shell {
  live invitation = await Server.games.invitation(code)
  live own_game = await Server.games.find(code)
  live is_over = @own_game?.stage is some(:on_break(_, _) | :finished(_))

  // This ride was already over when the screen opened, so its result isn't news.
  var over_at_first = if @is_over { @own_game?.ride } else { none }

  <title>{isolated(@invitation.title)}</title>
  <main class="flow">
    if @own_game is some(game) {
      <WatchWhileHidden game={game}/>
      match game.stage {
        :boarding => <Lobby game={game}/>
        :in_play(play) => <GameInPlay key={game.ride} game={game} play={play}/>
        :on_break(outcome, _) | :finished(outcome) => {
          is_news = @over_at_first != game.ride
          <Results key={game.ride} game={game} ride={game.ride} outcome={outcome} is_news={is_news}>
            if game.stage is :on_break(_, pause) { <BreakBar game={game} pause={pause}/> }
          </Results>
        }
      }
    } else {
      <InvitationCard code={code} invitation={@invitation}/>
    }
    if not @is_over { <HowToPlay/> }
  </main>
}

// `number` is counted from 1.
view RideScreen(code: Text, number: Int) at "/games/{code}/rides/{number}" in Shell {
  live own_game = await Server.games.find(code)
  live is_earlier = @own_game is some(game) and 1 <= number <= game.ride

  // The latest ride is at the game's own address, where the screen follows on to the next.
  task go_to_latest {
    run while not @is_earlier

    router.replace("/games/{code}")
  }

  if @is_earlier and @own_game is some(game) {
    <title>{isolated(game.setup.title)}</title>
    <WatchWhileHidden game={game}/>
    <main class="flow">
      <Results game={game} ride={number - 1} outcome={game.earlier[number - 1]} is_news={false}>
        <LatestRide game={game}/>
      </Results>
    </main>
  }
}

// The match goes on while a rider looks back, so this tells them when they're wanted.
view LatestRide(game: ShownGame) {
  live is_own_turn = game.stage is :in_play(play) and play.seat_to_move == play.own_seat
  live is_awaited = game.stage is :on_break(_, pause)
    and game.seats.any(seat => seat.is_mine and pause.awaited.has(seat.rider))

  if @is_own_turn { <OwnTurnTitle game={game}/> }
  <div class="alert row latest-ride" class.warning={@is_own_turn or @is_awaited}>
    <p role="status">
      match game.stage {
        :finished(_) => "The match is over."
        :on_break(_, _) if @is_awaited => "Ready for ride {game.ride + 2}?"
        :on_break(_, _) => "Ride {game.ride + 2} is next."
        _ if @is_own_turn => "It's your turn in ride {game.ride + 1}."
        else => "Ride {game.ride + 1} is under way."
      }
    </p>
    <a class="button end" href="/games/{game.code}">"Go to the latest ride"</a>
  </div>
}

// A hidden tab doesn't follow changes, but its title should still say when it's time to move.
view WatchWhileHidden(game: ShownGame) {
  task watch {
    run while not tab.visible and game.stage is not :finished(_)

    loop {
      await sleep(15s)
      await leave_timer()
      Server.refresh()
    }
  }
}

// In a hidden tab, Chromium runs a chain of timers that each set the next only once a minute.
// Waiting for a message in between breaks the chain.
fn leave_timer() {
  channel = MessageChannel()
  channel.port1.start()
  channel.port2.post_message(none)
  _ = await channel.port1.next_message()
  channel.port1.close()
}
