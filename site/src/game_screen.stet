// A game has one address, which is also its invitation. What it shows follows the game.
import tab
import ../../src/games
import ./how_to_play { HowToPlay }
import ./in_play { GameInPlay }
import ./layout { Shell }
import ./lobby_views { InvitationCard, Lobby }
import ./results { Results }

view GameScreen(code: Text) at "/games/{code}" in Shell {
  live invitation = await Server.games.invitation(code)
  live own_game = await Server.games.find(code)
  live is_over = @own_game?.stage is some(:on_break(_, _) | :finished(_))

  // This ride was already over when the screen opened, so its result isn't news.
  var over_at_first = if @is_over { @own_game?.ride } else { none }

  // A hidden tab doesn't follow changes, but its title should still say when it's time to move.
  task watch_while_hidden {
    run while not tab.visible and @own_game?.stage is some(:boarding | :in_play(_) | :on_break(_, _))

    loop {
      await sleep(15s)
      Server.refresh()
    }
  }

  <title>{@invitation.title}</title>
  <main class="flow">
    if @own_game is some(game) {
      match game.stage {
        :boarding => <Lobby game={game}/>
        :in_play(play) => <GameInPlay key={game.ride} game={game} play={play}/>
        :on_break(outcome, _) | :finished(outcome) => {
          <Results key={game.ride} game={game} outcome={outcome} is_news={@over_at_first != game.ride}/>
        }
      }
    } else {
      <InvitationCard code={code} invitation={@invitation}/>
    }
    if not @is_over { <HowToPlay/> }
  </main>
}
