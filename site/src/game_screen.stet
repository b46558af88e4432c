// A game has one address, which is also its invitation. What it shows follows the game.
import tab
import ../../src/games
import ./how_to_play { HowToPlay }
import ./in_play { GameInPlay }
import ./layout { Shell }
import ./lobby_views { InvitationCard, Lobby }
import ./results { Results }

view GameScreen(code: Text) at "/games/{code}" in Shell {
  live invitation = await Server.games.invitation(code)
  live own_game = await Server.games.find(code)
  var was_unfinished = @own_game?.stage is not some(:finished(_))

  // A hidden tab doesn't follow changes, but its title should still say when it's time to move.
  task watch_while_hidden {
    run while not tab.visible and @own_game?.stage is some(:boarding | :in_play(_))

    loop {
      await sleep(15s)
      Server.refresh()
    }
  }

  <title>{@invitation.title}</title>
  <main class="flow">
    if @own_game is some(game) {
      match game.stage {
        :boarding => <Lobby game={game}/>
        :in_play(play) => <GameInPlay game={game} play={play}/>
        :on_break(outcome, _) | :finished(outcome) => <Results game={game} outcome={outcome} is_news={@was_unfinished}/>
      }
    } else {
      <InvitationCard code={code} invitation={@invitation}/>
    }
    if @own_game?.stage is not some(:finished(_)) { <HowToPlay/> }
  </main>
}
