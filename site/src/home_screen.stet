// The first screen, which lists a person's games.
import ../../src/home
import ./layout { Shell }

view HomeScreen() at "/" in Shell {
  live open_games = await Server.home.open_games()

  <main class="flow">
    <h1>"Your games"</h1>
    <ul class="list">
      for game in @open_games { <li>{game.title}</li> }
    </ul>
  </main>
}
