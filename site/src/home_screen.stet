// The first screen, which lists a person's games.
import ../../src/home
import ./layout { Shell }

view HomeScreen() at "/" in Shell {
  live open_games = await Server.home.open_games()

  <main class="flow">
    <header>
      <h1>"Your games"</h1>
      <a class="button primary" href="/new">"New game"</a>
    </header>
    <ul class="list">
      for game in @open_games { <li>{game.title}</li> }
    </ul>
  </main>
}
