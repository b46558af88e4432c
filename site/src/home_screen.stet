// The first screen, which lists a person's games.
import calls
import icons { Icon }
import locale
import router
import ../../share/direction { isolated }
import ../../share/game_code
import ../../share/setup { Setup, tower_count }
import ../../src/games
import ../../src/home { OpenGame }
import ./board { Thumbnail }
import ./how_to_play { HowToPlay }
import ./layout { Shell }
import ./past_games { PastGames }
import ./rider_badge { RiderBadge }
import ./server_clock { ServerClock }
import ./skyline { Skyline }
import ./wording { ride_of, rider_label, rider_list }

view HomeScreen() at "/" in Shell {
  live open_games = await Server.home.open_games()
  live past_games = await Server.home.past_games()
  live tally = await Server.home.tally()
  var now: Moment? = none

  if @open_games.any(wants_user) { <ServerClock now={edit @now}/> }
  <main class="flow">
    <header>
      <h1>"Your games"</h1>
      <JoinForm/>
      <a class="button primary" href="/new"><Icon name={icons.plus}/>"New game"</a>
    </header>
    if @open_games.is_empty() {
      <div class="no-games">
        <Skyline towers={Setup.usual("Sample").towers}/>
        <p class="empty">
          "You have no game under way. Host one for your friends, or ride with the robots."
        </p>
      </div>
    } else {
      <ul class="game-cards">
        for game in @open_games { <GameCard game={game} now={@now}/> }
      </ul>
    }
    if not @past_games.is_empty() { <PastGames games={@past_games} tally={@tally}/> }
    <HowToPlay/>
  </main>
}

fn wants_user(game: OpenGame) -> Bool { game.status is :own_turn | :awaited }

view JoinForm() {
  fn find_game(typed: Text) {
    code = game_code.read(typed)
      else fail calls.invalid("A code has 8 letters and digits.", field: "typed")
    _ = await Server.games.invitation(code)
    router.push("/games/{code}")
  }

  <form class="row join-form" on.submit={await find_game(form)}>
    <div>
      <input
        name="typed"
        aria-label="A friend's code"
        placeholder="A friend's code"
        autocomplete="off"
        required
      />
    </div>
    <button>"Find game"</button>
  </form>
}

view GameCard(game: OpenGame, now: Moment?) {
  <li>
    <a class="card" class.own-turn={wants_user(game)} href="/games/{game.code}">
      <Thumbnail towers={game.setup.towers} track={game.track}/>
      <h2>{isolated(game.setup.title)}</h2>
      <p class="game-status">
        match game.status {
          :own_turn => <span class="badge primary">"Your turn"</span>
          :turn_of(name) => <span class="badge">"{rider_label(name)}'s turn"</span>
          :awaited => <span class="badge primary">"Ready?"</span>
          :waiting_for(names) => <span class="badge">"Waiting for {rider_list(names)}"</span>
          :boarding => <span class="badge">"Boarding"</span>
        }
        if wants_user(game) and game.due is some(due) and now is some(time) {
          <small class="muted">
            "Ends " <time title={locale.date_time(due)}>{locale.relative_time(due, time)}</time>
          </small>
        }
      </p>
      <div class="faces" role="img" aria-label={rider_list(game.seats.map(seat => seat.name))}>
        for seat in game.seats { <RiderBadge seat={seat}/> }
      </div>
      <small class="muted pieces-placed">
        if game.setup.is_match() { <b>"Ride {ride_of(game.ride, game.setup.rides)}"</b>" · " }
        "{game.track.moves.size} of {tower_count} pieces placed"
      </small>
    </a>
  </li>
}
