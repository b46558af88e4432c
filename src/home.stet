// A person's list of games.
import server/backend { User }
import ./access
import ./state { State }

pub data OpenGame { key code: Text, title: Text }

export query open_games(user: User, db: State) -> List<OpenGame> {
  access.own_games(db, user).map(((code, game)) => OpenGame { code, title: game.setup.title })
}
