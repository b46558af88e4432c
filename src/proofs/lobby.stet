// Lemmas for the claims in lobby.stet.
part of lobby

proof fn offices_are_separate(db: State, code: Str, lots: [Lots]) {
  require db.games.row(code) is some(game) and every ride in 0..game.setup.rides {
    every seat in 0..game.riders.size {
      ride < lots.size and is_dealt(db.deals, code, ride, seat, game.riders, lots[ride])
    }
  }

  claim rules.has_separate_offices(db, code)
}
