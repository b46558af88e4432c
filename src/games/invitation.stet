// A game, as someone who has its code but no seat is shown it.
part of games

pub type Offer = open(setup: Setup, seats: List<Seat>) | closed(reason: Text)
pub data Invitation { title: Text, host_name: Text, offer: Offer }

export query invitation(user: User, db: State, code: Text) -> Invitation {
  claim succeeds == (db.games.row(code) is not none)

  // Only someone who could take a seat sees more than the game's name and its host's.
  claim if succeeds {
    db.games.row(code) is some(saved)
      and (result.offer is :open(_, _)) == referee.has_seat_for(saved, user.id)
  }

  game = access.game_by_code(db, code)
  riders = naming.seats(db.names, user, game)
  Invitation {
    title: game.setup.title,
    host_name: riders[game.seat_of(game.host_id)].name,
    offer: match access.join_refusal(user, game) {
      some(reason) => :closed(reason)
      none => :open(game.setup, riders)
    },
  }
}
