// Lemmas for the claims in home.stet.
part of home

proof fn winners_by_seat(
  db: State,
  code: Str,
  game: Game,
  ride: Int,
  seats: [Seat],
  standings: [Standing],
) {
  require seats.size <= standings.size
  require ranking.are_true_standings(db, code, game, ride, standings)
  require every number, seat in seats { seat.number == number }

  claim seats.filter(seat => standings[seat.number].rank == 1).map(seat => seat.name)
    == referee.winners(db, code, game, ride, among: seats.size).map(winner => seats[winner].name)

  if not seats.is_empty() {
    winners_by_seat(db, code, game, ride, seats[..seats.size - 1], standings)
  }
}
