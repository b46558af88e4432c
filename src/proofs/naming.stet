// Lemmas for the claims in naming.stet.
part of naming

proof fn true_names_differ(names: Names, user: User, game: Game, seats: [Seat]) {
  require are_true_seats(names, user, game, seats)

  claim are_told_apart(seats)

  referee.robots_differ()
  prove every number in 0..seats.size {
    every other in 0..number {
      seats[..number].map(it => it.name)[other] == seats[other].name
    }
  }
}
