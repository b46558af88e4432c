// A game's seats as they're shown, in which each rider has a name of their own.
part proofs/naming

import unicode
import server/backend { User }
import ../share/rider { Rider, Robot }
import ./account
import ./game { Game }
import ./referee
import ./state { Names }

pub data Seat { key rider: Rider, number: Int, name: Text, is_host: Bool, is_mine: Bool }

// The page matches a standing or a turn to a name by the seat's number.
pub spec fn are_true_seats(names: Names, user: User, game: Game, seats: [Seat]) -> Bool {
  opaque

  seats.size == game.riders.size and every number, seat in seats {
    seat.number == number
      and seat.rider == game.riders[number]
      and referee.is_name_for(names, seat.rider, seats[..number].map(it => it.name), seat.name)
      and seat.is_mine == (seat.rider == :person(user.id))
  }
}

// Nobody can be taken for another rider, or for whoever is looking.
spec fn are_told_apart(seats: [Seat]) -> Bool {
  opaque

  every number, seat in seats {
    not referee.are_alike(seat.name, "You")
      and every other in 0..number { not referee.are_alike(seat.name, seats[other].name) }
  }
}

pub fn seats(names: Names, user: User, game: Game) -> List<Seat> {
  claim are_true_seats(names, user, game, result)
  claim are_told_apart(result)

  var filled = List<Seat>()
  for number, rider in game.riders {
    invariant filled.size == number and every done, seat in filled {
      seat.number == done
        and seat.rider == game.riders[done]
        and referee.is_name_for(names, seat.rider, filled[..done].map(it => it.name), seat.name)
        and seat.is_mine == (seat.rider == :person(user.id))
    }

    name: Text = match rider {
      :person(id) => first_free(account.name_of(names, id), filled.map(seat => seat.name))
      :robot(robot) => robot.label
    }

    filled.push(Seat {
      rider,
      number,
      name,
      is_host: rider == :person(game.host_id),
      is_mine: rider == :person(user.id),
    })
  }

  proof true_names_differ(names, user, game, filled)
  filled
}

// `names_before` are those that are shown for the seats before this person's.
fn first_free(own: Str, names_before: [Text]) -> Text {
  claim referee.is_own_or_numbered(own, names_before, result)

  if not is_taken(own, names_before) { return own }
  var number = 2
  loop {
    // A page shows two spaces as one, so "Sam  (2)" would pass for another's "Sam (2)".
    name: Text = "{unicode.trim(own)} ({number})"
    if not is_taken(name, names_before) { return name }
    number += 1
  }
}

// A robot's name is taken even if it isn't riding, so adding one never renames a person.
fn is_taken(name: Str, names_before: [Text]) -> Bool {
  claim result == referee.is_taken(name, names_before)

  key = folded(name)
  key == folded("You")
    or Robot.all.any(robot => key == folded(robot.label))
    or names_before.any(other => key == folded(other))
}

// This isn't `unicode.name_key`, which also ignores how an accent was typed.
fn folded(name: Str) -> Text { unicode.fold_full(unicode.trim(name)) }
