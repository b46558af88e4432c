// How a game may change. `State.rules` holds every mutation and job to these. Each is given a game
// as it was and as it's about to be saved, and none stands for one that doesn't exist.
import ../share/offices { Offices }
import ../share/rider { Rider }
import ./game { Game }

pub fn is_hosted_by_its_maker(was: Game?, now: Game?, user_id: Str) -> Bool {
  game = now else return true
  game.host_id == (was?.host_id else user_id)
}

pub fn is_run_by_host(was: Game?, now: Game?, user_id: Str) -> Bool {
  previous = was else return true
  if previous.host_id == user_id { return true }
  game = now else return false
  game.setup == previous.setup and game.barred_ids == previous.barred_ids and not is_start(was, now)
}

pub fn seats_only_the_willing(was: Game?, now: Game?, user_id: Str) -> Bool {
  game = now else return true
  game.riders.all(rider => is_seated(was, rider) or may_seat(game, rider, user_id))
}

fn is_seated(game: Game?, rider: Rider) -> Bool { game is some(found) and found.riders.has(rider) }

fn may_seat(game: Game, rider: Rider, user_id: Str) -> Bool {
  match rider {
    :person(id) => id == user_id and not game.barred_ids.has(id)
    :robot(_) => game.host_id == user_id
  }
}

pub fn unseats_only_by_right(was: Game?, now: Game?, user_id: Str) -> Bool {
  previous = was else return true
  previous.host_id == user_id
    or previous.riders.all(rider => is_seated(now, rider) or rider == :person(user_id))
}

pub fn is_start(was: Game?, now: Game?) -> Bool { was?.play is none and now?.play is not none }

pub fn keeps_its_line_up(was: Game?, now: Game?) -> Bool {
  previous = was else return true
  earlier = previous.play else return true
  game = now else return false
  game.setup == previous.setup
    and game.riders == previous.riders
    and game.play?.first_seat == earlier.first_seat
}

pub fn are_apart(offices: [Offices]) -> Bool {
  places = offices.flat_map(pair => [pair.early, pair.late])
  Set.of(places).size == places.size
}
