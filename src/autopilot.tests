import server/private_rows { Private }
import server/saved_state
import server/scenarios { kill, start, wait }
import ../share/setup { LaunchSpeed, Pace, Setup }
import ../share/track { track_of }
import ./account { joined }
import ./dealer { Deal, deals_for }
import ./game { Game }
import ./helpers/tables { shown, start_among, start_game }
import ./main { play }
import ./turns

test "a robot climbs at its own office, and drops just after one" {
  (empty, own) = (track_of(5, []), Offices { early: 4, late: 7 })
  expect choose_for_robot(empty, own, [:climb, :flat]) == Move { place: 4, piece: :climb }
  expect choose_for_robot(empty, own, [:drop, :flat]) == Move { place: 8, piece: :drop }
  expect choose_for_robot(empty, own, [:climb, :steep_drop])
    == Move { place: 8, piece: :steep_drop }
}

test "the autopilot plays the spare flat if nothing else fits" {
  crawling = track_of(3, [(11, :steep_climb)])
  expect choose_for_robot(crawling, Offices { early: 4, late: 7 }, [:climb])?.piece == :flat
  expect choose_for_person(crawling, [:climb], [:climb]) == Move { place: 10, piece: :flat }
}

test "a missed turn puts the next piece that was dealt and fits at the last empty tower" {
  dealt: List<Piece> = [:climb, :steep_drop, :flat, :climb]
  expect choose_for_person(track_of(5, []), dealt, dealt) == Move { place: 11, piece: :climb }
  expect choose_for_person(track_of(5, [(11, :climb)]), dealt, [:climb, :flat, :steep_drop])
    == Move { place: 10, piece: :steep_drop }
  expect choose_for_person(track_of(3, [(4, :steep_climb)]), dealt, dealt)
    == Move { place: 11, piece: :steep_drop }
}

// A ride that has had these moves. Its riders are people, and the first seat went first.
fn ride_after(launch_speed: LaunchSpeed, moves: [Move], rider_count: Int = 2) -> Game {
  var game = Game(Setup { ..Setup.usual("Monday"), launch_speed }, "host", Moment.epoch())
  for seat in 1..rider_count { game = game.with_rider(:person("guest {seat}")) }
  game = game.started(0, Moment.epoch())
  for move in moves { game = game.after(move, Moment.epoch()) }
  game
}

// Whoever is to move has this deal, and their time runs out. Returns what everyone then sees
// placed.
fn missed_move(deal: Deal, game: Game = ride_after(5, [])) -> Move {
  var db = State {}, tx = saved_state.fake_tx("", Moment.epoch() + 10m)
  seat = game.seat_to_move(game.play else panic("it hasn't started"))
  db.games.put("G", game)
  db.deals.put(("G", 0, seat), Private(game.riders[seat].owner(), deal))
  play_due_turn(edit db, edit tx, "G")
  db.games.get("G")?.play?.track.moves.last() else panic("it made no move")
}

test "a missed turn doesn't give away the person's offices" {
  pieces: List<Piece> = [:climb, :drop, :flat, :steep_climb]
  offices = Offices { early: each(0..6), late: each(6..12) }
  expect missed_move(Deal { offices, pieces })
    == missed_move(Deal { offices: Offices { early: 0, late: 6 }, pieces })
}

// The second seat misses its turn after these moves in many games, with the speed at 2. Returns the
// pieces that were placed in those that left it with no steep climb.
fn placed_with_no_steep_climb_left(moves: [Move]) -> List<Piece> {
  var placed = Set<Piece>()
  game = ride_after(3, moves)
  for _ in 0..2000 {
    deal = deals_for(2)[1]
    if moves.size > 1 and not deal.pieces.has(moves[1].piece) { continue }
    move = missed_move(deal, game)
    expect move.place == 11 and deal.pieces.has(move.piece) and move.piece != :steep_climb
    if not deal.pieces.has(:steep_climb) { placed.add(move.piece) }
  }

  Piece.all.filter(piece => placed.has(piece))
}

test "a missed first turn doesn't show that the person holds a steep climb" {
  expect placed_with_no_steep_climb_left([Move { place: 0, piece: :climb }])
    == [:climb, :flat, :drop, :steep_drop]
}

test "a missed second turn doesn't show that the person holds a steep climb" {
  moves = [
    Move { place: 0, piece: :climb },
    Move { place: 1, piece: :drop },
    Move { place: 2, piece: :climb },
  ]
  expect placed_with_no_steep_climb_left(moves) == [:climb, :flat, :drop, :steep_drop]
}

// A move that's put down to the autopilot, and the game as it stood before it.
data MissedTurn { game: Game, move: Move }

// Plays a ride at random, in which one seat has this deal, and returns some of that seat's turns.
// Each has a move that the rider could have made, at the last empty tower.
fn draw_missed_turns(rider_count: Int, deal: Deal) -> List<MissedTurn> {
  var game = ride_after(3 + Random.below(3), [], rider_count), missed = List<MissedTurn>()
  seat = Random.below(rider_count)
  while game.play is some(play) and not play.track.is_complete() {
    is_own = game.seat_to_move(play) == seat
    is_missed = is_own and Random.below(2) == 0
    var moves =
      hand.legal_moves(play.track, if is_own { game.hand_of(play, seat, deal) } else { Piece.all })
    last_empty = moves.map(move => move.place).max()
    if is_missed { moves.retain(move => move.place == last_empty) }
    move = moves[Random.below(moves.size)]
    if is_missed { missed.push(MissedTurn { game, move }) }
    game = game.after(move, Moment.epoch(), was_missed: is_missed)
  }

  missed
}

// If the autopilot never made those moves from that hand, its moves would rule the hand out.
test "whichever turns are missed, the others can rule out no hand that the moves themselves allow" {
  set_time_limit(2m)
  rider_count = each(2..=6)
  var by_hand = Map<List<Piece>, List<Deal>>(), turns_checked = 0
  for _ in 0..60_000 / rider_count {
    for deal in deals_for(rider_count) {
      by_hand.get_or_insert(hand.left_over(deal.pieces, []), []).push(deal)
    }
  }

  for pieces, deals in by_hand {
    for _ in 0..10 {
      var missed = draw_missed_turns(rider_count, deals[0])

      // Chance alone could keep a rare run of moves from turning up among this many deals.
      missed.retain(turn => deals.size >= 25 * ways_to_play(pieces.size, turn.game))
      expect deals.any(deal => missed.all(turn => missed_move(deal, turn.game) == turn.move))
      turns_checked += missed.size
    }
  }

  expect turns_checked >= 100
}

// In how many orders a hand of this size could have been played, up to and including this turn.
fn ways_to_play(hand_size: Int, game: Game) -> Int {
  var ways = 1
  for played in 0..=game.pieces_placed() / game.riders.size { ways *= hand_size - played }
  ways
}

test "the autopilot waits for the whole of a person's time, and then takes one turn"
    with scenarios {
  play(() => {
    (pace, limit) =
      each<(Pace, Duration)>((:rush_hour, 90s), (:coffee_break, 10m), (:nine_to_five, 24h))
    table = start_game(["ann", "bo"], Setup { ..Setup.usual("Monday"), pace })
    wait(30s)
    table.play_turns(1)
    wait(limit - 2s)
    expect table.seen_from(0).turns.size == 1
    wait(4s)
    expect table.seen_from(0).turns.map(turn => turn.was_missed) == [false, true]
  })
}

test "a match that was dealt before hands were shuffled plays on to its end" {
  pieces: List<Piece> = [:steep_climb, :drop, :flat, :climb, :steep_drop, :climb, :climb, :drop]
  moves = List.filled_by(5, place => Move { place, piece: if place < 2 { :drop } else { :climb } })
  var db = State {}, game = ride_after(3, moves)
  game.setup.rides = 2
  db.games.put("G", game)
  for ride in 0..2 {
    for seat, rider in game.riders {
      deal = Deal { offices: Offices { early: seat, late: 6 + seat }, pieces }
      db.deals.put(("G", ride, seat), Private(rider.owner(), deal))
    }
  }

  while game.due() is some(due) {
    var tx = saved_state.fake_tx("", due)
    play_due_turn(edit db, edit tx, "G")
    game = db.games.get("G") else panic("it's never deleted")
  }

  placed = [0, 1].map(ride => game.play_in(ride)?.track.moves.map(move => move.piece.change))
  expect placed[0] == [1, 1, -1, -1, -1, 0, 0, 2, 2, -1, 1, -1]
  expect placed[1] == [-2, 1, 1, -2, 0, 0, 2, -1, -1, 2, -1, -1]
}

test "if the server is down for days, only the turn that was due is lost" with scenarios {
  play(() => {
    table = start_game(["ann", "bo"])
    kill()
    wait(72h)
    start([])
    wait(1m)
    expect table.seen_from(0).turns.size == 1
  })
}

test "a move at the last moment is either the rider's or the autopilot's" with scenarios {
  play(() => {
    table = start_game(["ann", "bo"])
    (mover, move) = (table.people[table.mover()], table.legal_moves()[0])
    wait(table.seen_from(0).due - Clock.now() + Duration.from_ms(each(-20, -5, -1, 0, 1, 20)))
    is_placed = mover.post_call(Server.turns.place(table.code, 0, move)).status() == 200
    wait(5s)
    expect table.seen_from(0).turns.map(turn => turn.was_missed) == [not is_placed]
  })
}

test "robots move at once, and a game that its people abandon still ends" with scenarios {
  play(() => {
    ann = joined("ann")
    code = start_among([ann], robots: 5).code
    wait(12s)
    expect shown(ann, code).stage is :in_play(seen) and seen.seat_to_move == 0
    wait(21m)
    :finished(outcome) = shown(ann, code).stage else panic("it isn't over")
    expect outcome.turns.all(turn => turn.was_missed == (turn.seat == 0))
  })
}
