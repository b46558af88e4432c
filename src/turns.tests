import sim
import server/scenarios { TestClient, kill, start }
import ../share/setup { Setup }
import ./account { joined }
import ./helpers/tables { host_game, shown, start_game }
import ./main { play, race }

test "riders take turns in the order of their seats, and each piece leaves its hand"
    with scenarios {
  play(() => {
    table = start_game(["ann", "bo", "cy"])
    first = table.mover()
    for turn in 0..7 {
      seat = (first + turn) % 3
      (held, move) = (table.seen_from(seat).hand, table.legal_moves()[0])
      table.people[seat].send(Server.turns.place(table.code, turn, move))
      seen = table.seen_from(seat)
      expect seen.track.piece_at(move.place) == move.piece and seen.turns[turn].seat == seat
      expect (seen.hand + [move.piece]).sorted_by(piece => piece.change) == held
    }
  })
}

test "a move is refused out of turn, from a stranger, or before the start" with scenarios {
  play(() => {
    table = start_game(["ann", "bo"])
    move = table.legal_moves()[0]
    (call, stranger) = (Server.turns.place(table.code, 0, move), joined("mal"))
    expect table.people[1 - table.mover()].send(call) fails e and e.message == "It isn't your turn."
    expect stranger.send(call) fails e and e.kind is :not_found
    expect stranger.send(Server.turns.place(host_game(stranger), 0, move)) fails e
      and e.message == "This game hasn't started yet."
    expect table.seen_from(0).turns.is_empty()
  })
}

test "a move is refused for a piece that isn't held, or a tower that's filled" with scenarios {
  play(() => {
    table = start_game(["ann", "bo", "cy", "di", "ed", "flo"])
    table.place(Move { place: 0, piece: table.legal_moves()[0].piece })
    held = table.seen_from(table.mover()).hand
    missing = Piece.all.first_where(piece => not held.has(piece)) else panic("a hand has four")
    expect table.place(Move { place: 5, piece: missing }) fails e
      and e.message == "That piece isn't in your hand."
    expect table.place(Move { place: 0, piece: held[0] }) fails e
      and e.message == "Overtime Clock (1) already has a piece."
  })
}

test "a climb that would stall the car further on is refused, and says where" with scenarios {
  play(() => {
    table = start_game(["ann", "bo", "cy"], Setup { ..Setup.usual("Slow"), launch_speed: 3 })

    // Every hand here begins with two climbs, so the car would stall by the third turn.
    for place in [11, 10, 9] {
      seen = table.seen_from(table.mover())
      climb = Move { place, piece: seen.hand[0] }
      if seen.track.speeds()[11] + climb.piece.change < 1 {
        expect table.place(climb) fails e
          and e.message == "The car would stall at Corner Office (12). Its speed can't go below 1."
        expect table.seen_from(table.mover()) == seen
        return
      }

      table.place(climb)
    }

    expect false
  })
}

test "of two moves that a rider sends at once, one is placed" (seed: sim.Seed) with scenarios {
  play(() => {
    table = start_game(["ann", "bo"])
    (mover, moves) = (table.people[table.mover()], table.legal_moves())
    choices = [moves[0], moves[moves.size - 1]]
    replies = race(seed, 2, i => mover.post_call(Server.turns.place(table.code, 0, choices[i])))
    winner = replies.find_where(reply => reply.status() == 200) else panic("neither was placed")
    expect replies[1 - winner].contains("Another piece has been placed")
    expect table.seen_from(0).track.moves == [choices[winner]]
  })
}

test "a move from an old screen isn't made on the rider's next turn" with scenarios {
  play(() => {
    table = start_game(["ann", "bo"])
    table.play_turns(2)
    stale = Server.turns.place(table.code, 0, table.legal_moves()[0])
    expect table.people[table.mover()].send(stale) fails e
      and e.message.contains("Another piece has been placed")
  })
}

test "a move is saved once, even if the server crashes or its disk fails" with scenarios {
  play(() => {
    table = start_game(["ann", "bo"])
    call = Server.turns.place(table.code, 0, table.legal_moves()[0])
    same_call = table.people[table.mover()].with_header("idempotency-key", "first-move")
    _ = simulate(() => same_call.post_call(call))
    same_call.send(call)
    expect table.seen_from(0).turns.size == 1
  })
}

test "a game goes on after a restart, with the same offices and hands" with scenarios {
  play(() => {
    table = start_game(["ann", "bo"])
    table.play_turns(5)
    before = [table.seen_from(0), table.seen_from(1)]
    kill()
    start([])
    expect [table.seen_from(0), table.seen_from(1)] == before
    table.play_turns(1)
  })
}

test "the twelfth piece shows every rider's offices, and ranks them" with scenarios {
  play(() => {
    names: List<Str> = ["ann", "bo", "cy", "di", "ed", "flo"]
    table = start_game(names[..each(2..=6)])
    offices = List.filled_by(table.people.size, seat => table.seen_from(seat).offices)
    table.play_turns(12)
    :finished(outcome) = shown(table.people[1], table.code).stage else panic("it isn't over")
    speeds = outcome.track.speeds()
    totals = offices.map(pair => speeds[pair.early] + speeds[pair.late])
    expect outcome.standings.map(it => (it.offices, it.total))
      == List.filled_by(offices.size, seat => (offices[seat], totals[seat]))
    expect outcome.standings.map(it => it.rank == 1) == totals.map(total => total == totals.min())

    extra = Server.turns.place(table.code, 12, Move { place: 0, piece: :flat })
    expect table.people[0].send(extra) fails e and e.message == "The track is already complete."
  })
}
