import calls { Seen }
import sim
import server/scenarios { TestClient, kill, start, wait }
import ../share/rider { Rider }
import ../share/track { Move }
import ./account { joined }
import ./dealer { play_with_offices }
import ./games
import ./helpers/tables { match_of, shown, start_game }
import ./lobby
import ./main { play, race }
import ./turns

with scenarios

test "each ride's first turn goes one seat further round, and the last has no break" {
  (count, lot, expected) = each<(Int, Int, List<Int>)>((3, 2, [2, 0, 1]), (2, 0, [0, 1, 0, 1, 0]))
  play_with_offices(lot, [], () => {
    names: List<Str> = ["ann", "bo", "cy"]
    table = start_game(names[..count], match_of(expected.size))
    seats = shown(table.people[0], table.code).seats
    for ride, first_seat in expected {
      if ride > 0 { table.end_break() }
      (game, seen) = (shown(table.people[0], table.code), table.seen_from(0))
      expect (game.ride, seen.seat_to_move) == (ride, first_seat) and seen.turns.is_empty()
      expect game.seats == seats and game.setup == match_of(expected.size)
      table.play_turns(12)
    }

    over = shown(table.people[0], table.code)
    table.end_break()
    wait(11m)
    expect over.stage is :finished(_) and shown(table.people[0], table.code) == over
  })
}

test "each ride has a fresh deal, which is the one that its result shows" {
  play(() => {
    table = start_game(["ann", "bo"], match_of(4))
    var deals = List<Text>()
    for _ in 0..3 {
      seen = [table.seen_from(0), table.seen_from(1)]
      expect seen.all(own => own.hand.size == 8)
      deals.push("{seen.map(own => "{own.offices.early} {own.offices.late}").join(" ")}")
      table.play_turns(12)
      :on_break(outcome, _) = shown(table.people[0], table.code).stage else panic("it's a break")
      expect outcome.standings.map(it => it.offices) == seen.map(own => own.offices)[..]
      table.end_break()
    }

    expect deals.any(deal => deal != deals[0])
  })
}

test "a press counts only for the break that it was made in" {
  play(() => {
    table = start_game(["ann", "bo"], match_of(3))
    bo = table.people[1]
    for (ride, is_break) in [(0, false), (0, true), (1, false), (1, true)] {
      if is_break { table.play_turns(12) } else if ride > 0 { wait(10m + 1s) }
      before = shown(bo, table.code)
      expect before.ride == ride and (before.stage is :on_break(_, _)) == is_break
      for named in -1..=3 {
        if not (is_break and named == ride) { bo.send(Server.breaks.ready(table.code, named)) }
      }

      expect shown(bo, table.code) == before
    }

    expect table.seen_break().awaited.size == 2
  })
}

test "a move from an earlier ride's screen isn't made in a break, or in the next ride" {
  play(() => {
    table = start_game(["ann", "bo"], match_of(2))
    table.play_turns(12)
    late = Server.turns.place(table.code, 12, Move { place: 0, piece: :flat })
    for person in table.people {
      expect person.send(late) fails e and e.message == "The track is already complete."
    }

    table.end_break()
    stale = Server.turns.place(table.code, 0, table.legal_moves()[0])
    expect table.people[table.mover()].send(stale) fails e
      and e.message.contains("Another piece has been placed")
  })
}

test "everyone presses at once, and one of them twice, and one ride begins" (seed: sim.Seed) {
  play(() => {
    table = start_game(["ann", "bo", "cy"], match_of(3))
    table.play_turns(12)
    press = Server.breaks.ready(table.code, 0)
    expect race(seed, 4, i => table.people[i % 3].post_call(press).status()) == [200, 200, 200, 200]
    expect shown(table.people[0], table.code).ride == 1
    table.play_turns(12)
    expect table.seen_break().awaited.size == 3
  })
}

test "a press at the last moment and the break's end begin one ride between them" {
  play(() => {
    table = start_game(["ann", "bo"], match_of(3, pace: :rush_hour))
    table.play_turns(12)
    table.ready(0)
    wait(table.seen_break().due - Clock.now() + Duration.from_ms(each(-20, -5, -1, 0, 1, 20)))
    table.people[1].send(Server.breaks.ready(table.code, 0))
    wait(5s)
    expect shown(table.people[0], table.code).ride == 1 and table.seen_from(0).turns.is_empty()
  })
}

test "if the server is down for days in a break, the next ride still gets its full time" {
  play(() => {
    table = start_game(["ann", "bo"], match_of(3))
    table.play_turns(12)
    kill()
    wait(72h)
    start([])
    wait(1m)
    expect table.seen_from(0).turns.is_empty() and table.seen_from(0).due - Clock.now() > 8m + 55s
  })
}

test "someone with the link but no seat gets the same answers all through a match" {
  play(() => {
    (table, di) = (start_game(["ann", "bo"], match_of(3)), joined("di"))
    first = answers_to(di, table.code)
    expect first[0] == "200 null" and first[2..].all(answer => answer.starts_with("40"))
    for ride in 0..3 {
      if ride > 0 { table.end_break() }
      expect answers_to(di, table.code) == first
      table.play_turns(12)
      expect answers_to(di, table.code) == first
    }
  })
}

fn answers_to(stranger: TestClient, code: Str) -> List<Text> {
  replies = [
    stranger.post_call(Server.games.find(code)),
    stranger.post_call(Server.games.invitation(code)),
    stranger.post_call(Server.lobby.join(code)),
    stranger.post_call(Server.lobby.rematch(code)),
    stranger.post_call(Server.lobby.start(code, Seen.of(List<Rider>()))),
    stranger.post_call(Server.turns.place(code, 12, Move { place: 0, piece: :flat })),
  ] + List.filled_by(3, ride => stranger.post_call(Server.breaks.ready(code, ride)))

  replies.map(reply => "{reply.status()} {reply.body}")
}
