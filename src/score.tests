import server/scenarios
import ./games
import ./helpers/rides { play_rides, ride_12_7_10, ride_6_9_9, ride_8_10_8 }
import ./helpers/tables { match_of, shown, start_game }
import ./main { play }

test "the score has just the finished rides, and a level sum goes to more wins" with scenarios {
  play_rides([ride_6_9_9, ride_12_7_10, ride_8_10_8], () => {
    table = start_game(["ann", "bo", "cy"], match_of(3))
    for ride in [ride_6_9_9, ride_12_7_10] {
      ride.build(table)
      table.end_break()
    }

    for move in ride_8_10_8.moves() {
      expect shown(table.people[2], table.code).scores == [
        Score { totals: [6, 12], sum: 18, wins: 1, rank: 2 },
        Score { totals: [9, 7], sum: 16, wins: 1, rank: 1 },
        Score { totals: [9, 10], sum: 19, wins: 0, rank: 3 },
      ]

      table.place(move)
    }

    expect shown(table.people[2], table.code).scores == [
      Score { totals: [6, 12, 8], sum: 26, wins: 2, rank: 1 },
      Score { totals: [9, 7, 10], sum: 26, wins: 1, rank: 2 },
      Score { totals: [9, 10, 8], sum: 27, wins: 1, rank: 3 },
    ]
  })
}

test "six rides among any number of riders add up, and each is kept as it ended" with scenarios {
  play(() => {
    names: List<Str> = ["ann", "bo", "cy", "di", "ed", "flo"]
    table = start_game(names[..each(2..=6)], match_of(6))
    var outcomes = List<games.Outcome>()
    for ride in 0..6 {
      if ride > 0 { table.end_break() }
      table.play_turns(12)
      game = shown(table.people[1], table.code)
      expect game.earlier == outcomes
      :on_break(outcome, _) | :finished(outcome) = game.stage else panic("the ride isn't over")
      outcomes.push(outcome)

      // Sorted by this, the riders are in the order of their places.
      keys = List.filled_by(table.people.size, seat => {
        own = outcomes.map(it => it.standings[seat])
        (own.sum(it => it.total), -own.count(it => it.rank == 1))
      })

      for seat, score in game.scores {
        expect (score.sum, -score.wins) == keys[seat]
        expect keys.sorted().find(keys[seat]) == score.rank - 1
      }
    }
  })
}
