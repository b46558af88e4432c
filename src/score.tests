import server/scenarios
import ../share/track { Move }
import ./breaks { match_of }
import ./dealer { play_with_offices }
import ./lobby { shown }
import ./main { play }
import ./turns { start_game, Table }

// The towers that get climbs, where the rest get drops, and those that are each seat's offices.
// They're numbered from 1, and each constant is named for the totals that it gives at speed 5.
pub data Ride { climbs: List<Int>, offices: List<(Int, Int)> }

pub const ride_6_9_9 = Ride { climbs: [1, 3, 5, 6, 9, 10], offices: [(6, 10), (2, 9), (1, 12)] }
pub const ride_12_7_10 = Ride { climbs: [2, 4, 5, 6, 7, 12], offices: [(1, 11), (6, 9), (4, 12)] }
pub const ride_8_10_8 = Ride { climbs: [1, 3, 4, 7, 8, 11], offices: [(3, 11), (6, 10), (1, 9)] }
pub const ride_5_12_7 = Ride { climbs: [3, 4, 5, 6, 7, 12], offices: [(6, 7), (3, 11), (5, 8)] }
pub const ride_12_5_7 = Ride { climbs: [1, 4, 5, 6, 7, 12], offices: [(3, 11), (6, 7), (1, 8)] }

// The drops come first, so the car never stalls, and two or three riders each hold their share.
pub fn Ride.moves(self) -> List<Move> {
  drops = List.filled_by(12, place => place).filter(place => not @climbs.has(place + 1))
  drops.map(place => Move { place, piece: :drop })
    + @climbs.map(tower => Move { place: tower - 1, piece: :climb })
}

pub fn Ride.build(self, table: Table) {
  for move in @moves() { table.place(move) }
}

// Runs a scene in which the host goes first, and every game is dealt these rides' offices.
pub fn play_rides(rides: [Ride], scene: fn()) {
  play_with_offices(0, rides.map(ride => ride.offices), scene)
}

test "the score has just the finished rides, and a level sum goes to more wins" with scenarios {
  play_rides([ride_6_9_9, ride_12_7_10, ride_8_10_8], () => {
    table = start_game(["ann", "bo", "cy"], match_of(3))
    for ride in [ride_6_9_9, ride_12_7_10] {
      ride.build(table)
      table.end_break()
    }

    for move in ride_8_10_8.moves() {
      expect shown(table.people[2], table.code).scores == [
        Score { totals: [6, 12], sum: 18, wins: 1, rank: 2 },
        Score { totals: [9, 7], sum: 16, wins: 1, rank: 1 },
        Score { totals: [9, 10], sum: 19, wins: 0, rank: 3 },
      ]

      table.place(move)
    }

    expect shown(table.people[2], table.code).scores == [
      Score { totals: [6, 12, 8], sum: 26, wins: 2, rank: 1 },
      Score { totals: [9, 7, 10], sum: 26, wins: 1, rank: 2 },
      Score { totals: [9, 10, 8], sum: 27, wins: 1, rank: 3 },
    ]
  })
}

test "six rides among any number of riders add up, and each is kept as it ended" with scenarios {
  play(() => {
    names: List<Str> = ["ann", "bo", "cy", "di", "ed", "flo"]
    table = start_game(names[..each(2..=6)], match_of(6))
    var outcomes = List<games.Outcome>()
    for ride in 0..6 {
      if ride > 0 { table.end_break() }
      table.play_turns(12)
      game = shown(table.people[1], table.code)
      expect game.earlier == outcomes
      :on_break(outcome, _) | :finished(outcome) = game.stage else panic("the ride isn't over")
      outcomes.push(outcome)

      // Sorted by this, the riders are in the order of their places.
      keys = List.filled_by(table.people.size, seat => {
        own = outcomes.map(it => it.standings[seat])
        (own.sum(it => it.total), -own.count(it => it.rank == 1))
      })

      for seat, score in game.scores {
        expect (score.sum, -score.wins) == keys[seat]
        expect keys.sorted().find(keys[seat]) == score.rank - 1
      }
    }
  })
}
