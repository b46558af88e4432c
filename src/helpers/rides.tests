// Rides whose totals are known beforehand.
import ../../share/setup { Setup }
import ../../share/track { Move }
import ../account { people_called }
import ../dealer { play_with_offices }
import ./tables { match_of, start_among, Table }

// The towers that get climbs, where the rest get drops, and those that are each seat's offices.
// They're numbered from 1, and each constant is named for the totals that it gives at speed 5.
pub data Ride { climbs: List<Int>, offices: List<(Int, Int)> }

pub const ride_6_9_9 = Ride { climbs: [1, 3, 5, 6, 9, 10], offices: [(6, 10), (2, 9), (1, 12)] }
pub const ride_12_7_10 = Ride { climbs: [2, 4, 5, 6, 7, 12], offices: [(1, 11), (6, 9), (4, 12)] }
pub const ride_8_10_8 = Ride { climbs: [1, 3, 4, 7, 8, 11], offices: [(3, 11), (6, 10), (1, 9)] }
pub const ride_5_12_7 = Ride { climbs: [3, 4, 5, 6, 7, 12], offices: [(6, 7), (3, 11), (5, 8)] }
pub const ride_12_5_7 = Ride { climbs: [1, 4, 5, 6, 7, 12], offices: [(3, 11), (6, 7), (1, 8)] }

// The drops come first, so the car never stalls, and two or three riders each hold their share.
pub fn Ride.moves(self) -> List<Move> {
  drops = List.filled_by(12, place => place).filter(place => not @climbs.has(place + 1))
  drops.map(place => Move { place, piece: :drop })
    + @climbs.map(tower => Move { place: tower - 1, piece: :climb })
}

pub fn Ride.build(self, table: Table) {
  for move in @moves() { table.place(move) }
}

// Runs a scene in which the host goes first, and every game is dealt these rides' offices.
pub fn play_rides(rides: [Ride], scene: fn()) {
  play_with_offices(0, rides.map(ride => ride.offices), scene)
}

// Plays six rides among six riders. Their totals in each are 17, 19, 21, 23, 25 and 27, or all 22
// if `are_level`.
pub fn play_longest_match(
  names: [Str],
  setup: Setup = match_of(6),
  are_level: Bool = false,
  scene: fn(Table),
) {
  offices = List.filled_by(6, seat => (seat + 1, if are_level { 7 + seat } else { 12 - seat }))
  play_with_offices(0, List.filled(6, offices), () => {
    table = start_among(people_called(names), Setup { ..setup, launch_speed: 9 })
    for ride in 0..6 {
      if ride > 0 { table.end_break() }
      for place in 0..6 { table.place(Move { place: place + 1, piece: :drop }) }
      for place in [0, 7, 8, 9, 10, 11] { table.place(Move { place, piece: :climb }) }
    }

    scene(table)
  })
}
