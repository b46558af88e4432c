// A rider's two offices, and who wins by them.
import ./setup { tower_count }
import ./track { Move, Place, Track }

pub const half_way = tower_count / 2

// One office is in each half of the row.
pub data Offices { early: Place, late: Place } where early < half_way and late >= half_way

pub fn Offices.has(self, place: Place) -> Bool { place == @early or place == @late }

pub fn Offices.total_speed(self, track: Track) -> Int {
  claim result == track.speeds()[@early] + track.speeds()[@late]

  track.speed_at(@early) + track.speed_at(@late)
}

// A rider's total just before a piece was placed, and just after.
pub data Effect { before: Int, after: Int }

// `number` says which piece, counting from 0 in the order that they were placed.
pub fn Offices.effect(self, track: Track, number: Int) -> Effect {
  require 0 <= number < track.moves.size

  Effect { before: @past_total(track, number), after: @past_total(track, number + 1) }
}

fn Offices.past_total(self, track: Track, count: Int) -> Int {
  track.past_speed_at(count, @early) + track.past_speed_at(count, @late)
}

// A piece's figures are the totals on the track that it was placed on and on the one that it made,
// whatever has been placed since.
pub proof fn effect_is_as_it_stood(own: Offices, then: Track, move: Move, now: Track) {
  spec number = then.moves.size

  require then.fits(move) and now.launch_speed == then.launch_speed
  require number < now.moves.size and now.moves[..number + 1] == then.moves + [move]

  claim own.effect(now, number).before == own.total_speed(then)
  claim own.effect(now, number).after == own.total_speed(then.after(move))
}

// Someone who reads through their figures finds no gap, and ends at the total that they have now.
pub proof fn effects_run_unbroken(own: Offices, track: Track) {
  spec count = track.moves.size

  require count > 0

  claim own.effect(track, 0).before == 2 * track.launch_speed
  claim every number in 1..count {
    own.effect(track, number).before == own.effect(track, number - 1).after
  }

  claim own.effect(track, count - 1).after == own.total_speed(track)
}

// Returns each rider's rank. Those who tie share one, and all who have rank 1 win.
pub fn ranks(track: Track, riders: [Offices]) -> List<Int> {
  claim result.size == riders.size
  claim every i in 0..riders.size {
    (result[i] == 1)
      == (every other in riders { riders[i].total_speed(track) <= other.total_speed(track) })
  }

  // A rank is one more than the number who did better, so two who tie for first leave no second.
  claim every i in 0..riders.size {
    result[i] == 1 + riders.count(other => other.total_speed(track) < riders[i].total_speed(track))
  }

  // Nobody is placed behind someone who went faster, or level with them.
  claim every i in 0..riders.size {
    every j in 0..riders.size {
      (result[i] < result[j]) == (riders[i].total_speed(track) < riders[j].total_speed(track))
    }
  }

  totals = riders.map(offices => offices.total_speed(track))
  totals.map(own => 1 + totals.count(other => other < own))
}
