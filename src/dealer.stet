// Everything in a game that's left to chance.
import ../share/offices { half_way, Offices }
import ../share/rider { max_riders, min_riders }
import ../share/setup { tower_count }
import ../share/track { Piece }
import ./rules

// A rider's secrets. These never change, since the track says which pieces have been played.
pub data Deal { offices: Offices, pieces: List<Piece> }

// A transaction can't draw random numbers, so they're drawn before it's known how many will ride.
// There's enough here for any number.
pub type Lots { pub readonly deals: List<Deal>, first_turn: Int }
  claim @deals.size == max_riders and @first_turn >= 0
  claim every deal in @deals { deal.pieces.size == 8 and is_mixed(deal.pieces) }
  claim every later in 0..@deals.size {
    every earlier in 0..later { are_apart(@deals[earlier].offices, @deals[later].offices) }
  }

spec fn are_apart(a: Offices, b: Offices) -> Bool { a.early != b.early and a.late != b.late }

spec fn is_mixed(pieces: [Piece]) -> Bool {
  every position, piece in pieces {
    (position % 3 != 0 or piece.change < 0) and (position % 3 != 1 or piece.change > 0)
  }
}

// Every number of riders divides this, so each of them is as likely to go first.
const first_turn_choices = 60

pub fn draw_lots() -> Lots {
  (early, late) = (shuffled_half(), shuffled_half())
  var deals = List<Deal>()
  for seat in 0..max_riders {
    invariant deals.size == seat and every dealt_to, deal in deals {
      deal.offices.early == early[dealt_to]
        and deal.offices.late == half_way + late[dealt_to]
        and deal.pieces.size == 8
        and is_mixed(deal.pieces)
    }

    offices = Offices { early: early[seat], late: half_way + late[seat] }
    deals.push(Deal { offices, pieces: draw_pieces(hand_size(min_riders)) })
  }

  Lots { deals, first_turn: Random.below(first_turn_choices) }
}

pub fn Lots.first_seat(self, rider_count: Int) -> Int { @first_turn % rider_count }

pub fn Lots.deal_for(self, seat: Int, rider_count: Int) -> Deal {
  require min_riders <= rider_count <= max_riders

  claim result.offices == @deals[seat].offices and rules.is_full_hand(result.pieces, rider_count)

  var deal = copy @deals[seat]
  deal.pieces.truncate(hand_size(rider_count))
  deal
}

// The two extra pieces leave a choice on the last turn.
fn hand_size(rider_count: Int) -> Int { tower_count.ceil_div(rider_count) + 2 }

fn shuffled_half() -> List<Int> {
  claim result.size == half_way and result.all_distinct(place => place)

  var places = List.filled_by(half_way, place => place)
  for last in reverse 1..half_way {
    invariant places.size == half_way and places.all_distinct(place => place)

    places.swap(last, Random.below(last + 1))
  }

  places
}

// The pieces come as a climb, a drop and a wild one in turn, so that no hand is all of one kind.
fn draw_pieces(count: Int) -> List<Piece> {
  claim result.size == max(0, count) and is_mixed(result)

  var pieces = List<Piece>()
  for position in 0..count {
    invariant pieces.size == position and is_mixed(pieces)

    choices: List<Piece> = match position % 3 {
      0 => [:climb, :climb, :steep_climb]
      1 => [:drop, :drop, :steep_drop]
      else => [:steep_climb, :climb, :flat, :flat, :drop, :steep_drop]
    }

    pieces.push(choices[Random.below(choices.size)])
  }

  pieces
}
