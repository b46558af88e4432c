// Everything in a game that's left to chance.
import ../share/offices { half_way, Offices }
import ../share/rider { max_riders, min_riders }
import ../share/setup { tower_count }
import ../share/track { Piece }

// A rider's secrets. These never change, since the track says which pieces have been played.
pub data Deal { offices: Offices, pieces: List<Piece> }

// A transaction can't draw random numbers, so they're drawn before it's known how many will ride.
// There's enough here for any number.
pub type Lots { deals: List<Deal>, first_turn: Int }

// Every number of riders divides this, so each of them is as likely to go first.
const first_turn_choices = 60

pub fn draw_lots() -> Lots {
  (early, late) = (shuffled_half(), shuffled_half())
  var deals = List<Deal>()
  for seat in 0..max_riders {
    offices = Offices { early: early[seat], late: half_way + late[seat] }
    deals.push(Deal { offices, pieces: draw_pieces(hand_size(min_riders)) })
  }

  Lots { deals, first_turn: Random.below(first_turn_choices) }
}

pub fn Lots.first_seat(self, rider_count: Int) -> Int { @first_turn % rider_count }

pub fn Lots.deal_for(self, seat: Int, rider_count: Int) -> Deal {
  var deal = copy @deals[seat]
  deal.pieces.truncate(hand_size(rider_count))
  deal
}

// The two extra pieces leave a choice on the last turn.
fn hand_size(rider_count: Int) -> Int { tower_count.ceil_div(rider_count) + 2 }

fn shuffled_half() -> List<Int> {
  var places = List.filled_by(half_way, place => place)
  for last in reverse 1..half_way { places.swap(last, Random.below(last + 1)) }
  places
}

// The pieces come as a climb, a drop and a wild one in turn, so that no hand is all of one kind.
fn draw_pieces(count: Int) -> List<Piece> {
  var pieces = List<Piece>()
  for position in 0..count {
    choices: List<Piece> = match position % 3 {
      0 => [:climb, :climb, :steep_climb]
      1 => [:drop, :drop, :steep_drop]
      else => [:steep_climb, :climb, :flat, :flat, :drop, :steep_drop]
    }

    pieces.push(choices[Random.below(choices.size)])
  }

  pieces
}
