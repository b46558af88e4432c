// Everything in a game that's left to chance.
import ../share/offices { half_way, Offices }
import ../share/rider { max_riders, min_riders }
import ../share/setup { tower_count }
import ../share/track { Piece }
import ./rules

// A rider's secrets. These never change, since the track says which pieces have been played. The
// autopilot goes by the order of the pieces, which nobody is shown.
pub data Deal { offices: Offices, pieces: List<Piece> }

// The most pieces that a hand has, which is when the fewest ride.
const largest_hand = hand_size(min_riders)

// The largest hand has this many orders, and a smaller one's number of them divides it.
const order_choices = orders_of(largest_hand)

// Every number of riders divides this, so each of them is as likely to go first.
const first_turn_choices = 60

// What's drawn for one seat. Its hand will be as much of `stock` as it needs, shuffled by `order`.
type SeatLot { offices: Offices, stock: List<Piece>, order: Int }
  claim @stock.size == largest_hand and has_climbs_and_drops_in_turn(@stock) and @order >= 0

// A transaction can't draw random numbers, so they're drawn before it's known how many will ride.
// There's enough here for any number.
pub type Lots { seats: List<SeatLot>, first_turn: Int }
  claim @seats.size == max_riders and @first_turn >= 0
  claim every seat in 0..@seats.size {
    every other in 0..seat { are_apart(@seats[other].offices, @seats[seat].offices) }
  }

spec fn are_apart(a: Offices, b: Offices) -> Bool { a.early != b.early and a.late != b.late }

// Each three pieces are a climb, a drop and a wild one. So wherever a hand is cut from these, it
// has its share of climbs and drops.
spec fn has_climbs_and_drops_in_turn(pieces: [Piece]) -> Bool {
  every position, piece in pieces {
    (position % 3 != 0 or piece.change < 0) and (position % 3 != 1 or piece.change > 0)
  }
}

// The rigged deck in dealer.tests follows the order of these draws.
pub fn draw_lots() -> Lots {
  (early, late) = (shuffled_half(), shuffled_half())
  var seats = List<SeatLot>()
  for seat in 0..max_riders {
    invariant seats.size == seat and every done, lot in seats {
      lot.offices.early == early[done] and lot.offices.late == half_way + late[done]
    }

    offices = Offices { early: early[seat], late: half_way + late[seat] }
    seats.push(SeatLot { offices, stock: draw_stock(), order: Random.below(order_choices) })
  }

  Lots { seats, first_turn: Random.below(first_turn_choices) }
}

pub fn Lots.first_seat(self, rider_count: Int) -> Int { @first_turn % rider_count }

pub fn Lots.offices_of(self, seat: Int) -> Offices { @seats[seat].offices }

pub fn Lots.deal_for(self, seat: Int, rider_count: Int) -> Deal {
  require min_riders <= rider_count <= max_riders

  claim result.offices == @offices_of(seat) and rules.is_full_hand(result.pieces, rider_count)

  lot = @seats[seat]
  var pieces = copy lot.stock
  pieces.truncate(hand_size(rider_count))
  prove rules.is_full_hand(pieces, rider_count)
  shuffle(edit pieces, lot.order)
  Deal { offices: lot.offices, pieces }
}

// A stock has a pattern, so without this the autopilot's choice among its pieces would tell the
// others which ones it had passed over. Order 0 leaves them as they are.
fn shuffle(edit pieces: List<Piece>, order: Int) {
  require order >= 0

  claim is_permutation(pieces, old pieces)

  var rest = order
  for last in 1..pieces.size {
    pieces.swap(last, last - rest % (last + 1))
    rest /= last + 1
  }
}

// The two extra pieces leave a choice on the last turn.
fn hand_size(rider_count: Int) -> Int { tower_count.ceil_div(rider_count) + 2 }

fn orders_of(count: Int) -> Int {
  if count <= 1 { 1 } else { count * orders_of(count - 1) }
}

fn shuffled_half() -> List<Int> {
  claim result.size == half_way and result.all_distinct(place => place)

  var places = List.filled_by(half_way, place => place)
  for last in reverse 1..half_way {
    invariant places.size == half_way and places.all_distinct(place => place)

    places.swap(last, Random.below(last + 1))
  }

  places
}

fn draw_stock() -> List<Piece> {
  claim result.size == largest_hand and has_climbs_and_drops_in_turn(result)

  var pieces = List<Piece>()
  for position in 0..largest_hand {
    invariant pieces.size == position and has_climbs_and_drops_in_turn(pieces)

    choices: List<Piece> = match position % 3 {
      0 => [:climb, :climb, :steep_climb]
      1 => [:drop, :drop, :steep_drop]
      else => [:steep_climb, :climb, :flat, :flat, :drop, :steep_drop]
    }

    pieces.push(choices[Random.below(choices.size)])
  }

  pieces
}
