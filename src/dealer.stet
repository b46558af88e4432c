// Everything in a game that's left to chance.
import ../share/offices { half_way, Offices }
import ../share/rider { max_riders, min_riders }
import ../share/setup { tower_count }
import ../share/track { Piece }
import ./rules

// A rider's secrets. These never change, since the track says which pieces have been played. The
// autopilot goes by the order of the pieces, which nobody is shown.
pub data Deal { offices: Offices, pieces: List<Piece> }

// A transaction can't draw random numbers, so they're drawn before it's known how many will ride.
// There's enough here for any number.
pub type Lots { pub readonly deals: List<Deal>, orders: List<Int>, first_turn: Int }
  claim @deals.size == max_riders and @first_turn >= 0
  claim @orders.size == max_riders and every order in @orders { order >= 0 }
  claim every deal in @deals { deal.pieces.size == 8 and is_mixed(deal.pieces) }
  claim every later in 0..@deals.size {
    every earlier in 0..later { are_apart(@deals[earlier].offices, @deals[later].offices) }
  }

spec fn are_apart(a: Offices, b: Offices) -> Bool { a.early != b.early and a.late != b.late }

spec fn is_mixed(pieces: [Piece]) -> Bool {
  every position, piece in pieces {
    (position % 3 != 0 or piece.change < 0) and (position % 3 != 1 or piece.change > 0)
  }
}

// Every number of riders divides this, so each of them is as likely to go first.
const first_turn_choices = 60

// The largest hand has this many orders, and a smaller one's number of them divides it.
const order_choices = 8 * 7 * 6 * 5 * 4 * 3 * 2

pub fn draw_lots() -> Lots {
  (early, late) = (shuffled_half(), shuffled_half())
  var deals = List<Deal>()
  for seat in 0..max_riders {
    invariant deals.size == seat and every dealt_to, deal in deals {
      deal.offices.early == early[dealt_to]
        and deal.offices.late == half_way + late[dealt_to]
        and deal.pieces.size == 8
        and is_mixed(deal.pieces)
    }

    offices = Offices { early: early[seat], late: half_way + late[seat] }
    deals.push(Deal { offices, pieces: draw_pieces(hand_size(min_riders)) })
  }

  orders = List.filled_by(max_riders, _ => Random.below(order_choices))
  Lots { deals, orders, first_turn: Random.below(first_turn_choices) }
}

pub fn Lots.first_seat(self, rider_count: Int) -> Int { @first_turn % rider_count }

pub fn Lots.deal_for(self, seat: Int, rider_count: Int) -> Deal {
  require min_riders <= rider_count <= max_riders

  claim result.offices == @deals[seat].offices and rules.is_full_hand(result.pieces, rider_count)

  var deal = copy @deals[seat]
  deal.pieces.truncate(hand_size(rider_count))
  prove rules.is_full_hand(deal.pieces, rider_count)
  shuffle(edit deal.pieces, @orders[seat])
  deal
}

// The pieces are drawn in a pattern, so without this the autopilot's choice among them would tell
// the others which ones it had passed over.
fn shuffle(edit pieces: List<Piece>, order: Int) {
  require order >= 0

  claim is_permutation(pieces, old pieces)

  var rest = order
  for last in 1..pieces.size {
    pieces.swap(last, last - rest % (last + 1))
    rest /= last + 1
  }
}

// The two extra pieces leave a choice on the last turn.
fn hand_size(rider_count: Int) -> Int { tower_count.ceil_div(rider_count) + 2 }

fn shuffled_half() -> List<Int> {
  claim result.size == half_way and result.all_distinct(place => place)

  var places = List.filled_by(half_way, place => place)
  for last in reverse 1..half_way {
    invariant places.size == half_way and places.all_distinct(place => place)

    places.swap(last, Random.below(last + 1))
  }

  places
}

// The pieces come as a climb, a drop and a wild one in turn, so that no hand is all of one kind.
fn draw_pieces(count: Int) -> List<Piece> {
  claim result.size == max(0, count) and is_mixed(result)

  var pieces = List<Piece>()
  for position in 0..count {
    invariant pieces.size == position and is_mixed(pieces)

    choices: List<Piece> = match position % 3 {
      0 => [:climb, :climb, :steep_climb]
      1 => [:drop, :drop, :steep_drop]
      else => [:steep_climb, :climb, :flat, :flat, :drop, :steep_drop]
    }

    pieces.push(choices[Random.below(choices.size)])
  }

  pieces
}
