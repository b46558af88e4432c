import server/scenarios
import ./main { mail_settings }

// With this for its Random, a test gets the same deal in every game, and the host goes first. Game
// codes and tokens are still random.
pub data StackedDeck {}

pub StackedDeck is Random {
  forward bytes

  fn below(self, n: Int) -> Int {
    if n <= half_way or n == first_turn_choices { 0 } else { Random.below(n) }
  }
}

pub fn play_with_stacked_deck(scene: fn()) {
  scenarios.run(main_with_stacked_deck, settings: mail_settings(), scene)
}

fn main_with_stacked_deck() -> u8 {
  with Random = StackedDeck {} { main.main() }
}

fn deals_for(rider_count: Int) -> List<Deal> {
  lots = draw_lots()
  List.filled_by(rider_count, seat => lots.deal_for(seat, rider_count))
}

test "six riders' offices cover every tower" {
  for _ in 0..50 {
    places = deals_for(6).flat_map(deal => [Int(deal.offices.early), deal.offices.late])
    expect places.sorted() == List.filled_by(12, place => place)
  }
}

test "a hand has two pieces to spare, and its share of climbs and drops" {
  (rider_count, size) = each((2, 8), (3, 6), (4, 5), (5, 5), (6, 4))
  for _ in 0..50 {
    for deal in deals_for(rider_count) {
      expect deal.pieces.size == size
      expect deal.pieces.count(piece => piece.change < 0) * 3 >= size
      expect deal.pieces.count(piece => piece.change > 0) * 4 >= size
    }
  }
}

test "a seat can get any pair of offices and any piece, and any seat can go first" {
  var pairs = Set<Offices>(), pieces = Set<Piece>(), first_seats = Set<Int>()
  for _ in 0..1000 {
    lots = draw_lots()
    pairs.add(lots.deal_for(0, 5).offices)
    pieces.add(lots.deal_for(0, 5).pieces[2])
    first_seats.add(lots.first_seat(5))
  }

  expect (pairs.size, pieces.size, first_seats.size) == (36, 5, 5)
}
