import server/scenarios
import ../share/setup { max_rides }
import ./main { mail_settings }

// With this for its Random, a test gets the same deal in every game, and the host goes first. Game
// codes and tokens are still random.
pub data StackedDeck {}

pub StackedDeck is Random {
  forward bytes

  fn below(self, n: Int) -> Int {
    if n <= half_way or n == order_choices or n == first_turn_choices { 0 } else { Random.below(n) }
  }
}

pub fn play_with_stacked_deck(scene: fn()) {
  scenarios.run(main_with_stacked_deck, settings: mail_settings(), scene)
}

fn main_with_stacked_deck() -> u8 {
  with Random = StackedDeck {} { main.main() }
}

// This deals the offices that a test asks for. Its hands are the stacked deck's, which repeat a
// climb, a drop and a steep climb.
locked type ArrangedDeck { draws: List<Int>, drawn: Int = 0 }

ArrangedDeck is Random {
  forward bytes

  fn below(edit self, n: Int) -> Int {
    if n == order_choices { return 0 }
    if n > half_way and n != first_turn_choices { return Random.below(n) }
    @drawn += 1
    @draws[(@drawn - 1) % @draws.size]
  }
}

// For each ride, `rides` has the numbers of each seat's two offices, counting from 1. Any seats and
// rides that it leaves out get what's left.
pub fn play_with_offices(first_seat: Int, rides: [List<(Int, Int)>], scene: fn()) {
  var draws = List<Int>()
  for ride in 0..max_rides {
    towers = rides.get(ride) else []
    draws += shuffle_to(towers.map(pair => pair.0 - 1))
    draws += shuffle_to(towers.map(pair => pair.1 - 1 - half_way))
    draws += List.filled(max_riders * hand_size(min_riders), 0) + [first_seat]
  }

  settings = mail_settings() + ["DRAWS={draws.map(draw => "{draw}").join(" ")}"]
  scenarios.run(main_with_arranged_deck, settings: settings, scene)
}

fn main_with_arranged_deck() -> u8 {
  listed = Env.get("DRAWS") else panic("the scene sets it")
  draws = listed.words().list().map(word => word.to_int() else panic("that isn't a draw"))
  with Random = ArrangedDeck { draws } { main.main() }
}

// The draws with which `shuffled_half` puts these places first.
fn shuffle_to(first: [Int]) -> List<Int> {
  var places = List.filled_by(half_way, place => place), draws = List<Int>()
  wanted = first + places.filter(place => not first.has(place))
  for last in reverse 1..half_way {
    draw = places.find(wanted[last]) else panic("two seats have one office")
    places.swap(last, draw)
    draws.push(draw)
  }

  draws
}

pub fn deals_for(rider_count: Int) -> List<Deal> {
  lots = draw_lots()
  List.filled_by(rider_count, seat => lots.deal_for(seat, rider_count))
}

test "six riders' offices cover every tower" {
  for _ in 0..50 {
    places = deals_for(6).flat_map(deal => [Int(deal.offices.early), deal.offices.late])
    expect places.sorted() == List.filled_by(12, place => place)
  }
}

test "a hand has two pieces to spare, and its share of climbs and drops" {
  (rider_count, size) = each((2, 8), (3, 6), (4, 5), (5, 5), (6, 4))
  for _ in 0..50 {
    for deal in deals_for(rider_count) {
      expect deal.pieces.size == size
      expect deal.pieces.count(piece => piece.change < 0) * 3 >= size
      expect deal.pieces.count(piece => piece.change > 0) * 4 >= size
    }
  }
}

test "a hand of any size is as likely to be dealt in one order as in any other" {
  (size, orders) = each((4, 24), (5, 120), (6, 360), (8, 5040))
  drawn = (Piece.all[..] + Piece.all)[..size]
  var times_dealt = Map<List<Piece>, Int>()
  for order in 0..order_choices {
    var pieces: List<Piece> = copy drawn
    shuffle(edit pieces, order)
    times_dealt.get_or_insert(pieces, 0) += 1
  }

  expect times_dealt.size == orders
    and times_dealt.all((_, times) => times * orders == order_choices)
}

test "a seat can get any pair of offices and any piece, and any seat can go first" {
  var pairs = Set<Offices>(), pieces = Set<Piece>(), first_seats = Set<Int>()
  for _ in 0..1000 {
    lots = draw_lots()
    pairs.add(lots.deal_for(0, 5).offices)
    pieces.add(lots.deal_for(0, 5).pieces[2])
    first_seats.add(lots.first_seat(5))
  }

  expect (pairs.size, pieces.size, first_seats.size) == (36, 5, 5)
}
