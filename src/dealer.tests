import server/scenarios
import ../share/setup { max_rides }
import ./main { mail_settings }

// A scene rigs the deal by giving the server this for its Random. It answers the dealer from
// `script`, which has every draw of one start, and goes round again for the next.
locked type RiggedDeck { script: List<Int>, drawn: Int = 0 }

RiggedDeck is Random {
  forward bytes

  fn below(edit self, n: Int) -> Int {
    if not is_dealers_draw(n) { return Random.below(n) }
    @drawn += 1
    @script[(@drawn - 1) % @script.size]
  }
}

// Random isn't told what a number is for, so this goes by how many choices there are. An office or
// a piece has six at most. A letter of a game's code has 31, and so stays random.
fn is_dealers_draw(choices: Int) -> Bool {
  choices <= half_way or choices == order_choices or choices == first_turn_choices
}

// For each ride, `rides` has the numbers of each seat's two offices, counting from 1. Any seats and
// rides that it leaves out get what's left. Every hand repeats a climb, a drop and a steep climb.
pub fn play_with_offices(first_seat: Int, rides: [List<(Int, Int)>], scene: fn()) {
  // These are in the order that `draw_lots` asks for them.
  var script = List<Int>()
  for ride in 0..max_rides {
    towers = rides.get(ride) else []
    script += shuffle_to(towers.map(pair => pair.0 - 1))
    script += shuffle_to(towers.map(pair => pair.1 - 1 - half_way))

    // Each piece of a stock is the first of its choices, and no hand is shuffled.
    for _ in 0..max_riders { script += List.filled(largest_hand, 0) + [0] }
    script.push(first_seat)
  }

  // A scene can't pass its server an argument, so the script goes in a setting.
  settings = mail_settings() + ["DRAWS={script.map(draw => "{draw}").join(" ")}"]
  scenarios.run(main_with_rigged_deck, settings: settings, scene)
}

// Every ride has these offices, and the host goes first.
pub fn play_with_fixed_deal(scene: fn()) {
  offices: List<(Int, Int)> = [(2, 8), (3, 9), (4, 10), (5, 11), (6, 12), (1, 7)]
  play_with_offices(0, List.filled(max_rides, offices), scene)
}

fn main_with_rigged_deck() -> u8 {
  listed = Env.get("DRAWS") else panic("the scene sets it")
  script = listed.words().list().map(word => word.to_int() else panic("that isn't a draw"))
  with Random = RiggedDeck { script } { main.main() }
}

// The draws with which `shuffled_half` puts these places first.
fn shuffle_to(first: [Int]) -> List<Int> {
  var places = List.filled_by(half_way, place => place), draws = List<Int>()
  wanted = first + places.filter(place => not first.has(place))
  for last in reverse 1..half_way {
    draw = places.find(wanted[last]) else panic("two seats have one office")
    places.swap(last, draw)
    draws.push(draw)
  }

  draws
}

pub fn deals_for(rider_count: Int) -> List<Deal> {
  lots = draw_lots()
  List.filled_by(rider_count, seat => lots.deal_for(seat, rider_count))
}

test "six riders' offices cover every tower" {
  for _ in 0..50 {
    places = deals_for(6).flat_map(deal => [Int(deal.offices.early), deal.offices.late])
    expect places.sorted() == List.filled_by(12, place => place)
  }
}

test "a hand has two pieces to spare, and its share of climbs and drops" {
  (rider_count, size) = each((2, 8), (3, 6), (4, 5), (5, 5), (6, 4))
  for _ in 0..50 {
    for deal in deals_for(rider_count) {
      expect deal.pieces.size == size
      expect deal.pieces.count(piece => piece.change < 0) * 3 >= size
      expect deal.pieces.count(piece => piece.change > 0) * 4 >= size
    }
  }
}

test "a hand of any size is as likely to be dealt in one order as in any other" {
  (size, orders) = each((4, 24), (5, 120), (6, 360), (8, 5040))
  drawn = (Piece.all[..] + Piece.all)[..size]
  var times_dealt = Map<List<Piece>, Int>()
  for order in 0..order_choices {
    var pieces: List<Piece> = copy drawn
    shuffle(edit pieces, order)
    times_dealt.get_or_insert(pieces, 0) += 1
  }

  expect times_dealt.size == orders
    and times_dealt.all((_, times) => times * orders == order_choices)
}

test "a seat can get any pair of offices and any piece, and any seat can go first" {
  var pairs = Set<Offices>(), pieces = Set<Piece>(), first_seats = Set<Int>()
  for _ in 0..1000 {
    lots = draw_lots()
    pairs.add(lots.deal_for(0, 5).offices)
    pieces.add(lots.deal_for(0, 5).pieces[2])
    first_seats.add(lots.first_seat(5))
  }

  expect (pairs.size, pieces.size, first_seats.size) == (36, 5, 5)
}
