// Sets up a game and plays it, by the calls that the page would make.
import calls { ExportCall, Seen }
import server/scenarios { TestClient }
import ../../share/hand
import ../../share/setup { Pace, RideCount, Setup }
import ../../share/track { Move }
import ../account { joined }
import ../breaks
import ../games { Break, InPlay, ShownGame }
import ../lobby
import ../turns

// `people` is in the order of their seats, so the host comes first.
pub data Table { code: Text, people: List<TestClient> }

// Creates a game, and seats the people and then the robots. The three below are built on this.
pub fn open_lobby(
  people: [TestClient],
  setup: Setup = Setup.usual("Monday"),
  robots: Int = 0,
) -> Table {
  code = people[0].send(Server.lobby.create(setup))
  for friend in people[1..] { friend.send(Server.lobby.join(code)) }
  for _ in 0..robots { people[0].send(Server.lobby.add_robot(code)) }
  Table { code, people }
}

// Returns the code of a lobby that has only its host.
pub fn host_game(host: TestClient, title: Str = "Monday") -> Text {
  open_lobby([host], Setup.usual(title)).code
}

pub fn start_among(
  people: [TestClient],
  setup: Setup = Setup.usual("Monday"),
  robots: Int = 0,
) -> Table {
  table = open_lobby(people, setup, robots: robots)
  table.start()
  table
}

// This makes an account for each name first.
pub fn start_game(names: [Str], setup: Setup = Setup.usual("Monday"), robots: Int = 0) -> Table {
  start_among(names.map(name => joined(name)), setup, robots: robots)
}

pub fn match_of(rides: RideCount, pace: Pace = :coffee_break) -> Setup {
  Setup { ..Setup.usual("Monday"), rides, pace }
}

pub fn shown(rider: TestClient, code: Str) -> ShownGame {
  rider.send(Server.games.find(code)) else panic("they aren't in that game")
}

pub fn start_call(host: TestClient, code: Str) -> ExportCall<()> {
  Server.lobby.start(code, Seen.of(shown(host, code).seats.map(seat => seat.rider)))
}

pub fn Table.start(self) { @people[0].send(start_call(@people[0], @code)) }

pub fn Table.seen_from(self, seat: Int) -> InPlay {
  :in_play(seen) = shown(@people[seat], @code).stage else panic("the game isn't in play")
  seen
}

pub fn Table.mover(self) -> Int { @seen_from(0).seat_to_move }

pub fn Table.legal_moves(self) -> List<Move> {
  seen = @seen_from(@mover())
  hand.legal_moves(seen.track, seen.hand)
}

pub fn Table.place(self, move: Move) {
  seen = @seen_from(0)
  @people[seen.seat_to_move].send(Server.turns.place(@code, seen.pieces_placed, move))
}

// Makes moves that are legal, and spread along the track.
pub fn Table.play_turns(self, count: Int) {
  for turn in 0..count {
    moves = @legal_moves()
    @place(moves[turn * 7 % moves.size])
  }
}

pub fn Table.ready(self, seat: Int) {
  @people[seat].send(Server.breaks.ready(@code, shown(@people[seat], @code).ride))
}

pub fn Table.end_break(self) {
  for seat in 0..@people.size { @ready(seat) }
}

pub fn Table.seen_break(self) -> Break {
  :on_break(_, pause) = shown(@people[0], @code).stage else panic("it isn't a break")
  pause
}
