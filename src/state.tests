// These tests break each rule in `State.rules` on purpose. The mutations never do, so nothing else
// would notice if a rule were weakened or removed.
import ../share/setup { RideCount, Setup }
import ../share/track { Move, Piece, Place, Track, track_of }
import ./game { Play }
import ../share/offices { Offices }

// Ann is the host, Bo has joined, and Mal has been removed.
fn boarding(rides: RideCount = 1) -> State {
  var db = State {}
  hosted = Game(Setup { ..Setup.usual("Monday"), rides }, "ann", Moment.epoch())
  db.games.put("G", Game { ..hosted.with_rider(:person("bo")), barred_ids: ["mal"] })
  db
}

const usual_hand: List<Piece> = [
  :climb, :steep_climb, :steep_climb, :drop, :drop, :drop, :drop, :drop,
]

fn deal_to(
  edit db: State,
  seat: Int,
  owner: Str,
  early: Int,
  late: Int,
  pieces: [Piece] = usual_hand,
  ride: Int = 0,
) {
  deal = Deal { offices: Offices { early, late }, pieces }
  db.deals.put(("G", ride, seat), Private(owner, deal))
}

// Bo goes first.
fn start(edit db: State) {
  rides = db.games.get("G")?.setup.rides else panic("it's boarding")
  for ride in 0..rides {
    deal_to(edit db, 0, "ann", 0, 6, ride: ride)
    deal_to(edit db, 1, "bo", 1, 7, ride: ride)
    db.starts.put(("ann", Moment.epoch(), "G", ride), ())
  }

  _ = db.games.update("G", game => { game = game.started(1, Moment.epoch()) })
}

fn started() -> State {
  var db = boarding()
  start(edit db)
  db
}

// Returns the error for the first rule that this edit breaks, which names it.
fn broken_rule(before: State, user_id: Str, make_edit: fn(edit State)) -> Text? {
  var after = copy before, tx = saved_state.fake_tx(user_id, Moment.epoch())
  make_edit(edit after)
  saved_state.run_rules(before, after, edit tx)
  tx.broken_rule.map(broken => "{broken}")
}

fn allows(before: State, user_id: Str, make_edit: fn(edit State)) -> Bool {
  broken_rule(before, user_id, make_edit) is none
}

// Returns who the rules would let make this edit to the game. "" stands for a job.
fn who_may(before: State, make_edit: fn(edit Game)) -> List<Text> {
  everyone: List<Text> = ["ann", "bo", "cy", "mal", ""]
  everyone.filter(id => allows(before, id, db => { _ = db.games.update("G", make_edit) }))
}

test "nobody sets someone else's name" {
  expect allows(State {}, "ann", db => db.names.put("ann", "Ann"))
  expect not allows(State {}, "bo", db => db.names.put("ann", "Ann"))
}

test "a game's host is whoever made it" {
  anns_game = Game(Setup.usual("Monday"), "ann", Moment.epoch())
  expect allows(State {}, "ann", db => db.games.put("G", anns_game))
  expect broken_rule(State {}, "bo", db => db.games.put("G", anns_game)) is some(error)
    and error.contains("whoever made it")
  expect who_may(boarding(), game => { game.host_id = "bo" }) == []
}

test "only the host sets a game up, starts it or calls it off" {
  expect who_may(boarding(), game => game.setup.towers.swap(0, 1)) == ["ann"]
  expect who_may(boarding(), game => game.barred_ids.push("cy")) == ["ann"]
  expect allows(boarding(), "ann", start) and not allows(boarding(), "bo", start)
  expect allows(boarding(), "ann", db => db.games.remove("G"))
  expect not allows(boarding(), "bo", db => db.games.remove("G"))
}

test "people seat themselves, and only the host unseats another" {
  expect who_may(boarding(), game => game.riders.push(:person("cy"))) == ["cy"]
  expect who_may(boarding(), game => game.riders.push(:person("mal"))) == []
  expect who_may(boarding(), game => game.riders.push(:robot(:fax))) == ["ann"]
  expect who_may(boarding(), game => game.riders.truncate(1)) == ["bo"]
  expect who_may(boarding(), remove_bo) == ["ann"]

  var with_robot = boarding()
  _ = with_robot.games.update("G", game => game.riders.push(:robot(:fax)))
  expect who_may(with_robot, game => game.riders.truncate(2)) == ["ann"]
}

fn remove_bo(edit game: Game) {
  game.riders.truncate(1)
  game.barred_ids.push("bo")
}

test "the host keeps a seat" {
  expect who_may(boarding(), game => { game = game.without_rider(:person("ann")) }) == []
  empty = Game { ..Game(Setup.usual("Monday"), "ann", Moment.epoch()), riders: [] }
  expect not allows(State {}, "ann", db => db.games.put("G", empty))
}

test "whoever is removed is barred, and stays barred" {
  expect not who_may(boarding(), game => game.riders.truncate(1)).has("ann")
  expect who_may(each(boarding(), started()), game => { game.barred_ids = [] }) == []
  expect who_may(boarding(), game => {
    game.barred_ids = []
    remove_bo(edit game)
  }) == []
}

test "a game that has started keeps its towers, settings and riders" {
  expect who_may(started(), game => game.setup.towers.swap(0, 1)) == []
  expect who_may(started(), game => game.riders.push(:person("cy"))) == []
  expect who_may(started(), game => game.riders.swap(0, 1)) == []
  expect who_may(started(), game => { game.play = none }) == []
  expect who_may(started(), game => { game = game.started(0, Moment.epoch()) }) == []
  expect not allows(started(), "ann", db => db.games.remove("G"))
}

test "offices and hands are dealt at the start, and never change" {
  expect not allows(each(boarding(), started()), "ann", db => deal_to(edit db, 0, "ann", 2, 8))
  expect not allows(started(), "ann", db => db.deals.remove(("G", 0, 1)))
}

test "each rider is dealt two offices that nobody else has" {
  (owner, early, late) = each(("bo", 0, 7), ("bo", 1, 6), ("ann", 1, 7))
  expect not allows(boarding(), "ann", db => {
    start(edit db)
    deal_to(edit db, 1, owner, early, late)
  })

  expect not allows(boarding(), "ann", db => {
    start(edit db)
    db.deals.remove(("G", 0, 1))
  })
}

fn hand_with(climbs: Int, flats: Int, drops: Int) -> List<Piece> {
  List.filled(climbs, Piece.climb) + List.filled(flats, Piece.flat) + List.filled(drops, Piece.drop)
}

fn may_deal(pieces: [Piece]) -> Bool {
  allows(boarding(), "ann", db => {
    start(edit db)
    deal_to(edit db, 1, "bo", 1, 7, pieces: pieces)
  })
}

test "each rider is dealt a full hand" {
  expect may_deal(hand_with(3, 3, 2))
  (climbs, flats, drops) = each((3, 2, 2), (3, 3, 3), (2, 4, 2), (3, 4, 1), (0, 0, 0))
  expect not may_deal(hand_with(climbs, flats, drops))
}

test "a start counts against the game's host" {
  expect not allows(boarding(), "ann", db => {
    start(edit db)
    db.starts.remove(("ann", Moment.epoch(), "G", 0))
  })
}

test "nothing else counts, and no start is forgotten" {
  now = Moment.epoch()
  expect not allows(boarding(), "ann", db => db.starts.put(("ann", now, "G", 0), ()))
  expect not allows(started(), "ann", db => db.starts.remove(("ann", now, "G", 0)))
  extra: (Text, Moment, Text, Int) = each(
    ("bo", now, "G", 0),
    ("ann", now - 1ms, "G", 0),
    ("ann", now, "H", 0),
    ("ann", now, "G", 1),
    ("ann", now, "G", -1),
  )
  expect not allows(boarding(), "ann", db => {
    start(edit db)
    db.starts.put(extra, ())
  })
}

// Ann's game is boarding, and this host started this many others this long ago.
pub fn boarding_after(host_id: Str, count: Int, ago: Duration, rides: RideCount = 1) -> State {
  var db = boarding(rides: rides)
  for number in 0..count {
    db.starts.put((host_id, Moment.epoch() - ago, "{number}", 0), ())
  }

  db
}

test "each ride of a match is dealt and counted at the start" {
  expect allows(boarding(rides: 3), "ann", start)
  fault = each(0..4)
  expect not allows(boarding(rides: 3), "ann", db => {
    start(edit db)
    match fault {
      0 => db.deals.remove(("G", 2, 0))
      1 => deal_to(edit db, 1, "bo", 0, 7, ride: 2)
      2 => deal_to(edit db, 1, "bo", 1, 7, pieces: [:climb], ride: 2)
      else => db.starts.remove(("ann", Moment.epoch(), "G", 2))
    }
  })
}

test "a deal or a start from before there were matches is for the first ride" {
  expect deal_of_only_ride(("G", 3)) == ("G", 0, 3)
  expect start_of_only_ride(("ann", Moment.epoch(), "G")) == ("ann", Moment.epoch(), "G", 0)
}

test "nobody makes more than 200 starts in 24 hours" {
  expect allows(boarding_after("ann", 197, 0s, rides: 3), "ann", start)
  expect not allows(boarding_after("ann", 198, 0s, rides: 3), "ann", start)
  expect allows(boarding_after("ann", 199, 0s), "ann", start)
  expect allows(boarding_after("ann", 200, 24h), "ann", start)
  expect allows(boarding_after(each("an", "anne", "bo"), 200, 0s), "ann", start)

  // The last of these is from before the clock was set back.
  expect not allows(boarding_after("ann", 200, each(0s, 24h - 1ms, -1h)), "ann", start)
}

fn place(edit game: Game, at: Place, piece: Piece) {
  game = game.after(Move { place: at, piece }, Moment.epoch())
}

// Bo has placed a climb at the first tower, and Ann a drop at the second.
fn under_way() -> State {
  var db = started()
  _ = db.games.update("G", game => {
    place(edit game, 0, :climb)
    place(edit game, 1, :drop)
  })

  db
}

// It has been Bo's turn for this long.
fn waited(time: Duration) -> State {
  var db = started()
  _ = db.games.update("G", game => { game.changed_at -= time })
  db
}

fn replace_track(edit game: Game, track: Track) { game.play = Play { track, first_seat: 1 } }

test "pieces are placed one at a time, and never moved" {
  added = track_of(5, [(0, :climb), (1, :drop), (2, :drop)])
  expect who_may(under_way(), game => replace_track(edit game, added)) == ["bo"]

  tampered = each(
    track_of(5, [(0, :climb)]),
    track_of(5, [(0, :climb), (5, :drop)]),
    track_of(5, [(0, :climb), (5, :drop), (2, :drop)]),
    track_of(6, [(0, :climb), (1, :drop)]),
    track_of(5, [(0, :climb), (1, :drop), (2, :drop), (3, :climb)]),
  )
  expect who_may(under_way(), game => replace_track(edit game, tampered)) == []
}

test "the first turn's time runs from the start" {
  expect not allows(boarding(), "ann", db => {
    start(edit db)
    _ = db.games.update("G", game => { game.changed_at += each(-1ms, 1ms) })
  })
}

test "a piece is placed by the rider whose turn it is, until their time is up" {
  expect who_may(started(), game => place(edit game, 4, :climb)) == ["bo"]
  expect who_may(waited(599s), game => place(edit game, 4, :climb)) == ["bo"]
  expect who_may(waited(10m), game => place(edit game, 4, :climb)).has("")
  expect who_may(started(), game => { game.changed_at -= 10m }) == []
  expect who_may(started(), game => {
    place(edit game, 4, :climb)
    game.changed_at -= 10m
  }) == []
}

// The first of three rides ended this long ago, and these people have pressed Ready.
fn on_break(ago: Duration, ready_ids: List<Text>) -> State {
  var db = boarding(rides: 3)
  start(edit db)
  _ = db.games.update("G", game => {
    for at in 0..12 { place(edit game, at, :drop) }
    game.changed_at -= ago
    game.ready_ids = ready_ids
  })

  db
}

fn begin_next(edit game: Game) { game = game.next_ride(Moment.epoch()) }

test "a break lasts until everyone is ready or its time is up" {
  expect who_may(on_break(599s, []), begin_next) == []
  expect who_may(on_break(599s, ["ann"]), begin_next) == ["bo"]
  expect who_may(on_break(10m, []), begin_next).has("")
  expect who_may(on_break(1m, []), game => { game.changed_at -= 10m }) == []
}

test "people make themselves ready, for the whole of one break" {
  expect who_may(on_break(0s, []), game => game.ready_ids.push("bo")) == ["bo"]
  expect who_may(on_break(0s, []), game => game.ready_ids.push("cy")) == []
  expect who_may(on_break(0s, ["bo"]), game => game.ready_ids.clear()) == []
  expect who_may(each(boarding(), started()), game => game.ready_ids.push("bo")) == []
}

test "the next ride keeps the last, and has an empty track, the next seat and its full time" {
  fault = each(0..7)
  expect who_may(on_break(10m, ["ann"]), game => {
    begin_next(edit game)
    match fault {
      0 => game.earlier[0].play.missed_turns.push(3)
      1 => game.earlier[0].finished_at += 1ms
      2 => game.earlier.push(copy game.earlier[0])
      3 => place(edit game, 0, :climb)
      4 => game = game.started(1, Moment.epoch())
      5 => game.changed_at -= 1ms
      else => game.ready_ids.push("ann")
    }
  }) == []
}

test "a ride isn't left half built, and an earlier one never changes" {
  var db = on_break(10m, [])
  _ = db.games.update("G", game => {
    begin_next(edit game)
    game.changed_at -= 10m
  })

  expect who_may(db, game => game.earlier.clear()) == []
  expect who_may(db, game => game.earlier[0].play.missed_turns.push(3)) == []
  expect who_may(db, game => {
    game.earlier.push(copy game.earlier[0])
    game = game.started(1, Moment.epoch())
  }) == []
}

test "a piece comes from its rider's hand" {
  expect who_may(under_way(), game => place(edit game, 4, each(:climb, :flat, :steep_drop))) == []
}
