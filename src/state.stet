// What the server saves. Rows are held in memory, and each change is synced to a log on disk before
// the reply is sent.
import server/members
import server/private_rows { Private }
import server/saved_state
import server/store
import ./dealer { Deal }
import ./game { Game }
import ./rules

// A form shows the message that follows the `where`.
pub type UserName = Text
  where not it.is_blank() and it.char_count() <= 30, "Enter a name of up to 30 characters."

// By user id. Show these to others, and not email addresses.
pub type Names = store.Table<Text, UserName>

// By code, ride and seat.
pub type Deals = store.Table<(Text, Int, Int), Private<Deal>>

pub data GameIndexes {
  waiting_host: store.Index<Text>,
  open_for: store.Index<Text>,
  finished_for: store.Index<(Text, Moment)>,  // This is when its latest finished ride ended.
  ridden_by: store.Index<Text>,  // These are the same games, in an index that a proof can count by.
  turn_due: store.Due,
  rematch_of: store.Index<Text>,
}

pub GameIndexes is store.Indexes<Text, Game> {
  fn add_keys(edit self, _code: Text, game: Game) {
    claim every id: Text {
      @open_for.has(id)
          == ((old @open_for).has(id) or (game.has_person(id) and not game.is_finished()))
        and @ridden_by.has(id)
          == ((old @ridden_by).has(id) or (game.has_person(id) and game.rides_finished() > 0))
    }

    if not game.has_started() { @waiting_host.add(game.host_id) }
    (is_open, finished) = (not game.is_finished(), game.rides_finished())
    for seat, rider in game.riders {
      invariant every id: Text {
        @open_for.has(id)
            == ((old @open_for).has(id)
              or (game.riders[..seat].has(:person(id)) and not game.is_finished()))
          and @ridden_by.has(id)
            == ((old @ridden_by).has(id)
              or (game.riders[..seat].has(:person(id)) and game.rides_finished() > 0))
      }

      :person(id) = rider else continue
      if is_open { @open_for.add(id) }
      if finished > 0 {
        @finished_for.add((id, game.finished_at(finished - 1)))
        @ridden_by.add(id)
      }
    }

    @turn_due.add(game.due())
    if game.rematch_of is some(code) { @rematch_of.add_unique(code) }
  }
}

pub type State {
  pub names: Names = store.Table(),
  pub games: store.Table<Text, Game, store.InMemory, GameIndexes> = store.Table(),  // by code
  pub deals: Deals = store.Table(),
  pub starts: store.Table<(Text, Moment, Text, Int), ()> = store.Table(),  // host, time, code, ride
}

// Before there were matches, these keys had no ride.
pub State is store.Tables {
  deals as store.key_version(2, by: deal_of_only_ride)
  starts as store.key_version(2, by: start_of_only_ride)
}

fn deal_of_only_ride(was: (Text, Int)) -> (Text, Int, Int)? { (was.0, 0, was.1) }

fn start_of_only_ride(was: (Text, Moment, Text)) -> (Text, Moment, Text, Int)? {
  (was.0, was.1, was.2, 0)
}

pub const database = saved_state.Database<State>.new()

// Users sign in with an email address that they've shown is theirs. Their session is in a cookie.
pub const store_options: saved_state.Options = saved_state.Options {
  members: members.Options { token_transport: :cookie, names: :confirmed_emails },
}

pub State is saved_state.Stored {
  keeps_members = true
  keeps_jobs = true

  // This runs after every change, whichever mutation, job or sign-up made it. If a rule is broken,
  // nothing is saved. Each `proved require` also shows that no mutation or job can break that rule.
  fn rules(before: State, after: State, edit tx: saved_state.Tx) {
    State { names, games, deals, starts } = after

    only_own_name = names.all_changes(before.names, (user_id, _, _) => user_id == tx.user_id)
    kept_only_own_name = tx.keeps_rule("nobody sets someone else's name", only_own_name)
    proved require kept_only_own_name

    true_hosts = games.all_changes(before.games, (_, was, next) => {
      rules.is_hosted_by_its_maker(was, next, tx.user_id)
    })

    kept_true_hosts = tx.keeps_rule("a game's host is whoever made it", true_hosts)
    proved require kept_true_hosts

    run_by_host = games.all_changes(before.games, (_, was, next) => {
      rules.is_run_by_host(was, next, tx.user_id)
    })

    kept_run_by_host =
      tx.keeps_rule("only the host sets a game up, starts it or calls it off", run_by_host)
    proved require kept_run_by_host

    fair_seating = games.all_changes(before.games, (_, was, next) => {
      rules.seats_only_the_willing(was, next, tx.user_id)
        and rules.unseats_only_by_right(was, next, tx.user_id)
    })

    kept_fair_seating =
      tx.keeps_rule("people seat themselves, and only the host unseats another", fair_seating)
    proved require kept_fair_seating

    host_stays =
      games.all_changes(before.games, (_, was, next) => rules.keeps_its_host_seated(was, next))
    kept_host_stays = tx.keeps_rule("the host keeps a seat", host_stays)
    proved require kept_host_stays

    stays_barred = games.all_changes(before.games, (_, was, next) => {
      rules.bars_whoever_is_removed(was, next, tx.user_id)
    })

    kept_stays_barred =
      tx.keeps_rule("whoever is removed is barred, and stays barred", stays_barred)
    proved require kept_stays_barred

    stays_fixed =
      games.all_changes(before.games, (_, was, next) => rules.keeps_its_line_up(was, next))
    kept_stays_fixed =
      tx.keeps_rule("a game that has started keeps its towers, settings and riders", stays_fixed)
    proved require kept_stays_fixed

    dealt_once = deals.all_changes(before.deals, ((code, _, _), was, _) => {
      was is none and rules.is_start(before.games.get(code), games.get(code))
    })

    kept_dealt_once =
      tx.keeps_rule("offices and hands are dealt at the start, and never change", dealt_once)
    proved require kept_dealt_once

    own_offices = games.all_changes(before.games, (code, was, next) => {
      not rules.is_start(was, next) or rules.has_separate_offices(after, code)
    })

    kept_own_offices =
      tx.keeps_rule("each rider is dealt two offices that nobody else has", own_offices)
    proved require kept_own_offices

    full_hands = games.all_changes(before.games, (code, was, next) => {
      not rules.is_start(was, next) or rules.has_full_hands(after, code)
    })

    kept_full_hands = tx.keeps_rule("each rider is dealt a full hand", full_hands)
    proved require kept_full_hands

    all_counted = games.all_changes(before.games, (code, was, next) => {
      not rules.is_start(was, next) or rules.has_every_ride_counted(after, code, tx.now)
    })

    kept_all_counted =
      tx.keeps_rule("a start counts against the host, once for each ride", all_counted)
    proved require kept_all_counted

    only_starts = starts.all_changes(before.starts, ((host_id, at, code, ride), was, _) => {
      was is none
        and at == tx.now
        and games.get(code) is some(game)
        and game.host_id == host_id
        and 0 <= ride < game.setup.rides
        and rules.is_start(before.games.get(code), games.get(code))
    })

    kept_only_starts = tx.keeps_rule("nothing else counts, and no start is forgotten", only_starts)
    proved require kept_only_starts

    within_limit = games.all_changes(before.games, (code, was, next) => {
      not rules.is_start(was, next) or rules.is_within_hosts_limit(after, code, tx.now)
    })

    kept_within_limit = tx.keeps_rule("nobody makes more than 200 starts in 24 hours", within_limit)
    proved require kept_within_limit

    rides_stay = games.all_changes(before.games, (_, was, next) => rules.keeps_its_rides(was, next))
    kept_rides_stay =
      tx.keeps_rule("a ride only follows one that's complete, which is kept", rides_stay)
    proved require kept_rides_stay

    goes_round =
      games.all_changes(before.games, (_, was, next) => rules.passes_the_first_turn_on(was, next))
    kept_goes_round = tx.keeps_rule("each ride begins one seat further round", goes_round)
    proved require kept_goes_round

    full_break = games.all_changes(before.games, (_, was, next) => {
      rules.waits_out_the_break(was, next, tx.user_id, tx.now)
    })

    kept_full_break =
      tx.keeps_rule("a break lasts until everyone is ready or its time is up", full_break)
    proved require kept_full_break

    own_ready = games.all_changes(before.games, (_, was, next) => {
      rules.readies_only_the_willing(was, next, tx.user_id)
    })

    kept_own_ready =
      tx.keeps_rule("people make themselves ready, for the whole of one break", own_ready)
    proved require kept_own_ready

    only_grows =
      games.all_changes(before.games, (_, was, next) => rules.only_adds_a_piece(was, next))
    kept_only_grows = tx.keeps_rule("pieces are placed one at a time, and never moved", only_grows)
    proved require kept_only_grows

    timed_from_start =
      games.all_changes(before.games, (_, was, next) => rules.starts_the_clock(was, next, tx.now))
    kept_timed_from_start =
      tx.keeps_rule("the first turn's time runs from the ride's start", timed_from_start)
    proved require kept_timed_from_start

    in_turn = games.all_changes(
      before.games,
      (_, was, next) => rules.is_placed_in_turn(was, next, tx.user_id, tx.now),
    )
    kept_in_turn = tx.keeps_rule(
      "a piece is placed by the rider whose turn it is, until their time is up",
      in_turn,
    )
    proved require kept_in_turn

    from_hand = games.all_changes(before.games, (code, was, next) => {
      move = rules.new_move(was, next) else return true
      rules.is_held_by_mover(before, code, move.piece)
    })

    kept_from_hand = tx.keeps_rule("a piece comes from its rider's hand", from_hand)
    proved require kept_from_hand
  }
}
