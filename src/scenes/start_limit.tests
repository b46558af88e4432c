// How many games one person can start.
import calls { Edit }
import tasks
import test_tabs { css }
import time
import server/scenarios { TestClient, checkpoint, kill, move_clock, start, wait }
import ../../share/setup { Setup }
import ../account { joined }
import ../helpers/screens { seat_names }
import ../helpers/tables { match_of, open_lobby, shown, start_among, start_call }
import ../lobby
import ../main { play }

with scenarios, test_tabs

const refusal = "You've started 200 games in the last 24 hours. Try again later."

// Turns last a day, so that the autopilot has little to do.
const slow_setup = Setup { ..Setup.usual("Monday"), pace: :nine_to_five }

fn start_games(people: [TestClient], count: Int) {
  for _ in 0..count { _ = start_among(people, slow_setup) }
}

fn set_clock(to: Str) {
  moment = time.parse(to) else panic("that isn't a time")
  move_clock(Duration.from_ms(moment.ms() - checkpoint().at))
}

test "a start counts for 24 hours, whether or not it's a rematch or the server restarts" {
  set_time_limit(5m)
  play(() => {
    (ann, bo) = (joined("ann"), joined("bo"))
    first = start_among([ann, bo], slow_setup)  // It's 09:00 on Monday.
    first.play_turns(12)
    set_clock("2027-03-01T10:00:00Z")
    rematch = ann.send(Server.lobby.rematch(first.code))
    bo.send(Server.lobby.join(rematch))
    ann.send(start_call(ann, rematch))
    start_games([ann, bo], 198)
    kill()
    start([])

    set_clock("2027-03-02T08:59:00Z")
    code = open_lobby([ann, bo], slow_setup).code
    waiting = shown(ann, code)
    tab = ann.open_tab("/games/{code}")
    tab.click("Deal and start")
    expect tab.is_visible(refusal) and seat_names(tab) == ["ann", "bo"]
    expect shown(ann, code) == waiting

    // If the refused start had counted, this would be refused too.
    set_clock("2027-03-02T09:01:00Z")
    wait(1s)
    tab.click("Deal and start")
    expect shown(bo, code).stage is :in_play(_)
    next = open_lobby([ann, bo], slow_setup)
    expect next.start() fails e and e.message == refusal
  })
}

test "someone at their limit still hosts, joins and plays, and a guest's start isn't counted" {
  set_time_limit(5m)
  play(() => {
    (ann, bo) = (joined("ann"), joined("bo"))
    start_games([bo, ann], 1)
    start_games([ann, bo], 200)
    next = open_lobby([ann, bo], slow_setup)
    expect next.start() fails e and e.message == refusal
    table = start_among([bo, ann], slow_setup)
    table.play_turns(12)
    expect shown(ann, table.code).stage is :finished(_)
  })
}

test "a match takes a start for each ride, all at once or not at all" {
  set_time_limit(5m)
  play(() => {
    (ann, bo) = (joined("ann"), joined("bo"))
    start_games([ann, bo], 198)
    table = open_lobby([ann, bo], match_of(3))
    waiting = shown(ann, table.code)
    tab = ann.open_tab("/games/{table.code}")
    tab.click("Deal and start")
    expect tab.is_visible("This match takes 3 of your 200 starts in 24 hours, and you have 2 left.")
    expect shown(ann, table.code) == waiting
    tab.close()

    _ = ann.send(Server.lobby.change_setup(table.code, Edit.of(match_of(3), match_of(2))))
    table.start()
    next = open_lobby([ann, bo], slow_setup)
    expect next.start() fails e and e.message == refusal
    table.play_turns(12)
    table.end_break()
    expect shown(bo, table.code).ride == 1 and table.seen_from(1).turns.is_empty()
  })
}

test "of three starts at once with one left, one goes through" {
  set_time_limit(5m)
  play(() => {
    (ann, bo) = (joined("ann"), joined("bo"))
    start_games([ann, bo], 199)
    codes = List.filled_by(3, _ => open_lobby([ann, bo], slow_setup).code)
    calls = codes.map(code => start_call(ann, code))
    replies = tasks.map_index(3, i => ann.post_call(calls[i]))
    expect replies.count(reply => reply.contains(refusal)) == 2
    expect codes.map(code => shown(bo, code).stage is :in_play(_))
      == replies.map(reply => reply.status() == 200)
  })
}
