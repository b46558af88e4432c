#!/usr/bin/env python3
# Plays 5,000 games of six through the built server, with Ann in every one. Her home screen's
# queries then have to give the right count within a second, before and after a restart.
# Each host starts as many as a day allows, and is still refused one more after the restart.
import heapq, time
from collections import Counter
from concurrent.futures import ThreadPoolExecutor
from client import Client, host_game, joined, place_a_piece, running_server, speed_at, start_game

HOSTS = 25
SETTINGS = {"towers": ["W" * 20] * 12, "launch_speed": 9}


# Returns their cookie. Everyone has the same long name, which is the most work to show.
def join(mailbox):
    return joined(mailbox, "É" * 30).cookie


def totals(outcome):
    return [
        sum(speed_at(outcome["track"], place) for place in standing["offices"].values())
        for standing in outcome["standings"]
    ]


# What a finished game adds to Ann's counts.
def anns_tally(outcomes):
    rides = [totals(outcome) for outcome in outcomes]
    wins = [sum(ride[seat] == min(ride) for ride in rides) for seat in range(6)]
    scores = [(sum(ride[seat] for ride in rides), -wins[seat]) for seat in range(6)]
    matches = int(len(rides) > 1)
    match_wins = matches * (scores[1] == min(scores))
    return Counter(wins=wins[1], rides=len(rides), match_wins=match_wins, matches=matches)


# The host has the first seat, Ann the second, and robots the rest. Returns Ann's counts.
def play_games(host_cookie, ann_cookie, ride_counts):
    host, ann = people = [Client(host_cookie), Client(ann_cookie)]
    waiting, tally = [], Counter()
    for rides in ride_counts:
        code = host_game(people, robots=4, rides=rides, **SETTINGS)
        start_game(host, code)
        waiting.append((0, code))

    while waiting:
        wake_at, code = heapq.heappop(waiting)
        time.sleep(max(0, wake_at - time.time()))
        game = host.call("games/find", code=code)
        stage = game["stage"]
        if outcome := stage.get("finished"):
            tally += anns_tally(game["earlier"] + [outcome])
        elif "on_break" in stage:
            for person in people:
                person.call("breaks/ready", code=code, ride=game["ride"])
            heapq.heappush(waiting, (time.time(), code))
        elif (seat := stage["in_play"]["seat_to_move"]) < 2:
            own = stage if seat == 0 else ann.call("games/find", code=code)["stage"]
            place_a_piece(people[seat], code, own["in_play"])
            heapq.heappush(waiting, (time.time(), code))
        else:
            heapq.heappush(waiting, (time.time() + 2.1 * (6 - seat), code))
    return tally


def check_home_screen(cookie, tally):
    ann, began = Client(cookie), time.time()
    assert ann.call("home/open_games") == []
    assert len(ann.call("home/past_games")) == 50
    assert Counter(ann.call("home/tally")) == tally and tally["rides"] == 5000
    seconds = time.time() - began
    print(f"{dict(tally)}, in {seconds:.3f} s")
    assert seconds < 1


def check_limit(cookie):
    host = Client(cookie)
    refusal = start_game(host, host_game([host], robots=1, **SETTINGS), status=400)
    assert refusal["message"].startswith("You've started 200 games"), refusal


# Each host starts a game for each of these numbers of rides, which add up to 200.
def run(ride_counts):
    with running_server():
        ann = join("ann")
        hosts = [join(f"host{number}") for number in range(HOSTS)]
        with ThreadPoolExecutor(HOSTS) as pool:
            tally = sum(pool.map(lambda host: play_games(host, ann, ride_counts), hosts), Counter())
        check_home_screen(ann, tally)

    with running_server():
        check_home_screen(ann, tally)
        check_limit(hosts[0])


if __name__ == "__main__":
    run([1] * 200)
