#!/usr/bin/env python3
# Chromium slows a tab's timers once it has been hidden for a few minutes, which a scene's tabs don't
# do. So this leaves games in the background of a real one for six minutes, and times their titles.
# The gate doesn't run it. Run `stet build`, and then this.
import pathlib, sys, time

sys.path.insert(0, str(pathlib.Path(__file__).resolve().parent.parent / "test"))
from chromium import Chromium
from client import Client, host_game, joined, play_turns, run_by_hand, running_server, seen_in_play, start_game

HIDDEN_FOR, TOLD_WITHIN = 360, 20


def ready(person, code):
    person.call("breaks/ready", code=code, ride=0)


# Plays on, if need be, until this seat is to move.
def play_up_to(seat, people, code):
    play_turns(people, code, int(seen_in_play(people[0], code)["seat_to_move"] != seat))


# Each of these leaves Ann waiting at one kind of screen. It returns that screen's address, and what
# makes it her turn.
def in_the_lobby(people, code):
    return f"/games/{code}", lambda people: (start_game(people[0], code), play_up_to(0, people, code))


def in_a_ride(people, code):
    start_game(people[0], code)
    play_up_to(1, people, code)
    return f"/games/{code}", lambda people: play_turns(people, code, 1)


def in_a_break(people, code):
    start_game(people[0], code)
    play_turns(people, code, 12)
    ready(people[0], code)
    return f"/games/{code}", lambda people: (ready(people[1], code), play_up_to(0, people, code))


def at_an_earlier_ride(people, code):
    in_a_break(people, code)
    ready(people[1], code)
    play_up_to(1, people, code)
    return f"/games/{code}/rides/1", lambda people: play_turns(people, code, 1)


def run(browser, people):
    screens = [in_the_lobby, in_a_ride, in_a_break, at_an_earlier_ride] * 4
    games = [wait_at(people, host_game(people, rides=2)) for wait_at in screens]
    tabs = []
    for path, _ in games:
        tabs.append(browser.open_tab(path))
        tabs[-1].wait_for("h1")
    browser.open_tab("/account").wait_for("h1")
    assert all(tab.evaluate("document.hidden") for tab in tabs)
    time.sleep(HIDDEN_FOR)

    # The turns begin at moments that are spread over a minute, for each kind of screen.
    people = [Client(person.cookie) for person in people]
    start, began, delays = time.time(), {}, {}
    while len(delays) < len(tabs) and time.time() < start + 180:
        for number, (tab, (_, begin_turn)) in enumerate(zip(tabs, games)):
            if number not in began:
                assert tab.title() == "Monday"
                if time.time() >= start + 60 * number / len(tabs):
                    began[number] = time.time()
                    begin_turn(people)
            elif number not in delays and tab.title() == "Your turn · Monday":
                delays[number] = round(time.time() - began[number], 1)
        time.sleep(0.2)

    print("Told after", [delays.get(number) for number in range(len(tabs))], "seconds")
    assert len(delays) == len(tabs) and max(delays.values()) <= TOLD_WITHIN


with run_by_hand(port=8413), running_server():
    people = [joined("ann", "ann"), joined("bo", "bo")]
    with Chromium(people[0].cookie) as browser:
        run(browser, people)
