#!/usr/bin/env python3
# Chromium slows a tab's timers once it has been hidden for a few minutes, which a scene's tabs don't
# do. So this leaves games in the background of a real one for six minutes, and times their titles.
# The gate doesn't run it. Run `stet build`, and then this.
import os, pathlib, sys, tempfile, time

project = pathlib.Path(__file__).resolve().parent.parent
sys.path.insert(0, str(project / "test"))
from chromium import Chromium
from client import Client, host_game, joined, logged, play_turns, seen_in_play, start_game, start_server

HIDDEN_FOR, TOLD_WITHIN = 360, 20


# Returns the address of Ann's screen, and what Bo does that makes it her turn.
def bos_turn(people):
    code = host_game(people)
    start_game(people[0], code)
    play_turns(people, code, 1 - seen_in_play(people[0], code)["seat_to_move"])
    return f"/games/{code}", lambda people: play_turns(people, code, 1)


def run(browser, people):
    games = [bos_turn(people) for _ in range(5)]
    tabs = []
    for path, _ in games:
        tabs.append(browser.open_tab(path))
        tabs[-1].wait_for("h1")
    browser.open_tab("/account").wait_for("h1")
    assert all(tab.evaluate("document.hidden") for tab in tabs)
    time.sleep(HIDDEN_FOR)

    # The turns begin at moments that are spread over a minute.
    people = [Client(person.cookie) for person in people]
    start, began, delays = time.time(), {}, {}
    while len(delays) < len(tabs) and time.time() < start + 180:
        for number, (tab, (_, begin_turn)) in enumerate(zip(tabs, games)):
            if number not in began:
                assert tab.title() == "Monday"
                if time.time() >= start + 60 * number / len(tabs):
                    began[number] = time.time()
                    begin_turn(people)
            elif number not in delays and tab.title() == "Your turn · Monday":
                delays[number] = round(time.time() - began[number], 1)
        time.sleep(0.2)

    print("Told after", [delays.get(number) for number in range(len(tabs))], "seconds")
    assert len(delays) == len(tabs) and max(delays.values()) <= TOLD_WITHIN


os.environ.setdefault("PROGRAM", str(project / "tmp/main"))
os.environ.setdefault("PORT", "8413")
with tempfile.TemporaryDirectory() as folder:
    os.chdir(folder)
    server = start_server()
    try:
        logged("ready")
        people = [joined("ann", "ann"), joined("bo", "bo")]
        with Chromium(people[0].cookie) as browser:
            run(browser, people)
    finally:
        server.kill()
