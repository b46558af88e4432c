#!/usr/bin/env python3
# A page's text can be in the right order and still be drawn backwards, which a scene can't see. So
# this asks Chromium where it drew each letter.
import json
from chromium import Chromium
from client import TOWER_NAMES, host_game, joined, logged, play_turns, seen_in_play, start_game, start_server

# For each match of a selector, this lists its letters in the order that they're drawn: by line, and
# then from left to right.
DRAWN = """
selector => [...document.querySelectorAll(selector)].map(element => {
  const walker = document.createTreeWalker(element, NodeFilter.SHOW_TEXT), letters = []
  for (let node; node = walker.nextNode(); ) {
    for (let at = 0; at < node.length; at++) {
      const range = new Range()
      range.setStart(node, at)
      range.setEnd(node, at + 1)
      const box = range.getBoundingClientRect()
      if (box.width > 0) letters.push({ letter: node.data[at], box })
    }
  }
  letters.sort((a, b) => Math.abs(a.box.y - b.box.y) > 8 ? a.box.y - b.box.y : a.box.x - b.box.x)
  return letters.map(it => it.letter).join("")
})
"""


def drawn(tab, selector):
    tab.wait_for(selector)
    return tab.evaluate(f"({DRAWN})({json.dumps(selector)})")


# Returns the code of a finished game, which the second rider began with a drop at tower 1.
def game_opened_with_a_drop(people):
    while True:
        code = host_game(people)
        start_game(people[0], code)
        seen = seen_in_play(people[1], code)
        if seen["seat_to_move"] == 1 and "drop" in seen["hand"]:
            people[1].call("turns/place", code=code, turn=0, move={"place": 0, "piece": "drop"})
            play_turns(people, code, 11)
            return code


def check_a_riders_name(browser, ann):
    names = ["bo\u202e", "bo\u202b", "bo\u2067", "\u2069bo\u202e", "דנה"]
    for number, name in enumerate(names):
        tab = browser.open_tab(f"/games/{game_opened_with_a_drop([ann, joined(f'bo{number}', name)])}")
        shown = name[::-1] if name == "דנה" else "bo"
        lines = drawn(tab, ".turn-log li:last-child :is(p, .effect)")
        assert lines == [
            f"{shown} placed a drop at Overtime Clock (1).",
            f"Your total 10 → 12. {shown}'s total 10 → 12.",
        ], (name, lines)


def check_a_game_and_a_tower(browser, ann):
    people = [ann, joined("cy", "cy")]
    code = host_game(people, "Mon\u202e", TOWER_NAMES[:11] + ["Crown\u202e"], rides=2)
    start_game(ann, code)
    play_turns(people, code, 12)
    tab = browser.open_tab(f"/games/{code}")
    assert drawn(tab, ".caption") == ["Mon · Ride 1 of 2"]
    assert drawn(tab, ".turn-log li:last-child p")[0].endswith(" at Crown (12).")
    assert drawn(browser.open_tab("/"), ".row-link")[0] == "Mon, ride 1 of 2"


server = start_server()
try:
    logged("ready")
    ann = joined("ann", "ann")
    with Chromium(ann.cookie) as browser:
        check_a_riders_name(browser, ann)
        check_a_game_and_a_tower(browser, ann)
finally:
    server.kill()
