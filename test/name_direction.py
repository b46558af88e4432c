#!/usr/bin/env python3
# A page's text can be in the right order and still be drawn backwards, which a scene can't see. So
# this asks Chromium where it drew each letter.
import json, random
from chromium import Chromium
from client import TOWER_NAMES, host_game, joined, play_turns, running_server, seen_in_play, start_game

# This lists the letters that are drawn in the matches of a selector, a paragraph at a time and in the
# text's order. Each comes with how far across and how far down it is.
LETTERS = """
selector => {
  const paragraphs = new Map()
  for (const element of document.querySelectorAll(selector)) {
    const walker = document.createTreeWalker(element, NodeFilter.SHOW_TEXT)
    for (let node; node = walker.nextNode(); ) {
      let block = node.parentElement
      while (getComputedStyle(block).display == "inline") block = block.parentElement
      if (block.closest(".avatar, .axis, .sr-only")) continue
      if (!paragraphs.has(block)) paragraphs.set(block, [])
      for (let at = 0; at < node.length; at++) {
        const range = new Range()
        range.setStart(node, at)
        range.setEnd(node, at + 1)
        const box = range.getBoundingClientRect()
        if (box.width > 0) paragraphs.get(block).push([node.data[at], box.x, box.bottom])
      }
    }
  }
  return [...paragraphs.values()]
}
"""

# The title and what's in a field can't be measured where they are, so this draws them on the page.
COPY_UNMEASURED = """
for (const text of [document.title, ...[...document.querySelectorAll("input")].map(it => it.value)]) {
  document.body.appendChild(document.createElement("p")).textContent = text
}
"""


# Returns each line's letters in the text's order, with how far across each is drawn.
def lines_in(tab, selector):
    tab.wait_for(selector)
    lines = []
    for letters in tab.evaluate(f"({LETTERS})({json.dumps(selector)})"):
        for number, (letter, x, y) in enumerate(letters):
            if number == 0 or abs(y - letters[number - 1][2]) > 8:
                lines.append([])
            lines[-1].append((letter, x))
    return lines


def left_to_right(line):
    return "".join(letter for letter, _ in sorted(line, key=lambda drawn: drawn[1]))


def drawn(tab, selector):
    return [left_to_right(line) for line in lines_in(tab, selector)]


# Returns the code of a finished game, which the second rider began with a drop at tower 1.
def game_opened_with_a_drop(people):
    while True:
        code = host_game(people)
        start_game(people[0], code)
        seen = seen_in_play(people[1], code)
        if seen["seat_to_move"] == 1 and "drop" in seen["hand"]:
            people[1].call("turns/place", code=code, turn=0, move={"place": 0, "piece": "drop"})
            play_turns(people, code, 11)
            return code


def check_a_riders_name(browser, ann):
    names = ["bo\u202e", "bo\u202b", "bo\u2067", "\u2069bo\u202e", "דנה"]
    for number, name in enumerate(names):
        tab = browser.open_tab(f"/games/{game_opened_with_a_drop([ann, joined(f'bo{number}', name)])}")
        shown = name[::-1] if name == "דנה" else "bo"
        lines = drawn(tab, ".turn-log li:last-child :is(p, .effect)")
        assert lines == [
            f"{shown} placed a drop at Overtime Clock (1).",
            f"Your total 10 → 12. {shown}'s total 10 → 12.",
        ], (name, lines)


def check_a_game_and_a_tower(browser, ann):
    people = [ann, joined("cy", "cy")]
    code = host_game(people, "Mon\u202e", TOWER_NAMES[:11] + ["Crown\u202e"], rides=2)
    start_game(ann, code)
    play_turns(people, code, 12)
    tab = browser.open_tab(f"/games/{code}")
    assert drawn(tab, ".caption") == ["Mon · Ride 1 of 2"]
    assert drawn(tab, ".turn-log li:last-child p")[0].endswith(" at Crown (12).")
    assert drawn(browser.open_tab("/"), ".row-link")[0] == "Mon, ride 1 of 2"


# The names below have no ASCII in them, so any that's on the screen is one of the page's own words or
# figures. Each of those has to be drawn after all that comes before it, and before all that follows.
def check_order(tab):
    tab.evaluate(COPY_UNMEASURED)
    for line in lines_in(tab, "body"):
        for at, (letter, x) in enumerate(line):
            if "!" <= letter <= "~":
                is_in_place = all(it[1] <= x for it in line[:at]) and all(it[1] >= x for it in line[at:])
                assert is_in_place, (letter, left_to_right(line))
        if "דנה" in "".join(letter for letter, _ in line):
            assert "הנד" in left_to_right(line), left_to_right(line)


# Three riders, the game and every tower have this name.
def check_every_screen(browser, name, mailbox):
    people = [joined(f"{mailbox}-{seat}", name) for seat in range(3)]
    browser.sign_in(people[0].cookie)

    def check(path, showing, *clicks):
        tab = browser.open_tab(path)
        tab.wait_for(showing)
        for target, outcome in clicks:
            tab.click_until(target, outcome)
        check_order(tab)
        tab.close()

    check("/new", ".tower-editor")
    check(f"/games/{host_game(people[1:], name, [name] * 12)}", ".seat-name")
    code = host_game(people, name, [name] * 12, rides=2)
    game = f"/games/{code}"
    check(game, ".seat-name", (".list button", "dialog[open]"))
    start_game(people[0], code)
    for _ in people:
        piece = (".piece-card", ".hand [aria-pressed=true]")
        tower = (".tower-buttons button", ".tower-buttons [aria-pressed=true]")
        check(game, ".advice", piece, tower)
        check("/", ".game-status")
        play_turns(people, code, 1)

    play_turns(people, code, 9)
    people[0].call("breaks/ready", code=code, ride=0)
    check(game, ".break-bar")
    check("/", ".row-link")
    for person in people[1:]:
        person.call("breaks/ready", code=code, ride=0)
    play_turns(people, code, 12)
    people[1].call("lobby/rematch", code=code)
    check(game, ".standings")
    check(f"{game}/rides/1", ".standings", ("main > header > button", ".running-totals"))


# These are every character that sets a direction or ends a paragraph, and some letters and digits.
CONTROLS = "\u061c\u200e\u200f\u202a\u202b\u202c\u202d\u202e\u2066\u2067\u2068\u2069"
PARTS = [*CONTROLS, *"\n\r\x1c\x1d\x1e\x85\u2029", "דנה", "سلم", "٣", "é"]


def odd_names():
    lots = random.Random(0)
    mixed = ["é" + "".join(lots.choices(PARTS, k=6)) for _ in range(3)]
    return ["דנה", "سلم", "é\u200f", "é\u202e", "\u2069é\u202e", "דנה\u2067", "דנה\u2029דנה", *mixed]


with running_server():
    ann = joined("ann", "ann")
    with Chromium(ann.cookie) as browser:
        check_a_riders_name(browser, ann)
        check_a_game_and_a_tower(browser, ann)
        for number, name in enumerate(odd_names()):
            check_every_screen(browser, name, f"rider{number}")
