#!/usr/bin/env python3
# Does what test/many_games.py does, with the 5,000 rides in matches of six. The robots' pauses make
# that take two minutes, so the gate doesn't run it. Run `stet build`, and then this.
import pathlib, sys

sys.path.insert(0, str(pathlib.Path(__file__).resolve().parent.parent / "test"))
import many_games
from client import run_by_hand

with run_by_hand(port=8412):
    many_games.run([6] * 33 + [2])
