#!/usr/bin/env python3
# Does what test/many_games.py does, with the 5,000 rides in matches of six. The robots' pauses make
# that take two minutes, so the gate doesn't run it. Run `stet build`, and then this.
import os, pathlib, sys, tempfile

project = pathlib.Path(__file__).resolve().parent.parent
sys.path.insert(0, str(project / "test"))
import many_games

os.environ.setdefault("PROGRAM", str(project / "tmp/main"))
os.environ.setdefault("PORT", "8412")
with tempfile.TemporaryDirectory() as folder:
    os.chdir(folder)
    many_games.run([6] * 33 + [2])
