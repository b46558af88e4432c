#!/usr/bin/env python3
# Opens a data folder that was saved by the last build before there were matches. In it, Ann and Bo
# have a game that's finished, one that's half played and one that's boarding.
import pathlib, tarfile, time
from datetime import datetime
from client import Client, place_a_piece, running_server, start_game

FINISHED, HALF_PLAYED, BOARDING = "8FRJE3AX", "55K3KDVD", "TXEUSKFE"


def sign_in(name):
    client = Client()
    client.call("account/sign_in", email=f"{name}@example.com", password="a-password")
    return client


def stage(client, code):
    return client.call("games/find", code=code)["stage"]


# Returns the outcome. The saved turn may be long overdue, and is then left to the autopilot.
def play_out(people, code):
    while play := stage(people[0], code).get("in_play"):
        if datetime.fromisoformat(play["due"]).timestamp() < time.time() + 5:
            time.sleep(0.1)
            continue
        mover = people[play["seat_to_move"]]
        if own := stage(mover, code).get("in_play"):
            place_a_piece(mover, code, own)
    return stage(people[0], code)["finished"]


def offices(outcome):
    return [(it["offices"]["early"], it["offices"]["late"]) for it in outcome["standings"]]


with tarfile.open(pathlib.Path(__file__).parent / "data/before_matches.tar.gz") as saved:
    saved.extractall()

with running_server():
    ann, bo = people = [sign_in("ann"), sign_in("bo")]
    assert offices(stage(ann, FINISHED)["finished"]) == [(2, 11), (0, 10)]
    assert [(it["code"], it["total"]) for it in bo.call("home/past_games")] == [(FINISHED, 11)]

    # The page works out what each piece did from their order, their placers and the offices.
    finished = stage(ann, FINISHED)["finished"]
    assert [move["place"] for move in finished["track"]["moves"]] == list(reversed(range(12)))
    assert [turn["seat"] for turn in finished["turns"]] == [0, 1] * 6

    assert stage(ann, HALF_PLAYED)["in_play"]["hand"] == ["climb", "climb", "climb", "flat", "drop"]
    outcome = play_out(people, HALF_PLAYED)
    assert offices(outcome) == [(0, 8), (1, 11)]
    assert [turn["move"]["place"] for turn in outcome["turns"][:6]] == [11, 10, 9, 8, 7, 6]

    start_game(ann, BOARDING)
    play_out(people, BOARDING)
    assert ann.call("home/open_games") == []
    tally = ann.call("home/tally")
    assert (tally["rides"], tally["matches"]) == (3, 0)
    for code in [FINISHED, HALF_PLAYED, BOARDING]:
        game = ann.call("games/find", code=code)
        assert (game["setup"]["rides"], game["ride"], game["earlier"]) == (1, 0, [])
