# What the scripts share: starting the built server, and calling it as the page would.
import contextlib, http.client, json, os, pathlib, re, subprocess, tempfile, time, uuid

CHANGES = {"steep_climb": -2, "climb": -1, "flat": 0, "drop": 1, "steep_drop": 2}
BUILDINGS = "clock steps mast dome wedge tank spire twins bullet works pyramid crown".split()
TOWER_NAMES = ["Overtime Clock"] + [building.title() for building in BUILDINGS[1:]]


def logged(pattern):
    for _ in range(1200):
        with open("server.log") as log:
            if found := re.search(pattern, log.read()):
                return found
        time.sleep(0.05)
    raise TimeoutError(pattern)


# The server is killed at the block's end, as if it had crashed. Its data stays for the next one.
@contextlib.contextmanager
def running_server():
    with open("server.log", "w") as log:
        settings = {**os.environ, "SMTP": "log", "DATA": "data"}
        server = subprocess.Popen(os.environ["PROGRAM"], env=settings, stdout=log, stderr=log)
    try:
        logged("ready")
        yield
    finally:
        server.kill()
        server.wait()


# Gives a script in slow/ what `stet test` gives one in test/: a program, a port and an empty folder.
@contextlib.contextmanager
def run_by_hand(port):
    os.environ.setdefault("PROGRAM", str(pathlib.Path(__file__).resolve().parent.parent / "tmp/main"))
    os.environ.setdefault("PORT", str(port))
    with tempfile.TemporaryDirectory() as folder:
        os.chdir(folder)
        yield


class Client:
    def __init__(self, cookie=""):
        self.cookie = cookie
        self.connection = http.client.HTTPConnection("127.0.0.1", int(os.environ["PORT"]))

    def call(self, export, status=200, **arguments):
        headers = {
            "content-type": "application/json",
            "cookie": self.cookie,
            "idempotency-key": str(uuid.uuid4()),
        }
        self.connection.request("POST", f"/_calls/{export}", json.dumps(arguments).encode(), headers)
        reply = self.connection.getresponse()
        body = reply.read()
        assert reply.status == status, (export, reply.status, body)
        self.cookie = reply.getheader("set-cookie", self.cookie).split(";")[0]
        return json.loads(body)


def joined(mailbox, name):
    client = Client()
    account = {"name": name, "email": f"{mailbox}@example.com", "password": "a-password"}
    client.call("account/join", **account, code=None)
    code = logged(rf'to "{mailbox}@.*\n(?:.*\n)*?.*mail: +([\w-]+)\n')[1]
    client.call("account/join", **account, code=code)
    return client


# Returns the code of a game that has these people in its seats, and then the robots, at a day a turn.
def host_game(people, title="Monday", towers=TOWER_NAMES, robots=0, **settings):
    row = [{"building": building, "name": name} for building, name in zip(BUILDINGS, towers)]
    setup = {"title": title, "towers": row, "launch_speed": 5, "pace": "nine_to_five", **settings}
    code = people[0].call("lobby/create", setup=setup)
    for guest in people[1:]:
        guest.call("lobby/join", code=code)
    for _ in range(robots):
        people[0].call("lobby/add_robot", code=code)
    return code


def start_game(host, code, status=200):
    seats = host.call("games/find", code=code)["seats"]
    return host.call("lobby/start", status, code=code, riders=[seat["rider"] for seat in seats])


def seen_in_play(client, code):
    return client.call("games/find", code=code)["stage"]["in_play"]


def play_turns(people, code, count):
    for _ in range(count):
        mover = people[seen_in_play(people[0], code)["seat_to_move"]]
        place_a_piece(mover, code, seen_in_play(mover, code))


def speed_at(track, place):
    moves = [move for move in track["moves"] if move["place"] <= place]
    return track["launch_speed"] + sum(CHANGES[move["piece"]] for move in moves)


# If the fastest piece doesn't fit at the last empty tower, nothing fits anywhere.
def place_a_piece(client, code, play):
    track = play["track"]
    place = max(set(range(12)) - {move["place"] for move in track["moves"]})
    piece = max(play["hand"], key=CHANGES.get)
    if any(speed_at(track, later) + CHANGES[piece] < 1 for later in range(place, 12)):
        piece = "flat"
    move = {"place": place, "piece": piece}
    client.call("turns/place", code=code, turn=play["pieces_placed"], move=move)
