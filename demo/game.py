"""A toy game on three servers, whose players keep playing, to try the recall on.

    python3 demo/game.py FOLDER

It writes FOLDER/servers.json and FOLDER/copies.json, and stops by itself after five minutes.
"""
import collections
import http.server
import json
import math
import pathlib
import random
import sys
import threading
import time

SERVERS = ["eu", "us", "asia"]
NAMES = ["ann", "bob", "cy", "dee", "eli", "fay"]
MATERIALS = ["starmetal", "iron", "leather"]
# What each material is refined into, how many units that takes, and how many it makes.
RECIPES = {"starmetal": ("ingot", 2, 1), "iron": ("ingot", 3, 2), "ingot": ("wire", 1, 4), "leather": ("strap", 1, 2),
           "sword": ("scrap", 1, 3)}
STACKABLE = {*MATERIALS, *(item for item, _, _ in RECIPES.values())}
TOKEN = "demo"

# Every unit knows whether it's traced, so a test can tell what a recall really took. A stack's traced units stand
# for their copies together, so it doesn't matter which of them carries how many.
Unit = collections.namedtuple("Unit", "item is_traced copies made_of", defaults=[False, 0, ()])


def carrying(units, copies):
    """Returns the units, with the traced ones standing for that many copies."""
    traced = [Unit(unit.item, True, 0) for unit in units if unit.is_traced]
    if traced:
        traced[0] = traced[0]._replace(copies=copies)
    return traced + [unit for unit in units if not unit.is_traced]


def divide(units, count, traced_first=False):
    """Returns the units that leave, and those that stay."""
    units = sorted(units, key=lambda unit: unit.is_traced != traced_first)
    leaving, staying = units[:count], units[count:]
    copies = sum(unit.copies for unit in units)
    if not copies or not staying:
        return leaving, staying
    share = copies * sum(unit.is_traced for unit in leaving) // sum(unit.is_traced for unit in units)
    return carrying(leaving, share), carrying(staying, copies - share)


def refined(units, item, made):
    traced = made * sum(unit.is_traced for unit in units) // len(units)
    _, needed = divide(units, len(units) - math.ceil(traced * len(units) / made))
    return carrying([Unit(item, i < traced) for i in range(made)], sum(unit.copies for unit in needed))


class Listener(http.server.ThreadingHTTPServer):
    request_queue_size = 128

    def handle_error(self, *request):
        # An interrupted recall hangs up on the calls that it has under way.
        if not isinstance(sys.exc_info()[1], ConnectionError):
            super().handle_error(*request)


class Handler(http.server.BaseHTTPRequestHandler):
    protocol_version = "HTTP/1.1"
    disable_nagle_algorithm = True

    def respond(self):
        body = json.loads(self.rfile.read(int(self.headers.get("Content-Length", 0))) or "null")
        status, text = 401, ""
        if self.headers.get("Authorization") == f"Bearer {TOKEN}":
            with self.server.game.lock:
                status, text = self.server.game.answer(self.server.name, self.command, self.path, body)
        self.send_response(status)
        if status != 204:
            self.send_header("Content-Length", str(len(text.encode())))
        self.end_headers()
        self.wfile.write(text.encode())

    do_GET = do_PUT = do_DELETE = respond

    def log_message(self, *_):
        pass


class Game:
    def __init__(self, players=len(NAMES), seed=1, servers=SERVERS, page_size=5000):
        self.servers, self.page_size = servers, page_size
        self.random = random.Random(seed)
        self.players = [NAMES[i] if i < len(NAMES) else f"player{i}" for i in range(players)]
        self.lock = threading.Lock()
        self.bags = collections.defaultdict(dict)  # (server, holder) -> stack -> units
        self.histories = {server: [] for server in servers}
        self.last_events = collections.Counter()
        self.in_transit = collections.deque()
        self.known_copies = []
        self.destroyed = []
        self.freezes = {}  # id -> (server, holder)
        self.frozen_until = {}  # (server, holder) -> (id, time)
        self.released = set()
        self.removals = set()

    def put(self, server, slot, units):
        self.bags[server, slot["holder"]].setdefault(slot["stack"], []).extend(units)
        self.last_events[server, slot["holder"]] = len(self.histories[server]) + 1

    def pull(self, server, slot, count, traced_first=False):
        bag = self.bags[server, slot["holder"]]
        leaving, staying = divide(bag.pop(slot["stack"]), count, traced_first)
        if staying:
            bag[slot["stack"]] = staying
        self.last_events[server, slot["holder"]] = len(self.histories[server]) + 1
        return leaving

    def play(self, server, event, copies=0):
        number = len(self.histories[server]) + 1
        kind = event["type"]
        if kind == "gain":
            honest = event["count"] - copies
            self.put(server, event["to"], [Unit(event["item"], True, 1)] * copies + [Unit(event["item"])] * honest)
            if copies:
                self.known_copies.append({"server": server, "event": number, "item": event["item"], "copies": copies})
        elif kind == "move":
            self.put(server, event["to"], self.pull(server, event["from"], event["count"]))
        elif kind == "use":
            self.pull(server, event["from"], event["count"])
        elif kind == "craft":
            parts = [self.pull(server, each["from"], each["count"]) for each in event["ingredients"]]
            self.put(server, event["to"], [Unit(event["item"], made_of=parts)])
        elif kind == "refine":
            units = self.pull(server, event["from"], event["count"])
            self.put(server, event["to"], refined(units, event["item"], event["made"]))
        elif kind == "send":
            units = self.pull(server, event["from"], event["count"])
            self.in_transit.append((event["server"], {"server": server, "event": number}, units))
        elif kind == "receive":
            self.put(server, event["to"], self.in_transit.popleft()[2])
        elif kind == "remove":
            self.destroyed += self.pull(server, event["from"], event["count"], traced_first=True)
        elif kind == "dismantle":
            piece = self.pull(server, event["from"], 1)[0]
            parts = list(piece.made_of)
            for refund in event["refunds"]:
                returned, parts[refund["ingredient"]] = divide(parts[refund["ingredient"]], refund["count"])
                self.put(server, refund["to"], returned)
            self.destroyed += [unit for part in parts for unit in part]
        self.histories[server].append(json.dumps({"number": number, **event}))

    def freeze_on(self, server, holder):
        freeze, until = self.frozen_until.get((server, holder), (None, 0))
        return freeze if time.monotonic() < until and freeze not in self.released else None

    def slot(self, server, holder, item):
        return {"holder": holder, "stack": item if item in STACKABLE else f"s{len(self.histories[server])}"}

    def take_turn(self, duplication_chance=0.0):
        pick = self.random.choice
        server = self.in_transit[0][0] if self.in_transit else pick(self.servers)
        holder, other = pick(self.players), pick(self.players)
        if self.freeze_on(server, holder) or self.freeze_on(server, other):
            return
        if self.in_transit:
            _, sent, units = self.in_transit[0]
            to = self.slot(server, holder, units[0].item)
            return self.play(server, dict(type="receive", sent=sent, to=to, item=units[0].item, count=len(units)))

        bag = self.bags[server, holder]
        kind = pick(["gain", "gain", "move", "move", "move", "use", "craft", "refine", "send"]) if bag else "gain"
        if kind == "gain":
            is_bug = self.random.random() < duplication_chance
            item, count = "starmetal" if is_bug else pick(MATERIALS), self.random.randint(1, 9)
            gain = dict(type="gain", to=self.slot(server, holder, item), item=item, count=count)
            return self.play(server, gain, copies=count if is_bug else 0)

        stacks = self.random.sample(list(bag), min(len(bag), 2))
        taken = [{"from": {"holder": holder, "stack": stack}, "count": self.random.randint(1, len(bag[stack]))}
                 for stack in stacks]
        if kind == "craft":
            item = pick(["sword", "shield", "helm"])
            self.play(server, dict(type=kind, ingredients=taken, to=self.slot(server, holder, item), item=item))
        elif kind == "refine":
            item, needs, makes = RECIPES.get(bag[stacks[0]][0].item, (None, 1, 0))
            batches = taken[0]["count"] // needs
            if item and batches:
                taken[0]["count"] = batches * needs
                to = self.slot(server, holder, item)
                self.play(server, dict(type=kind, **taken[0], to=to, item=item, made=batches * makes))
        elif kind == "move":
            self.play(server, dict(type=kind, **taken[0], to=self.slot(server, other, bag[stacks[0]][0].item)))
        elif kind == "send":
            self.play(server, dict(type=kind, **taken[0], server=pick([s for s in self.servers if s != server])))
        else:
            self.play(server, dict(type=kind, **taken[0]))

    def answer(self, server, method, path, body):
        """Returns a status and a body."""
        if method == "GET" and path.startswith("/history?after="):
            after, history = int(path.partition("=")[2]), self.histories[server]
            events = ",".join(history[after:after + self.page_size])
            return 200, f'{{"server":"{server}","head":{len(history)},"events":[{events}]}}'
        match [method, *path.split("/")[1:]]:
            case ["PUT", "freezes", freeze]:
                owner = (server, body["holder"])
                if freeze not in self.freezes and not self.freeze_on(*owner):
                    self.freezes[freeze] = owner
                    self.frozen_until[owner] = (freeze, time.monotonic() + body["seconds"])
                if self.freeze_on(*owner) != freeze:
                    return 409, ""
                stacks = [dict(stack=name, item=units[0].item, count=len(units))
                          for name, units in self.bags[owner].items()]
                return 200, json.dumps(dict(last_event=self.last_events[owner], stacks=stacks))
            case ["PUT", "freezes", freeze, "removal"]:
                if freeze not in self.removals:
                    if freeze not in self.freezes or self.freeze_on(*self.freezes[freeze]) != freeze:
                        return 409, ""
                    self.removals.add(freeze)
                    for step in body["steps"]:
                        self.play(server, step)
                return 204, ""
            case ["DELETE", "freezes", freeze]:
                self.released.add(freeze)
                return 204, ""
        return 404, ""

    def open(self, folder, handler_class=Handler, listener_class=Listener):
        """Starts the servers in the background, and writes the recall's two files."""
        addresses = {}
        for server in self.servers:
            listener = listener_class(("127.0.0.1", 0), handler_class)
            listener.game, listener.name = self, server
            addresses[server] = f"http://127.0.0.1:{listener.server_port}"
            threading.Thread(target=listener.serve_forever, daemon=True).start()

        folder = pathlib.Path(folder)
        folder.mkdir(parents=True, exist_ok=True)
        (folder / "servers.json").write_text(json.dumps(addresses, indent=2))
        (folder / "copies.json").write_text(json.dumps(self.known_copies, indent=2))

    def start_players(self):
        threading.Thread(target=self.keep_playing, daemon=True).start()

    def keep_playing(self):
        while True:
            time.sleep(0.1 / min(len(self.players), 100))
            with self.lock:
                self.take_turn()


if __name__ == "__main__":
    game = Game()
    for _ in range(400):
        game.take_turn(duplication_chance=0.15)
    game.open(sys.argv[1])
    game.start_players()
    time.sleep(300)
