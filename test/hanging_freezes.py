#!/usr/bin/env -S python3 -B
# One server holds every freeze's connection open and never answers, while its other requests work.
# On another, Ann hands her copies to Bob just before her freeze.
import json
import threading
import time

from harness import Game, demo, recall, slot

ANN, BOB = slot("ann"), slot("bob", "b")
unanswered = {}  # id -> holder


class DodgingGame(Game):
    def answer(self, server, method, path, body):
        if method == "PUT" and not self.freezes:
            self.move(ANN, 4, BOB)
        if path.endswith("/removal"):
            self.removed_at = time.monotonic()
        return super().answer(server, method, path, body)


class HangingHandler(demo.Handler):
    def do_PUT(self):
        if self.server.name != "us":
            return self.respond()
        body = json.loads(self.rfile.read(int(self.headers["Content-Length"])))
        unanswered[self.path.split("/")[2]] = body["holder"]
        threading.Event().wait()


game = DodgingGame()
game.gain(ANN, 4, copies=4)
for i in range(80):
    game.gain(slot(f"player{i}"), 1, copies=1, server="us")
game.open(".", HangingHandler)

started = time.monotonic()
account = json.loads(recall("--json", "--rounds", "2", exit_code=1, timeout=200))
print(f"{len(unanswered)} freezes hung, and Bob's copies went after {game.removed_at - started:.1f} s")

assert len(set(unanswered.values())) == len(unanswered) <= 20 and set(unanswered) <= game.released
assert len(game.destroyed) == 4 and game.removed_at - started < 30
assert account["server_problems"] == {"us": "its freezes aren't being answered"}
