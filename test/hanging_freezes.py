#!/usr/bin/env python3
# One server holds every freeze's connection open and never answers, while its other requests work.
# On another, Ann hands her copies to Bob just before her freeze.
import json
import os
import pathlib
import subprocess
import sys
import threading
import time

sys.dont_write_bytecode = True
sys.path.insert(0, str(pathlib.Path(__file__).resolve().parent.parent / "demo"))
import game as demo

ANN, BOB = {"holder": "ann", "stack": "a"}, {"holder": "bob", "stack": "b"}
unanswered = {}  # id -> holder


class DodgingGame(demo.Game):
    def answer(self, server, method, path, body):
        if method == "PUT" and not self.freezes:
            self.play("eu", {"type": "move", "from": ANN, "to": BOB, "count": 4})
        if path.endswith("/removal"):
            self.removed_at = time.monotonic()
        return super().answer(server, method, path, body)


class HangingHandler(demo.Handler):
    def do_PUT(self):
        if self.server.name != "us":
            return self.respond()
        body = json.loads(self.rfile.read(int(self.headers["Content-Length"])))
        unanswered[self.path.split("/")[2]] = body["holder"]
        threading.Event().wait()


game = DodgingGame()
game.play("eu", dict(type="gain", to=ANN, item="ore", count=4), copies=4)
for i in range(80):
    game.play("us", dict(type="gain", to={"holder": f"player{i}", "stack": "a"}, item="ore", count=1), copies=1)
game.open(".", HangingHandler)

started = time.monotonic()
run = subprocess.run(
    [os.environ["PROGRAM"], "servers.json", "copies.json", "--json", "--rounds", "2"],
    env={**os.environ, "RECALL_TOKEN": demo.TOKEN}, capture_output=True, timeout=200)
print(f"{len(unanswered)} freezes hung, and Bob's copies went after {game.removed_at - started:.1f} s")

assert run.returncode == 1, run.stderr[-2000:]
assert len(set(unanswered.values())) == len(unanswered) <= 20 and set(unanswered) <= game.released
assert len(game.destroyed) == 4 and game.removed_at - started < 30
assert json.loads(run.stdout)["server_problems"] == {"us": "its freezes aren't being answered"}
