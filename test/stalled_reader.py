#!/usr/bin/env python3
# Nobody reads the report, as under a pager that's left open. The command may be ended at any time
# from then on, by its own grace period if need be, so it has to have named the frozen already.
import contextlib
import os
import pathlib
import socket
import subprocess
import sys
import threading

sys.dont_write_bytecode = True
sys.path.insert(0, str(pathlib.Path(__file__).resolve().parent.parent / "demo"))
import game as demo


class GameThatWontRelease(demo.Game):
    def answer(self, server, method, path, body):
        return (500, "") if method == "DELETE" else super().answer(server, method, path, body)


game = GameThatWontRelease()
game.play("eu", dict(type="gain", to={"holder": "ann", "stack": "a"}, item="ore", count=1), copies=1)
game.open(".")

output, unread = socket.socketpair()
with contextlib.suppress(BlockingIOError):
    while True:
        output.send(b" " * 4096, socket.MSG_DONTWAIT)

run = subprocess.Popen(
    [os.environ["PROGRAM"], "servers.json", "copies.json"],
    env={**os.environ, "RECALL_TOKEN": demo.TOKEN}, stdout=output, stderr=subprocess.PIPE, text=True)
limit = threading.Timer(30, run.kill)
limit.start()
try:
    assert any(line.split() == ["eu", "ann", *game.freezes] for line in run.stderr), "Ann wasn't named"
    assert run.poll() is None, "the report didn't have to wait"
finally:
    limit.cancel()
    run.kill()
