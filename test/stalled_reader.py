#!/usr/bin/env -S python3 -B
# Nobody reads the report, as under a pager that's left open. The command may be ended at any time
# from then on, by its own grace period if need be, so it has to have named the frozen already.
import contextlib
import socket
import subprocess
import threading

from harness import Game, slot, start


class GameThatWontRelease(Game):
    def answer(self, server, method, path, body):
        return (500, "") if method == "DELETE" else super().answer(server, method, path, body)


game = GameThatWontRelease()
game.gain(slot("ann"), 1, copies=1)
game.open(".")

output, unread = socket.socketpair()
with contextlib.suppress(BlockingIOError):
    while True:
        output.send(b" " * 4096, socket.MSG_DONTWAIT)

run = start(stdout=output, stderr=subprocess.PIPE)
limit = threading.Timer(30, run.kill)
limit.start()
try:
    assert any(line.split() == ["eu", "ann", *game.freezes] for line in run.stderr), "Ann wasn't named"
    assert run.poll() is None, "the report didn't have to wait"
finally:
    limit.cancel()
    run.kill()
