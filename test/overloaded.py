#!/usr/bin/env python3
# The server has one thread and a listen queue of 5. Each new freeze stalls it for 6.6 s, unanswered, while other
# connections fill the queue. So a freeze's first try times out waiting, and its last times out connecting.
import http.server
import json
import os
import pathlib
import socket
import subprocess
import sys
import time

sys.dont_write_bytecode = True
sys.path.insert(0, str(pathlib.Path(__file__).resolve().parent.parent / "demo"))
import game as demo

asked = set()


class OneThread(http.server.HTTPServer):
    request_queue_size = 5

    def handle_error(self, *request):
        pass


class StallingHandler(demo.Handler):
    protocol_version = "HTTP/1.0"

    def do_PUT(self):
        if self.path in asked:
            return
        asked.add(self.path)
        others = [socket.socket() for _ in range(8)]
        for other in others:
            other.setblocking(False)
            other.connect_ex(self.server.server_address)
        time.sleep(6.6)
        for other in others:
            other.close()


game = demo.Game(servers=["eu"])
for i in range(8):
    game.play("eu", dict(type="gain", to={"holder": f"player{i}", "stack": "a"}, item="ore", count=1), copies=1)
game.open(".", StallingHandler, OneThread)

run = subprocess.run(
    [os.environ["PROGRAM"], "servers.json", "copies.json", "--json", "--at-once", "1", "--rounds", "1"],
    env={**os.environ, "RECALL_TOKEN": demo.TOKEN}, capture_output=True, timeout=200)

assert run.returncode == 1 and len(asked) == len(game.released) == 3, (len(asked), run.stdout[-2000:])
assert json.loads(run.stdout)["server_problems"] == {"eu": "its freezes aren't being answered"}
