#!/usr/bin/env -S python3 -B
# The server has one thread and a listen queue of 5. Each new freeze stalls it for 6.6 s, unanswered, while other
# connections fill the queue. So a freeze's first try times out waiting, and its last times out connecting.
import http.server
import json
import socket
import time

from harness import Game, demo, recall, slot

asked = set()


class OneThread(http.server.HTTPServer):
    request_queue_size = 5

    def handle_error(self, *request):
        pass


class StallingHandler(demo.Handler):
    protocol_version = "HTTP/1.0"

    def do_PUT(self):
        if self.path in asked:
            return
        asked.add(self.path)
        others = [socket.socket() for _ in range(8)]
        for other in others:
            other.setblocking(False)
            other.connect_ex(self.server.server_address)
        time.sleep(6.6)
        for other in others:
            other.close()


game = Game(servers=["eu"])
for i in range(8):
    game.gain(slot(f"player{i}"), 1, copies=1)
game.open(".", StallingHandler, OneThread)

account = json.loads(recall("--json", "--at-once", "1", "--rounds", "1", exit_code=1, timeout=200))
assert len(asked) == len(game.released) == 3, (len(asked), account)
assert account["server_problems"] == {"eu": "its freezes aren't being answered"}
