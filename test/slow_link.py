#!/usr/bin/env -S python3 -B
# Twelve servers each have one page of 15.5 MB, and share a link of 100 Mbit/s. Two more have slow links of their own.
import collections
import gzip
import json
import random
import threading
import time

from harness import Game, demo, recall, slot

link, link_is_free_at = threading.Lock(), 0
first_pages = collections.Counter()


def wait_for_link(size):
    global link_is_free_at
    with link:
        link_is_free_at = done_at = max(link_is_free_at, time.monotonic()) + size * 8 / 100e6
    time.sleep(max(done_at - time.monotonic(), 0))


class SlowHandler(demo.Handler):
    def do_GET(self):
        name = self.server.name
        if not self.path.endswith("after=0"):
            return self.respond()
        first_pages[name] += 1
        page = game.answer(name, "GET", self.path, None)[1].encode()
        self.send_response(200)
        if name == "zipped":
            page = gzip.compress(page[:-1] + b',"noise":"%s"}' % random.randbytes(300_000).hex().encode())
            self.send_header("Content-Encoding", "gzip")
        elif name == "fading":
            page += b" " * 3_000_000
        self.send_header("Content-Length", str(len(page)))
        self.end_headers()

        for at in range(0, len(page), 25_000):
            piece = page[at:at + 25_000]
            if name == "zipped":
                time.sleep(1)
            elif name == "fading":
                # A good start earns it no credit, so its first try fails.
                time.sleep(4 if at > 2_000_000 and first_pages[name] == 1 else 0)
            else:
                wait_for_link(len(piece))
            self.wfile.write(piece)


large = [f"s{i}" for i in range(12)]
game = Game(servers=[*large, "zipped", "fading"], page_size=150_000)
honest = [json.dumps(dict(number=n, type="gain", to=slot("bobbie", "b"), item="ore", count=1))
          for n in range(2, 150_001)]
for server in game.servers:
    game.gain(slot("ann"), 5, copies=5, server=server)
    if server in large:
        game.histories[server] += honest
game.open(".", SlowHandler)

started = time.monotonic()
recall("--rounds", "1", timeout=200)
print(f"12 pages of {len(','.join(honest)) / 1e6:.1f} MB took {time.monotonic() - started:.1f} s")

assert len(game.destroyed) == 70
assert first_pages == {server: 2 if server == "fading" else 1 for server in game.servers}, first_pages
