#!/usr/bin/env python3
# Refinings whose arithmetic doesn't fit in 64 bits, on a server that only counts its units.
import json
import os
import pathlib
import subprocess
import sys

sys.dont_write_bytecode = True
sys.path.insert(0, str(pathlib.Path(__file__).resolve().parent.parent / "demo"))
import game as demo

MOST = 2**63 - 1


class CountingGame(demo.Game):
    """Its units are far too many to list, so only their number is kept."""

    def __init__(self):
        super().__init__()
        self.counts = {}  # (holder, stack) -> (item, count)

    def change(self, slot, by, item=None):
        key = slot["holder"], slot["stack"]
        item, count = self.counts.pop(key, (item, 0))
        assert count + by >= 0
        if count + by:
            self.counts[key] = item, count + by

    def play(self, server, event, copies=0):
        number = len(self.histories[server]) + 1
        for units in event.get("ingredients", [event] if "from" in event else []):
            self.change(units["from"], -units["count"])
        if "to" in event:
            self.change(event["to"], event.get("made", event.get("count", 1)), event["item"])
        if copies:
            self.known_copies.append(dict(server=server, event=number, item=event["item"], copies=copies))
        self.histories[server].append(json.dumps({"number": number, **event}))

    def answer(self, server, method, path, body):
        status, text = super().answer(server, method, path, body)
        if method == "PUT" and status == 200:
            stacks = [dict(stack=stack, item=item, count=count)
                      for (holder, stack), (item, count) in self.counts.items() if holder == body["holder"]]
            text = json.dumps(dict(last_event=len(self.histories[server]), stacks=stacks))
        return status, text

    def gain(self, holder, stack, count, item, copies=0):
        slot = {"holder": holder, "stack": stack}
        self.play("eu", dict(type="gain", to=slot, item=item, count=count), copies)
        return slot

    def refine(self, slot, count, made, item):
        self.play("eu", {"type": "refine", "from": slot, "count": count, "to": slot, "item": item, "made": made})

    def recall(self):
        """Returns the removed and the consumed lines."""
        self.open(".")
        run = subprocess.run(
            [os.environ["PROGRAM"], "servers.json", "copies.json", "--json"],
            env={**os.environ, "RECALL_TOKEN": demo.TOKEN}, stdout=subprocess.PIPE, timeout=60, check=True)
        account = json.loads(run.stdout)
        return [[(line["holder"], line["item"], line["copies"], line["units"]) for line in account[key]]
                for key in ["removed", "consumed"]]


game = CountingGame()
game.refine(game.gain("ann", "a", 9_000_000_000, "gold", copies=6_000_000_001), 9_000_000_000, 3_000_000_000, "bar")
ore, iron = game.gain("bob", "a", 2, "ore", copies=2), game.gain("bob", "b", 1, "iron")
ingredients = [{"from": ore, "count": 2}, {"from": iron, "count": 1}]
game.play("eu", dict(type="craft", ingredients=ingredients, to=ore, item="sword"))
game.refine(ore, 1, 3, "scrap")
assert game.recall() == [[("ann", "bar", 6_000_000_000, 2_000_000_000)], [("ann", "gold", 1, 1), ("bob", "sword", 2, 1)]]
assert game.counts == {("ann", "a"): ("bar", 1_000_000_000), ("bob", "a"): ("scrap", 3)}
assert list(game.freezes.values()) == [("eu", "ann")]

# Each stack is as large as a stack can be, so the traced units together are too many to count.
game = CountingGame()
game.refine(game.gain("ann", "a", MOST, "gold", copies=MOST - 2), MOST, MOST - 1, "bar")
for stack in "bc":
    game.refine(game.gain("ann", stack, 1, "log", copies=1), 1, MOST, "plank")
assert game.recall() == [[("ann", "bar", MOST - 2, MOST - 3)] + [("ann", "plank", 1, MOST)] * 2, []]
assert game.counts == {("ann", "a"): ("bar", 2)}
