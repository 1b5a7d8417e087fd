#!/usr/bin/env -S python3 -B
# Refinings whose arithmetic doesn't fit in 64 bits, on a server that only counts its units.
import json

from harness import Game, recall, slot

MOST = 2**63 - 1


class CountingGame(Game):
    """Its units are far too many to list, so only their number is kept."""

    def __init__(self):
        super().__init__()
        self.counts = {}  # (holder, stack) -> (item, count)

    def change(self, where, by, item=None):
        key = where["holder"], where["stack"]
        item, count = self.counts.pop(key, (item, 0))
        assert count + by >= 0
        if count + by:
            self.counts[key] = item, count + by

    def play(self, server, event, copies=0):
        number = len(self.histories[server]) + 1
        for units in event.get("ingredients", [event] if "from" in event else []):
            self.change(units["from"], -units["count"])
        if "to" in event:
            self.change(event["to"], event.get("made", event.get("count", 1)), event["item"])
        if copies:
            self.known_copies.append(dict(server=server, event=number, item=event["item"], copies=copies))
        self.histories[server].append(json.dumps({"number": number, **event}))

    def answer(self, server, method, path, body):
        status, text = super().answer(server, method, path, body)
        if method == "PUT" and status == 200:
            stacks = [dict(stack=stack, item=item, count=count)
                      for (holder, stack), (item, count) in self.counts.items() if holder == body["holder"]]
            text = json.dumps(dict(last_event=len(self.histories[server]), stacks=stacks))
        return status, text


def removed_and_consumed(game):
    game.open(".")
    account = json.loads(recall("--json", timeout=60))
    return [[(line["holder"], line["item"], line["copies"], line["units"]) for line in account[key]]
            for key in ["removed", "consumed"]]


game = CountingGame()
game.refine(game.gain(slot("ann"), 9_000_000_000, "gold", copies=6_000_000_001), 9_000_000_000, 3_000_000_000, "bar")
ore, iron = game.gain(slot("bob"), 2, "ore", copies=2), game.gain(slot("bob", "b"), 1, "iron")
game.refine(game.craft(ore, "sword", [(ore, 2), (iron, 1)]), 1, 3, "scrap")
assert removed_and_consumed(game) == [
    [("ann", "bar", 6_000_000_000, 2_000_000_000)], [("ann", "gold", 1, 1), ("bob", "sword", 2, 1)]]
assert game.counts == {("ann", "a"): ("bar", 1_000_000_000), ("bob", "a"): ("scrap", 3)}
assert list(game.freezes.values()) == [("eu", "ann")]

# Each stack is as large as a stack can be, so the traced units together are too many to count.
game = CountingGame()
game.refine(game.gain(slot("ann"), MOST, "gold", copies=MOST - 2), MOST, MOST - 1, "bar")
for stack in "bc":
    game.refine(game.gain(slot("ann", stack), 1, "log", copies=1), 1, MOST, "plank")
assert removed_and_consumed(game) == [[("ann", "bar", MOST - 2, MOST - 3)] + [("ann", "plank", 1, MOST)] * 2, []]
assert game.counts == {("ann", "a"): ("bar", 2)}
