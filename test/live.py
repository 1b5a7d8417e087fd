#!/usr/bin/env -S python3 -B
# Runs the built program on the demo game, over real sockets and while its players play.
# To try another size: live.py TURNS PLAYERS
import json
import sys
import time

from harness import Game, recall, slot

turns, players = map(int, sys.argv[1:] or [200_000, 2_000])
game = Game(players)
for _ in range(turns):
    game.take_turn(duplication_chance=0.02)

# One sword has been reforged 2,000 times since copies went into it.
sword = game.gain(slot("smith", "sword"), 3, "starmetal", copies=2)
for i in range(2000):
    game.craft(sword, "sword", [(sword, 1 if i else 3)])

game.open(".")
game.start_players()
started = time.monotonic()
report = recall("--json", "--rounds", "30", timeout=300)
print(f"{turns} turns and {len(game.freezes)} freezes took {time.monotonic() - started:.1f} s")

account = json.loads(report)
removed, consumed = (sum(line["copies"] for line in account[key]) for key in ["removed", "consumed"])
with game.lock:
    assert removed + consumed == account["duplicated"] == sum(each["copies"] for each in game.known_copies)
    assert removed == sum(unit.copies for unit in game.destroyed) and all(unit.is_traced for unit in game.destroyed)
    assert any(unit.item == "wire" for unit in game.destroyed), "nothing that was refined twice was recalled"
    assert set(game.freezes) <= game.released

    units = [unit for bag in game.bags.values() for stack in bag.values() for unit in stack]
    while units:
        unit = units.pop()
        assert not unit.is_traced
        units += [each for part in unit.made_of for each in part]
