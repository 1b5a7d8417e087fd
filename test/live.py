#!/usr/bin/env python3
# Runs the built program on the demo game, over real sockets and while its players play.
# To try another size: live.py TURNS PLAYERS
import json
import os
import pathlib
import subprocess
import sys
import time

sys.dont_write_bytecode = True
sys.path.insert(0, str(pathlib.Path(__file__).resolve().parent.parent / "demo"))
import game as demo

turns, players = map(int, sys.argv[1:] or [200_000, 2_000])
game = demo.Game(players)
for _ in range(turns):
    game.take_turn(duplication_chance=0.02)

# One sword has been reforged 2,000 times since copies went into it.
slot = {"holder": "smith", "stack": "sword"}
game.play("eu", dict(type="gain", to=slot, item="starmetal", count=3), copies=2)
for i in range(2000):
    game.play("eu", dict(type="craft", ingredients=[{"from": slot, "count": 1 if i else 3}], to=slot, item="sword"))

game.open(".")
game.start_players()
started = time.monotonic()
run = subprocess.run(
    [os.environ["PROGRAM"], "servers.json", "copies.json", "--json", "--rounds", "30"],
    env={**os.environ, "RECALL_TOKEN": demo.TOKEN}, stdout=subprocess.PIPE, timeout=300)
print(f"{turns} turns and {len(game.freezes)} freezes took {time.monotonic() - started:.1f} s")
assert run.returncode == 0, run.stdout[-2000:]

account = json.loads(run.stdout)
removed, consumed = (sum(line["copies"] for line in account[key]) for key in ["removed", "consumed"])
with game.lock:
    assert removed + consumed == account["duplicated"] == sum(each["copies"] for each in game.known_copies)
    assert removed == sum(unit.copies for unit in game.destroyed) and all(unit.is_traced for unit in game.destroyed)
    assert any(unit.item == "wire" for unit in game.destroyed), "nothing that was refined twice was recalled"
    assert set(game.freezes) <= game.released

    units = [unit for bag in game.bags.values() for stack in bag.values() for unit in stack]
    while units:
        unit = units.pop()
        assert not unit.is_traced
        units += [each for part in unit.made_of for each in part]
