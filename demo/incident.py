"""The small game of README.md's example. Its players keep still, so every recall gives the same account.

    python3 demo/incident.py FOLDER

It writes FOLDER/servers.json and FOLDER/copies.json, and stops by itself after five minutes.
"""
import sys
import time

from game import Game

ann, bob, cy = ({"holder": holder, "stack": "ore"} for holder in ["ann", "bob", "cy"])
iron, sword = ({"holder": "cy", "stack": stack} for stack in ["iron", "sword"])

game = Game(servers=["eu", "us"])
game.play("eu", {"type": "gain", "to": ann, "item": "ore", "count": 12}, copies=12)
game.play("eu", {"type": "gain", "to": bob, "item": "ore", "count": 3})
game.play("eu", {"type": "move", "from": ann, "to": bob, "count": 4})
game.play("eu", {"type": "send", "from": ann, "server": "us", "count": 8})
game.play("us", {"type": "receive", "sent": {"server": "eu", "event": 4}, "to": cy, "item": "ore", "count": 8})
game.play("us", {"type": "use", "from": cy, "count": 1})
game.play("us", {"type": "gain", "to": iron, "item": "iron", "count": 2})
game.play("us", {"type": "craft", "ingredients": [{"from": cy, "count": 7}, {"from": iron, "count": 2}],
                 "to": sword, "item": "sword"})
game.open(sys.argv[1])
time.sleep(300)
