#!/usr/bin/env python3
# A server that cuts names at a UTF-16 length writes half an emoji, such as "ann\ud83d". Python's strings can hold
# such a half, so this game knows its names without any of the program's help.
import json
import os
import pathlib
import subprocess
import sys

sys.dont_write_bytecode = True
sys.path.insert(0, str(pathlib.Path(__file__).resolve().parent.parent / "demo"))
import game as demo


class QuietGame(demo.Game):
    def keep_playing(self):
        pass

    def gain(self, to, count, item, copies=0):
        self.play("eu", dict(type="gain", to=to, item=item, count=count), copies)

    def belongings(self, holder):
        return [(len(units), units[0].item) for units in self.bags["eu", holder].values()]

    def frozen(self):
        return [holder for _, holder in self.freezes.values()]


def slot(holder, stack="s1"):
    return {"holder": holder, "stack": stack}


def recall(*options, exit_code=0):
    run = subprocess.run(
        [os.environ["PROGRAM"], "servers.json", "copies.json", "--pause", "1ms", *options],
        env={**os.environ, "RECALL_TOKEN": demo.TOKEN}, capture_output=True, encoding="utf-8", timeout=120)
    assert run.returncode == exit_code, run.stdout[-2000:]
    return run.stdout


def lines(report):
    return [" ".join(line.split()) for line in report.splitlines()]


def the_buyer_of_the_copies_loses_them(cheat, honest):
    game = QuietGame()
    game.gain(cheat, 5, "ore", copies=5)
    game.gain(honest, 5, "ore")
    game.play("eu", {"type": "move", "from": cheat, "to": slot("cy"), "count": 5})
    game.play("eu", {"type": "move", "from": honest, "to": slot("dee"), "count": 5})
    game.open(".")
    recall()
    assert game.belongings("dee") == [(5, "ore")] and game.belongings("cy") == [] and game.frozen() == ["cy"]


def names_go_back_as_they_came():
    game, ann, lookalikes = QuietGame(), "ann\ud83d", ["ann\ufffd", r"ann\ud83d"]
    ore, gem = slot(ann, "s\ud83c"), slot(ann, "g")
    game.gain(ore, 2, "ore", copies=2)
    game.gain(gem, 1, "gem\ud83d")
    ingredients = [{"from": ore, "count": 1}, {"from": gem, "count": 1}]
    game.play("eu", dict(type="craft", ingredients=ingredients, to=slot(ann, "w"), item="sword"))
    for holder in lookalikes:
        game.gain(slot(holder, "s\ud83c"), 3, "ore")
    game.open(".")
    assert r"1 1 sword eu ann\ud83d not yet recalled" in lines(recall("--dry-run", exit_code=1))

    removed = json.loads(recall("--json"))["removed"]
    assert [(line["holder"], line["copies"]) for line in removed] == [(ann, 1), (ann, 1)]
    assert game.frozen() == [ann] and game.belongings(ann) == [(1, "gem\ud83d")]
    assert all(game.belongings(holder) == [(3, "ore")] for holder in lookalikes)

    assert r"1 1 sword eu ann\ud83d 7 1 gem\ud83d" in lines(recall())
    assert r"eu ann\ud83d 2 0 0 clear" in lines(recall("--by-holder"))


the_buyer_of_the_copies_loses_them(slot("x\ud83d"), slot("x\ud83c"))
the_buyer_of_the_copies_loses_them(slot("x", "s\ud83d"), slot("x", "s\ud83c"))
names_go_back_as_they_came()
