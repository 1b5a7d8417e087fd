#!/usr/bin/env python3
# The command's work has to grow in step with its input, whatever the input's shape. All its tasks
# share a core, so while it computes, players stay frozen and their freezes run out.
import os
import pathlib
import resource
import subprocess
import sys

sys.dont_write_bytecode = True
sys.path.insert(0, str(pathlib.Path(__file__).resolve().parent.parent / "demo"))
import game as demo


class QuietGame(demo.Game):
    def keep_playing(self):
        pass

    def gain(self, holder, stack):
        slot = {"holder": holder, "stack": stack}
        self.play("eu", dict(type="gain", to=slot, item="ore", count=2), copies=1)
        return slot


def an_auction_house_with_many_stacks(game, size):
    for i in range(size):
        game.gain("auction", f"lot{i:06}")


def processor_time(shape, size):
    game = QuietGame()
    shape(game, size)
    game.open(".")
    before = resource.getrusage(resource.RUSAGE_CHILDREN).ru_utime
    subprocess.run(
        [os.environ["PROGRAM"], "servers.json", "copies.json", "--rounds", "1"],
        env={**os.environ, "RECALL_TOKEN": demo.TOKEN}, stdout=subprocess.DEVNULL, timeout=120, check=True)
    assert len(game.destroyed) == len(game.known_copies)
    return resource.getrusage(resource.RUSAGE_CHILDREN).ru_utime - before


# Eight times the input takes 64 times as long if the work is quadratic.
too_slow = []
for shape in [an_auction_house_with_many_stacks]:
    small, large = processor_time(shape, 10_000), processor_time(shape, 80_000)
    if large > 20 * small + 0.3:
        too_slow.append(f"{shape.__name__}: {small:.2f} s, and {large:.2f} s for 8 times as much")
assert not too_slow, too_slow
