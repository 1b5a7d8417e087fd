#!/usr/bin/env python3
# The command's work has to grow in step with its input, whatever the input's shape. All its tasks
# share a core, so while it computes, players stay frozen and their freezes run out.
import os
import pathlib
import resource
import subprocess
import sys

sys.dont_write_bytecode = True
sys.path.insert(0, str(pathlib.Path(__file__).resolve().parent.parent / "demo"))
import game as demo


class Game(demo.Game):
    def gain(self, holder, stack):
        slot = {"holder": holder, "stack": stack}
        self.play("eu", dict(type="gain", to=slot, item="ore", count=2), copies=1)
        return slot

    def craft(self, slots, count):
        ingredients = [{"from": slot, "count": count} for slot in slots]
        self.play("eu", dict(type="craft", ingredients=ingredients, to=slots[0], item="sword"))


def an_auction_house_with_many_stacks(game, size):
    for i in range(size):
        game.gain("auction", f"lot{i:06}")


def a_long_list_and_many_pages(game, size):
    game.page_size = 4
    for i in range(size):
        game.gain(f"player{i % 10}", "ore")


def many_holders(game, size):
    for i in range(size // 10):
        game.gain(f"player{i}", "ore")


def many_pieces_of_equipment(game, size):
    for i in range(size // 4):
        game.craft([game.gain("smith", f"sword{i:06}")], 2)


def one_piece_of_many_ingredients(game, size):
    game.craft([game.gain("smith", f"ore{i:06}") for i in range(size // 4)], 2)


def one_piece_reforged_many_times(game, size):
    slot = game.gain("smith", "sword")
    for i in range(size // 4):
        game.craft([slot], 1 if i else 2)


def one_stack_refined_many_times(game, size):
    slot = game.gain("smith", "ore")
    for i in range(size):
        game.play("eu", {"type": "refine", "from": slot, "count": 2, "to": slot, "item": f"alloy{i}", "made": 2})


def processor_time(shape, size):
    game = Game()
    shape(game, size)
    game.open(".")
    before = resource.getrusage(resource.RUSAGE_CHILDREN).ru_utime
    subprocess.run(
        [os.environ["PROGRAM"], "servers.json", "copies.json", "--rounds", "1"],
        env={**os.environ, "RECALL_TOKEN": demo.TOKEN}, stdout=subprocess.DEVNULL, timeout=120, check=True)
    assert len(game.destroyed) == len(game.known_copies)
    return resource.getrusage(resource.RUSAGE_CHILDREN).ru_utime - before


# Eight times the input takes 64 times as long if the work is quadratic.
too_slow = []
for shape in [an_auction_house_with_many_stacks, a_long_list_and_many_pages, many_holders,
              many_pieces_of_equipment, one_piece_of_many_ingredients, one_piece_reforged_many_times,
              one_stack_refined_many_times]:
    small, large = processor_time(shape, 10_000), processor_time(shape, 80_000)
    print(f"{shape.__name__}: {small:.2f} s, and {large:.2f} s for 8 times as much")
    if large > 20 * small + 0.3:
        too_slow.append(shape.__name__)
assert not too_slow, too_slow
