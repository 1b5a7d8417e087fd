#!/usr/bin/env -S python3 -B
# The command's work has to grow in step with its input, whatever the input's shape. All its tasks
# share a core, so while it computes, players stay frozen and their freezes run out.
from harness import Game, slot, timed_recall


def an_auction_house_with_many_stacks(game, size):
    for i in range(size):
        game.gain(slot("auction", f"lot{i:06}"), 2, copies=1)


def a_long_list_and_many_pages(game, size):
    game.page_size = 4
    for i in range(size):
        game.gain(slot(f"player{i % 10}", "ore"), 2, copies=1)


def many_holders(game, size):
    for i in range(size // 10):
        game.gain(slot(f"player{i}", "ore"), 2, copies=1)


def many_pieces_of_equipment(game, size):
    for i in range(size // 4):
        ore = game.gain(slot("smith", f"sword{i:06}"), 2, copies=1)
        game.craft(ore, "sword", [(ore, 2)])


def one_piece_of_many_ingredients(game, size):
    ores = [game.gain(slot("smith", f"ore{i:06}"), 2, copies=1) for i in range(size // 4)]
    game.craft(ores[0], "sword", [(ore, 2) for ore in ores])


def one_piece_reforged_many_times(game, size):
    sword = game.gain(slot("smith", "sword"), 2, copies=1)
    for i in range(size // 4):
        game.craft(sword, "sword", [(sword, 1 if i else 2)])


def one_stack_refined_many_times(game, size):
    ore = game.gain(slot("smith", "ore"), 2, copies=1)
    for i in range(size):
        game.refine(ore, 2, 2, f"alloy{i}")


def processor_time(shape, size):
    game = Game()
    shape(game, size)
    game.open(".")
    _, seconds = timed_recall("--rounds", "1")
    assert len(game.destroyed) == len(game.known_copies)
    return seconds


# Eight times the input takes 64 times as long if the work is quadratic.
too_slow = []
for shape in [an_auction_house_with_many_stacks, a_long_list_and_many_pages, many_holders,
              many_pieces_of_equipment, one_piece_of_many_ingredients, one_piece_reforged_many_times,
              one_stack_refined_many_times]:
    small, large = processor_time(shape, 10_000), processor_time(shape, 80_000)
    print(f"{shape.__name__}: {small:.2f} s, and {large:.2f} s for 8 times as much")
    if large > 20 * small + 0.3:
        too_slow.append(shape.__name__)
assert not too_slow, too_slow
