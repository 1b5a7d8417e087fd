#!/usr/bin/env -S python3 -B
# A server that cuts names at a UTF-16 length writes half an emoji, such as "ann\ud83d". Python's strings can hold
# such a half, so this game knows its names without any of the program's help.
import collections
import json
import random
import re

from harness import Game, recall, slot


def belongings(game, holder):
    return [(len(units), units[0].item) for units in game.bags["eu", holder].values()]


def frozen(game):
    return [holder for _, holder in game.freezes.values()]


def quick_recall(*options, exit_code=0):
    return recall("--pause", "1ms", *options, exit_code=exit_code)


def lines(report):
    return [" ".join(line.split()) for line in report.splitlines()]


def the_buyer_of_the_copies_loses_them(cheat, honest):
    game = Game()
    game.gain(cheat, 5, "ore", copies=5)
    game.gain(honest, 5, "ore")
    game.move(cheat, 5, slot("cy"))
    game.move(honest, 5, slot("dee"))
    game.open(".")
    quick_recall()
    assert belongings(game, "dee") == [(5, "ore")] and belongings(game, "cy") == [] and frozen(game) == ["cy"]


def names_go_back_as_they_came():
    game, ann, lookalikes = Game(), "ann\ud83d", ["ann\ufffd", r"ann\ud83d"]
    ore, gem = slot(ann, "s\ud83c"), slot(ann, "g")
    game.gain(ore, 2, "ore", copies=2)
    game.gain(gem, 1, "gem\ud83d")
    game.craft(slot(ann, "w"), "sword", [(ore, 1), (gem, 1)])
    for holder in lookalikes:
        game.gain(slot(holder, "s\ud83c"), 3, "ore")
    game.open(".")
    assert r"1 1 sword eu ann\ud83d not yet recalled" in lines(quick_recall("--dry-run", exit_code=1))

    removed = json.loads(quick_recall("--json"))["removed"]
    assert [(line["holder"], line["copies"]) for line in removed] == [(ann, 1), (ann, 1)]
    assert frozen(game) == [ann] and belongings(game, ann) == [(1, "gem\ud83d")]
    assert all(belongings(game, holder) == [(3, "ore")] for holder in lookalikes)

    assert r"1 1 sword eu ann\ud83d 7 1 gem\ud83d" in lines(quick_recall())
    assert r"eu ann\ud83d 2 0 0 clear" in lines(quick_recall("--by-holder"))


def renamed(value, rename):
    """Returns the JSON value, with every holder, stack and item renamed."""
    if isinstance(value, list):
        return [renamed(each, rename) for each in value]
    if isinstance(value, dict):
        return {key: rename(each) if key in ["holder", "stack", "item"] else renamed(each, rename)
                for key, each in value.items()}
    return value


class DisguisedGame(Game):
    """Shows each holder, stack and item under a drawn name, which is spelled another way each time."""

    PIECES = ["\ud83d", "\ud83c", "\ude00", "\udfff", "\ufffd", "\ud7ff", "\ue000", "\\", "ud83d", '"', "/", "é"]

    def __init__(self, seed):
        super().__init__(seed=seed)
        self.draws, self.disguises, self.real_names = random.Random(seed), {}, {}

    def disguise(self, name):
        while name not in self.disguises:
            # Two halves in a row may make a whole.
            drawn = json.loads(json.dumps("".join(self.draws.choices(self.PIECES, k=self.draws.randint(1, 4)))))
            # The list of copies can't have a half.
            if drawn not in self.real_names and not (name == "starmetal" and re.search("[\ud800-\udfff]", drawn)):
                self.disguises[name], self.real_names[drawn] = drawn, name
        return self.disguises[name]

    def unmask(self, name):
        is_refund = name.partition(".")[0] in self.freezes
        return name if is_refund else self.real_names[name]

    def spell(self, character):
        units = character.encode("utf-16-be", "surrogatepass").hex(" ", 2).split()
        spellings = ["".join(f"\\u{case(unit)}" for unit in units) for case in [str.lower, str.upper]]
        if not "\ud800" <= character <= "\udfff":
            spellings.append(json.dumps(character, ensure_ascii=False)[1:-1])
        return self.draws.choice(spellings)

    def answer(self, server, method, path, body):
        status, text = super().answer(server, method, path, renamed(body, self.unmask))
        if not text:
            return status, text
        marked = renamed(json.loads(text), lambda name: f"<{name}>")
        return status, re.sub("<(.*?)>", lambda found: "".join(map(self.spell, self.disguise(found[1]))),
                              json.dumps(marked))


def names_make_no_difference(seed):
    plain, odd = Game(seed=seed), DisguisedGame(seed)
    for game in plain, odd:
        for _ in range(150):
            game.take_turn(duplication_chance=0.3)
    odd.known_copies = renamed(odd.known_copies, odd.disguise)

    def outcome(game, real_name, shown_name):
        while game.in_transit:
            game.take_turn()
        game.open(".")
        account = renamed(json.loads(quick_recall("--json", "--at-once", "1")), real_name)
        rows = [row.split() for row in quick_recall("--by-holder").split("\n\n")[1].splitlines()[2:]]
        return (sorted(map(json.dumps, account["removed"] + account["consumed"])), sorted(game.freezes.values()),
                collections.Counter(unit.item for unit in game.destroyed),
                sorted([server, shown_name(holder), *copies] for server, holder, *copies in rows))

    found = outcome(odd, odd.unmask, str)
    expected = outcome(plain, str, lambda name: odd.disguises[name].encode("utf-8", "backslashreplace").decode())
    assert found == expected, f"seed {seed}"


for seed in range(40):
    names_make_no_difference(seed)
the_buyer_of_the_copies_loses_them(slot("x\ud83d"), slot("x\ud83c"))
the_buyer_of_the_copies_loses_them(slot("x", "s\ud83d"), slot("x", "s\ud83c"))
names_go_back_as_they_came()
