#!/usr/bin/env -S python3 -B
# The table for a very large recall has to match the JSON account, added up here, and take about as long.
# To try another size: by_holder.py HOLDERS
import collections
import json
import sys

from harness import Game, slot, timed_recall

[holders] = map(int, sys.argv[1:] or [100_000])
game = Game()
for i in range(holders):
    server, count = game.servers[i % 3], 2 + i % 5
    ore = game.gain(slot(f"player{i // 3}", "ore"), count, copies=count, server=server)
    game.play(server, {"type": "use", "from": ore, "count": 1})
    if i % 2:
        game.play(server, {"type": "remove", "from": ore, "count": 1})

game.open(".")
encoded, json_time = timed_recall("--dry-run", "--json", exit_code=1)
report, table_time = timed_recall("--dry-run", "--by-holder", exit_code=1)
print(f"{holders} holders took {json_time:.2f} s as JSON, and {table_time:.2f} s by holder")
assert table_time < 3 * json_time + 0.5

account, sums = json.loads(encoded), collections.defaultdict(lambda: [0, 0, 0])
for column, key in enumerate(["removed", "consumed", "outstanding"]):
    for line in account[key]:
        sums[line["server"], line["holder"]][column] += line["copies"]
assert len(sums) == holders

_, table, _, verdict = report.split("\n\n")
assert [line.split() for line in table.splitlines()[2:]] == [
    [*holder, *map(str, copies), "pending" if copies[2] else "clear"]
    for holder, copies in sorted(sums.items(), key=lambda row: (-sum(row[1]), row[0]))]
assert verdict == "The recall isn't finished.\n"
