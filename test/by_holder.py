#!/usr/bin/env python3
# The table for a very large recall has to match the JSON account, added up here, and take about as long.
# To try another size: by_holder.py HOLDERS
import collections
import json
import os
import pathlib
import resource
import subprocess
import sys

sys.dont_write_bytecode = True
sys.path.insert(0, str(pathlib.Path(__file__).resolve().parent.parent / "demo"))
import game as demo


def dry_run(option):
    """Returns the report and the processor time."""
    before = resource.getrusage(resource.RUSAGE_CHILDREN).ru_utime
    run = subprocess.run(
        [os.environ["PROGRAM"], "servers.json", "copies.json", "--dry-run", option],
        env={**os.environ, "RECALL_TOKEN": demo.TOKEN}, stdout=subprocess.PIPE, text=True, timeout=120)
    assert run.returncode == 1
    return run.stdout, resource.getrusage(resource.RUSAGE_CHILDREN).ru_utime - before


[holders] = map(int, sys.argv[1:] or [100_000])
game = demo.Game()
for i in range(holders):
    server, slot, count = demo.SERVERS[i % 3], {"holder": f"player{i // 3}", "stack": "ore"}, 2 + i % 5
    game.play(server, dict(type="gain", to=slot, item="ore", count=count), copies=count)
    game.play(server, {"type": "use", "from": slot, "count": 1})
    if i % 2:
        game.play(server, {"type": "remove", "from": slot, "count": 1})

game.open(".")
(encoded, json_time), (report, table_time) = dry_run("--json"), dry_run("--by-holder")
print(f"{holders} holders took {json_time:.2f} s as JSON, and {table_time:.2f} s by holder")
assert table_time < 3 * json_time + 0.5

account, sums = json.loads(encoded), collections.defaultdict(lambda: [0, 0, 0])
for column, key in enumerate(["removed", "consumed", "outstanding"]):
    for line in account[key]:
        sums[line["server"], line["holder"]][column] += line["copies"]
assert len(sums) == holders

_, table, _, verdict = report.split("\n\n")
assert [line.split() for line in table.splitlines()[2:]] == [
    [*holder, *map(str, copies), "pending" if copies[2] else "clear"]
    for holder, copies in sorted(sums.items(), key=lambda row: (-sum(row[1]), row[0]))]
assert verdict == "The recall isn't finished.\n"
