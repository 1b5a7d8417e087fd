#!/usr/bin/env -S python3 -B
# The example in README.md has to print just what's shown there.
import pathlib
import subprocess
import sys
import textwrap
import time

from harness import recall

project = pathlib.Path(__file__).resolve().parent.parent
readme = (project / "README.md").read_text(encoding="utf-8")
copies = pathlib.Path("copies.json")

game = subprocess.Popen([sys.executable, "-B", project / "demo" / "incident.py", "."])
try:
    # The game writes the list of copies last.
    while not (copies.exists() and copies.stat().st_size):
        assert game.poll() is None, "the game didn't start"
        time.sleep(0.05)

    for report in [recall("--dry-run", exit_code=1), recall(), recall("--by-holder")]:
        assert f"prints:\n\n{textwrap.indent(report, '    ')}\n" in readme, report
finally:
    game.kill()
