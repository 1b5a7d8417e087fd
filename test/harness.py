"""What the scripts share: short ways to set up the demo game, and to run the built program on it.

Each script starts in an empty folder, with the program's path in PROGRAM.
"""
import os
import pathlib
import resource
import subprocess
import sys

sys.path.insert(0, str(pathlib.Path(__file__).resolve().parent.parent / "demo"))
import game as demo


def slot(holder, stack="a"):
    return {"holder": holder, "stack": stack}


class Game(demo.Game):
    """Each method plays one event. Those that fill a slot return it."""

    def gain(self, to, count, item="ore", copies=0, server="eu"):
        self.play(server, dict(type="gain", to=to, item=item, count=count), copies)
        return to

    def move(self, source, count, to):
        self.play("eu", {"type": "move", "from": source, "to": to, "count": count})
        return to

    def craft(self, to, item, ingredients):
        """Each ingredient is a slot and a count."""
        taken = [{"from": source, "count": count} for source, count in ingredients]
        self.play("eu", dict(type="craft", ingredients=taken, to=to, item=item))
        return to

    def refine(self, source, count, made, item):
        """What's made goes back into the same slot."""
        self.play("eu", {"type": "refine", "from": source, "count": count, "to": source, "item": item, "made": made})
        return source


def start(*options, stdout=subprocess.PIPE, stderr=None):
    """Starts the program on the game that was opened last, and returns its process."""
    return subprocess.Popen(
        [os.environ["PROGRAM"], "servers.json", "copies.json", *options],
        env={**os.environ, "RECALL_TOKEN": demo.TOKEN}, stdout=stdout, stderr=stderr, encoding="utf-8")


def recall(*options, exit_code=0, timeout=120):
    """Runs the program to its end, which has to have this exit code, and returns its report."""
    with start(*options, stderr=subprocess.PIPE) as run:
        try:
            report, log = run.communicate(timeout=timeout)
        finally:
            run.kill()
    assert run.returncode == exit_code, f"exit code {run.returncode}\n{log[-2000:]}\n{report[-2000:]}"
    return report


def timed_recall(*options, exit_code=0):
    """Returns the report, and the seconds of processor time that it took."""
    before = resource.getrusage(resource.RUSAGE_CHILDREN).ru_utime
    report = recall(*options, exit_code=exit_code)
    return report, resource.getrusage(resource.RUSAGE_CHILDREN).ru_utime - before
