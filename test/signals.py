#!/usr/bin/env -S python3 -B
# Sends each signal to the built program, just as the demo game freezes its first player.
import json
import signal
import threading

from harness import Game, start


class WatchedGame(Game):
    """Holds back its answer to the first freeze until the signal has been sent."""

    def __init__(self):
        super().__init__()
        self.has_frozen, self.has_signaled = threading.Event(), threading.Event()

    def answer(self, *request):
        response = super().answer(*request)
        if self.freezes:
            self.has_frozen.set()
            self.has_signaled.wait(60)
        return response


for kind in [signal.SIGINT, signal.SIGTERM, signal.SIGHUP]:
    # Under nohup or in the background, the program would inherit an ignored signal.
    signal.signal(kind, signal.SIG_DFL)

    game = WatchedGame()
    for _ in range(150):
        game.take_turn(duplication_chance=0.15)
    game.open(".")
    game.start_players()

    run = start("--json")
    try:
        assert game.has_frozen.wait(60), "nobody was frozen"
        run.send_signal(kind)
        game.has_signaled.set()
        report, _ = run.communicate(timeout=90)
    finally:
        run.kill()
    assert run.returncode == -kind and report, f"{kind.name} gave {run.returncode} and {report}"

    account = json.loads(report)
    lines = account["removed"] + account["consumed"] + account["outstanding"]
    assert sum(line["copies"] for line in lines) == sum(each["copies"] for each in game.known_copies)
    with game.lock:
        assert set(game.freezes) <= game.released and not account["still_frozen"]
