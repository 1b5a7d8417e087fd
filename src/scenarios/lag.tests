// A history that lags gets 2 seconds to reach a freeze's last event.
import json
import random
import tasks
import server/scenarios { Peers, set_peer, start_command }
import /src/account { Account }
import /src/events { gain, move }
import /src/fake_game { FakeGame }
import /src/main { with_game }
import /src/players
import /src/world { World }
import ./games { crowd, one_holder }
import ./helpers { belongings, is_everyone_released, run_recall, totals }

with scenarios
with Peers = FakeGame {}

// Fifty players on a busy server have a copy each, which its history shows.
fn lagging_by(lag: Duration) -> World {
  Peers.holdbacks["us"] = :lag(lag)
  Peers.is_busy = true
  crowd("us", 50)
}

test "a busy server's copies are removed though its history lags" {
  with_game(lagging_by(each(100ms, 1s, 2s)), () => {
    account = run_recall()
    expect totals(account) == (50, 0, 0) and account.server_problems.is_empty()
    expect is_everyone_released()
  })
}

test "a history that's too far behind gets three short freezes, and is reported" {
  with_game(lagging_by(each(2100ms, 60s)), () => {
    account = run_recall("--at-once 1 --rounds 1")
    expect account.server_problems == Map.of_pairs([("us", "its history lags")])
    expect Peers.held_for.size == 3 and Peers.held_for.all(time => 2s <= time < 2100ms)
    expect Peers.world.removed == 0 and is_everyone_released()
  })
}

test "a holder who moved while the history lagged loses only what's still there" {
  Peers.holdbacks["eu"] = :lag(1s)
  Peers.dodges = [move("ann/a", 7, "bob/b")]
  with_game(one_holder(), () => {
    _ = run_recall("--rounds 1")
    expect Peers.world.removed == 3 and belongings("eu", "ann").is_empty()
  })
}

test "a history that doesn't lag may take more than 2 s to read during a freeze" {
  with_game(one_holder(), () => {
    set_peer("eu", :slow(1s))
    process = start_command("servers copies --rounds 1")
    _ = tasks.sleep(1500ms)  // The history has been read by now, and the freeze is on its way.
    for _ in 0..16 { Peers.world.play("eu", gain("ann/g", 1, "gem")) }
    expect process.wait_for_exit(5m) == 0
  })
}

test "a signal ends the wait for a history, and isn't taken for lag" {
  with_game(lagging_by(60s), () => {
    process = start_command("servers copies --json")
    _ = tasks.sleep(1s)
    process.signal(:int)
    expect process.wait_for_exit(500ms) == 130 and is_everyone_released()
    expect json.decode<Account>(process.stdout()).server_problems.is_empty()
  })
}

// The fake fails the test if a removal takes an honest unit, as one judged too early would.
test "whatever the lag, a freeze is short, and up to 2 s of it keeps no copy in play" (seed: u64) {
  set_time_limit(120s)
  with_game(players.played_world(seed, 40), () => {
    Peers.rng = random.new(seed ^ 1)
    lag = 1ms * Peers.rng.below(3000)
    for server in players.servers { Peers.holdbacks[server] = :lag(lag) }
    (Peers.is_busy, Peers.turns_left) = (Peers.rng.below(2) == 0, 60)
    _ = run_recall("--rounds 2")

    Peers.turns_left = 0
    _ = tasks.sleep(lag)
    account = run_recall("--rounds 2")
    expect is_everyone_released() and Peers.held_for.all(time => time < 2500ms)
    if lag <= 2s {
      expect Peers.world.stacks.all((_, units) => world.traced_among(units) == 0)
      expect account.server_problems.is_empty()
    }
  })
}
