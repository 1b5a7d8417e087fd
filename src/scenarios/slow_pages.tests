// A page may be slow so long as it keeps coming, but a frozen player doesn't wait for it.
import json
import tasks
import server/scenarios { Peers, set_peer, start_command }
import /src/account { Account }
import /src/events { gain }
import /src/fake_game { FakeGame }
import /src/main { with_game }
import ./games { one_holder }
import ./helpers { is_everyone_released, run_recall, totals }

with scenarios
with Peers = FakeGame {}

// Gives eu's pages about this size, and has each arrive bit by bit over that time.
fn slow_down_pages(bytes: Int, send_duration: Duration) {
  Peers.padding = bytes
  scenarios.set_peer_behavior("eu", scenarios.Behavior { path: "/history", send_duration })
}

test "a large page is read to its end over a slow link" {
  with_game(one_holder(), () => {
    slow_down_pages(1_500_000, 15s)
    expect totals(run_recall("--rounds 1")) == (6, 0, 0)
  })
}

type Kilobytes = Int where 0 <= it <= 600
type Seconds = Int where 1 <= it <= 90

test "a page is read just if it takes under 10 s, or 100 KB come in each" (
  size: Kilobytes,
  time: Seconds,
) {
  set_time_limit(120s)
  with_game(one_holder(), () => {
    slow_down_pages(1000 * size, 1s * time)
    began = Clock.now()
    problems = run_recall("--dry-run").server_problems

    // The fake sends a page in steps, so a pace that's near the limit may go either way.
    if time < 10 or size >= 12 * time { expect problems.is_empty() }
    if time > 10 and size < 10 * time {
      expect problems["eu"].ends_with("the call's timeout (10 s by default) ran out")
      expect 30s <= Clock.now() - began < 31s
    }
  })
}

test "a frozen player doesn't wait for a slow page" {
  Peers.dodges = [gain("ann/g", 1, "gem")]
  with_game(one_holder(), () => {
    slow_down_pages(1_500_000, 15s)
    expect totals(run_recall("--rounds 1")) == (0, 0, 6)
    expect Peers.held_for.size == 1 and 6s <= Peers.held_for[0] < 7s
  })
}

test "a visit ends with its freeze, however much history is left to read" {
  with_game(one_holder(), () => {
    set_peer("eu", :slow(1s))
    process = start_command("servers copies --json --rounds 1")
    _ = tasks.sleep(1500ms)  // The history has been read by now, and the freeze is on its way.
    for _ in 0..100 { Peers.world.play("eu", gain("ann/g", 1, "gem")) }

    expect scenarios.becomes_true(5s, () => Peers.leases.size == 1)
    _ = tasks.sleep(12s)
    expect is_everyone_released() and process.wait_for_exit(5m) == 1
  })
}

test "a signal gets a report while a slow page is arriving, before or after a round" {
  with_game(one_holder(), () => {
    slow_down_pages(1_500_000, 100s)
    process = start_command("servers copies --json")
    _ = tasks.sleep(each(15s, 115s))
    process.signal(:int)
    expect process.wait_for_exit(11s) == 130 and is_everyone_released()
    expect json.decode<Account>(process.stdout()).server_problems.keys() == ["eu"]
  })
}
