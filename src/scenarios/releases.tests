// Every freeze is released, or else named.
import server/scenarios { Peers, run_command, start_command }
import /src/events
import /src/fake_game { FakeGame }
import /src/main { with_game }
import ./games { crowd, one_holder }
import ./helpers { is_everyone_released, run_recall, totals }

with scenarios
with Peers = FakeGame {}

test "a release that fails is tried again before the command stops" {
  Peers.failing_releases = 3
  with_game(one_holder(), () => { expect run_recall().is_settled() and is_everyone_released() })
}

test "a server that won't release gets no more freezes that round, and the frozen are named" {
  Peers.failing_releases = 1000
  with_game(crowd("eu", 7), () => {
    account = run_recall("--rounds 1 --at-once 2")
    expect account.still_frozen.map(freeze => freeze.holder) == ["player0", "player1"]
    expect Peers.leases.size == 2 and is_everyone_released(except: account.still_frozen)
  })
}

test "the command doesn't succeed while anyone may be frozen, even with every copy removed" {
  Peers.failing_releases = 1000
  with_game(one_holder(), () => {
    run = run_command("servers copies")
    expect run.exit_code == 1 and run.stdout.contains("Outstanding  0")
    expect run.stdout.contains("May still be frozen")
  })
}

test "a server gets no more freezes in later rounds while it still won't release" {
  Peers.failing_releases = 1000
  with_game(crowd("eu", 7), () => {
    account = run_recall("--at-once 2")
    expect totals(account) == (2, 0, 5) and Peers.leases.size == 2
    expect is_everyone_released(except: account.still_frozen)
  })
}

test "a holder who still has copies isn't frozen again until their release is confirmed" {
  var tampered = one_holder()
  tampered.stacks[("eu", events.slot("ann/a"))].pop()
  Peers.failing_releases = 1000
  with_game(tampered, () => {
    // By the second round, the first freeze has run out, and the server would accept another.
    account = run_recall("--rounds 3 --pause 20s")
    expect Peers.leases.size == 1 and account.still_frozen.size == 1
  })
}

test "the recall carries on once a failed release goes through" {
  Peers.failing_releases = 6  // Each try makes three requests, so this lasts for two rounds.
  with_game(crowd("eu", 7), () => {
    expect run_recall("--rounds 3 --at-once 1").is_settled() and is_everyone_released()
  })
}

test "if the report is lost, the frozen are named on standard error" {
  Peers.failing_releases = 1000
  with_game(one_holder(), () => {
    process = start_command("servers copies")
    process.close_output()
    expect process.wait_for_exit(5m) == 3 and process.stderr().contains("eu      ann")
  })
}
