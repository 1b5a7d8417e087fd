// After a signal, the command releases everyone and reports.
import json
import tasks
import unix
import server/scenarios { Peers, set_peer, start_command }
import /src/account { Account }
import /src/events { gain }
import /src/fake_game { FakeGame }
import /src/main { with_game }
import /src/players
import /src/world { World }
import ./games { crowd, incident, one_holder }
import ./helpers { is_everyone_released }

with scenarios
with Peers = FakeGame {}

test "a signal at any moment leaves nobody frozen, and a true account" {
  with_game(incident(), () => {
    for server in players.servers { set_peer(server, :slow(100ms)) }
    process = start_command("servers copies --json --at-once 1")
    _ = tasks.sleep(50ms + 100ms * each(0..8))
    (signal, exit_code) = each((unix.SignalKind.int, 130), (:term, 143), (:hup, 129))
    process.signal(signal)
    expect process.wait_for_exit(5s) == exit_code

    _ = tasks.sleep(1s)
    account = json.decode<Account>(process.stdout())
    expect account.removed_copies() == Peers.world.removed and account.duplicated == 12
    expect is_everyone_released() and account.still_frozen.is_empty()
  })
}

test "after a signal, nobody else is visited" {
  with_game(crowd("eu", 7), () => {
    set_peer("eu", :slow(500ms))
    process = start_command("servers copies --at-once 1")
    expect scenarios.becomes_true(5s, () => Peers.leases.size == 1)
    process.signal(:int)
    expect process.wait_for_exit(1m) == 130
    expect Peers.leases.size == 1 and Peers.released.size == 1
  })
}

test "after a signal, a release that fails gets a second try, on any server" {
  server = each(players.servers)
  var game = World {}
  game.play(server, gain("ann/a", 1, "ore"), copies: 1)
  Peers.failing_releases = 3
  with_game(game, () => {
    set_peer(server, :slow(500ms))
    process = start_command("servers copies")
    expect scenarios.becomes_true(5s, () => Peers.leases.size == 1)
    process.signal(:hup)
    expect process.wait_for_exit(1m) == 129 and is_everyone_released()
    expect process.stdout().contains("No inventory was left frozen.")
  })
}

// The command's grace period has to outlast all of its time limits.
test "after a signal, the frozen are named even if every server hangs" {
  with_game(crowd("eu", 7), () => {
    set_peer("eu", :slow(500ms))
    process = start_command("servers copies --json")
    expect scenarios.becomes_true(5s, () => Peers.leases.size == 7)
    for server in players.servers { set_peer(server, :stall) }
    process.signal(:term)
    expect process.wait_for_exit(1m) == 143

    account = json.decode<Account>(process.stdout())
    expect account.still_frozen.size == 7 and is_everyone_released(except: account.still_frozen)
  })
}

test "if the report is lost after a signal, the frozen are still named" {
  Peers.failing_releases = 1000
  with_game(one_holder(), () => {
    process = start_command("servers copies")
    expect scenarios.becomes_true(5s, () => Peers.leases.size == 1)
    process.close_output()
    process.signal(:hup)
    expect process.wait_for_exit(1m) == 129 and process.stderr().contains("eu      ann")
  })
}
