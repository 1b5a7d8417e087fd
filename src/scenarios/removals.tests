// Copies are removed, but only from a frozen inventory that holds what the trace says.
import tasks
import server/scenarios { CommandResult, Peers, run_command, set_peer }
import /src/events { gain, move, use_up }
import /src/fake_game { FakeGame }
import /src/main { with_game }
import /src/world { World }
import ./games { crowd, incident, one_holder }
import ./helpers { belongings, is_everyone_released, run_recall, totals }

with scenarios
with Peers = FakeGame {}

test "a dry run finds every holder, and freezes nobody" {
  with_game(incident(), () => {
    expect run_command("servers copies --dry-run") == CommandResult {
      exit_code: 1,
      stdout: """
        Duplicated   12
        Removed       0
        Consumed      1
        Outstanding  11

        Consumed
        copies  units  in   server  holder  event
        1       1      ore  us      cy      2

        Outstanding
        copies  units  in     server  holder  why
        2       2      ore    eu      ann     not yet recalled
        4       4      ore    eu      bob     not yet recalled
        5       1      sword  us      cy      not yet recalled

        No inventory was left frozen.

        """,
    }

    expect Peers.leases.is_empty()
  })
}

test "the copies are removed, and honest units are kept or returned" {
  with_game(incident(), () => {
    expect totals(run_recall()) == (11, 1, 0)
    expect belongings("eu", "ann").is_empty()
    expect belongings("eu", "bob") == ["3 ore"]
    expect belongings("us", "cy") == ["1 hilt", "2 ore"]
    expect Peers.leases.size == 3 and is_everyone_released()

    // The histories now have the removals, so a second run has nothing to do.
    expect totals(run_recall()) == (11, 1, 0) and Peers.leases.size == 3
  })
}

test "holders are visited together, up to the limit" {
  with_game(crowd("eu", 7), () => {
    set_peer("eu", :slow(100ms))
    expect totals(run_recall("--at-once 3")) == (7, 0, 0) and Peers.most_frozen == 3
  })
}

test "an inventory that doesn't match the history is left alone" {
  var tampered = incident()
  tampered.stacks[("eu", events.slot("bob/b"))].pop()
  with_game(tampered, () => {
    account = run_recall()
    expect totals(account) == (7, 1, 4) and belongings("eu", "bob") == ["6 ore"]
    expect account.outstanding[0].reason.contains("doesn't match") and is_everyone_released()
  })
}

// Ann gives her ore to Bob and gains as much again, so her stack looks just as it did.
fn swapped() -> World {
  var game = one_holder()
  for action in [move("ann/a", 10, "bob/b"), gain("ann/a", 10, "ore")] { game.play("eu", action) }
  game
}

test "nothing is taken while the history is behind the inventory, even if the stacks match" {
  Peers.holdbacks["eu"] = :stuck_at(1)
  with_game(swapped(), () => {
    account = run_recall()
    expect totals(account) == (0, 0, 6) and belongings("eu", "ann") == ["10 ore"]
    expect account.outstanding[0].reason.contains("as far as the holder's latest move")
    expect is_everyone_released()
  })
}

test "nothing is taken from a holder whose latest move is impossible" {
  Peers.false_entries = [use_up("ann/a", 11)]
  with_game(one_holder(), () => {
    account = run_recall()
    expect totals(account) == (0, 0, 6) and belongings("eu", "ann") == ["10 ore"]
    expect account.server_problems["eu"].contains("event 2 is impossible")
    expect Peers.leases.size == 1 and is_everyone_released()
  })
}

test "a removal that comes after its freeze has ended takes nothing, and is tried again" {
  with_game(one_holder(), () => {
    set_peer("eu", :slow(500ms))
    (account, _) = tasks.all(
      () => run_recall("--rounds 1"),
      () => {
        expect scenarios.becomes_true(5s, () => Peers.leases.size == 1)
        (id, now) = (Peers.leases.keys()[0], Clock.now())
        Peers.leases[id].ends = now
      },
    )
    expect totals(account) == (0, 0, 6) and belongings("eu", "ann") == ["10 ore"]
    expect account.outstanding[0].reason.starts_with("the removal wasn't confirmed")
    expect totals(run_recall()) == (6, 0, 0) and is_everyone_released()
  })
}

test "a holder who's under someone else's freeze is recalled once it ends" {
  with_game(one_holder(), () => {
    Peers.leases["theirs"] = fake_game.Lease { server: "eu", holder: "ann", ends: Clock.now() + 9s }
    expect run_recall("--rounds 1").outstanding[0].reason.starts_with("couldn't be frozen")
    expect totals(run_recall()) == (6, 0, 0) and not Peers.released.has("theirs")
  })
}
