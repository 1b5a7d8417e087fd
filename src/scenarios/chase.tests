// Copies that slip away are chased, round after round.
import tasks
import server/scenarios { Peers, set_peer }
import /src/events { craft, gain, move, receive, send }
import /src/fake_game { FakeGame }
import /src/main { with_game }
import ./games { one_holder }
import ./helpers { belongings, is_everyone_released, run_recall, totals }

with scenarios
with Peers = FakeGame {}

test "copies that are passed on just before each freeze are chased" {
  Peers.dodges = [move("ann/a", 7, "bob/b"), move("bob/b", 7, "cy/c")]
  with_game(one_holder(), () => {
    expect totals(run_recall()) == (6, 0, 0)
    expect belongings("eu", "ann").is_empty() and belongings("eu", "cy") == ["4 ore"]
    expect is_everyone_released()
  })
}

test "a holder can't escape by staying busy" {
  Peers.dodges = [craft("ann/b", "blade", [("ann/a", 10)])]
  with_game(one_holder(), () => {
    expect totals(run_recall("--rounds 1")) == (6, 0, 0) and belongings("eu", "ann") == ["4 ore"]
  })
}

test "someone who's been seen to pass their copies on isn't frozen" {
  var game = one_holder()
  game.play("eu", gain("bob/b", 3, "ore"), copies: 3)
  Peers.dodges = [move("bob/b", 3, "ann/a")]
  with_game(game, () => {
    expect totals(run_recall("--at-once 1")) == (9, 0, 0) and Peers.leases.size == 1
  })
}

test "copies that outrun the last round are reported where they are" {
  Peers.dodges = [move("ann/a", 10, "bob/b"), move("bob/b", 10, "cy/c")]
  with_game(one_holder(), () => {
    account = run_recall("--rounds 2")
    expect totals(account) == (0, 0, 6) and account.outstanding[0].holder == "cy"
  })
}

test "the chase waits for a server to come back and a transfer to arrive" {
  Peers.dodges = [send("ann/a", 10, "us")]
  with_game(one_holder(), () => {
    set_peer("us", :down)
    (account, _) = tasks.all(
      () => run_recall(),
      () => {
        _ = tasks.sleep(5s)
        Peers.world.play("us", receive("cy/c", 10, "ore", "eu", 2))
        set_peer("us", :ok)
      },
    )
    expect totals(account) == (6, 0, 0) and account.server_problems.is_empty()
  })
}
