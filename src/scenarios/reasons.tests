// The report says why a copy is outstanding, and tells of every removal that was sent.
import random
import tasks
import server/scenarios { Peers, set_peer }
import /src/account { Account }
import /src/events { gain, move, use_up }
import /src/fake_game { FakeGame }
import /src/main { with_game }
import /src/names { Name }
import /src/players
import ./games { one_holder }
import ./helpers { belongings, run_recall, totals }

with scenarios
with Peers = FakeGame {}

test "a removal that the history can't confirm stays outstanding, and the report says why" {
  with_game(one_holder(), () => {
    set_peer("eu", :slow(500ms))
    (account, _) = tasks.all(
      () => run_recall(),
      () => {
        expect scenarios.becomes_true(5s, () => Peers.world.removed > 0)
        scenarios.set_peer_behavior("eu", scenarios.Behavior {
          path: "/history",
          response: :status(500),
        })
      },
    )
    expect totals(account) == (0, 0, 6)
    expect account.outstanding[0].reason.starts_with("the server accepted a removal")
  })
}

test "the report says that a removal was sent, if an impossible event comes before it" {
  Peers.false_entries = [use_up("bob/b", 1)]
  with_game(one_holder(), () => {
    account = run_recall()
    expect totals(account) == (0, 0, 6) and belongings("eu", "ann") == ["4 ore"]
    expect account.outstanding[0].reason.starts_with("the server accepted a removal")
  })
}

test "the report says that a removal was sent, while the history lags behind it" {
  Peers.holdbacks["eu"] = :stuck_at(1)
  with_game(one_holder(), () => {
    account = run_recall("--rounds {each(1, 3)}")
    expect totals(account) == (0, 0, 6) and belongings("eu", "ann") == ["4 ore"]
    expect account.outstanding[0].reason.starts_with("the server accepted a removal")
  })
}

test "copies that reach a holder after their removal aren't said to have been removed" {
  var game = one_holder()
  game.play("eu", gain("bob/b", 3, "ore"), copies: 3)
  Peers.dodges = [gain("cy/c", 1, "gem"), move("bob/b", 3, "ann/a")]
  with_game(game, () => {
    account = run_recall("--rounds 1 --at-once 1")
    expect totals(account) == (6, 0, 3) and account.outstanding[0].reason == "not yet recalled"
  })
}

test "copies that slip away and come back aren't reported with an earlier visit's reason" {
  var game = one_holder()
  game.play("eu", gain("bob/b", 3, "ore"), copies: 3)
  Peers.dodges = [move("ann/a", 10, "bob/b"), move("bob/b", 13, "ann/a")]
  with_game(game, () => {
    // Neither can be frozen in the first round, and each dodges in the second.
    for holder in ["ann", "bob"] {
      ends = Clock.now() + 1s
      Peers.leases[holder] = fake_game.Lease { server: "eu", holder: names.of(holder), ends }
    }

    account = run_recall("--rounds 2 --at-once 1")
    expect totals(account) == (0, 0, 9) and Peers.dodges.is_empty()
    expect account.outstanding.map(line => line.reason) == ["not yet recalled"]
  })
}

// The holders from whom the game has taken something that the account doesn't list as removed.
fn with_unlisted_removals(account: Account) -> Set<(Text, Name?)> {
  var holders = Set<(Text, Name?)>()
  for server, actions in Peers.world.histories {
    for at, action in actions {
      from = match action {
        :remove(units) => units.from
        :dismantle(dismantle) => dismantle.from
        else => continue
      }

      if not account.removed.any(line => line.server == server and line.event == at + 1) {
        holders.add((server, from.holder))
      }
    }
  }

  holders
}

test "whatever the histories fail to show, the report tells of every removal" (seed: u64) {
  set_time_limit(120s)
  with_game(players.played_world(seed, 40), () => {
    Peers.rng = random.new(seed ^ 1)
    longest = Peers.world.histories.values().map(actions => actions.size).max() else 0
    shown = longest + Peers.rng.below(5)
    for server in players.servers { Peers.holdbacks[server] = :stuck_at(shown) }
    Peers.turns_left = Peers.rng.below(40)
    percent = 30 * Peers.rng.below(2)
    for server in players.servers { set_peer(server, :flaky(percent), optional: true) }
    account = run_recall("--rounds {1 + Peers.rng.below(3)}")

    var accepted = Set<(Text, Name?)>(), unconfirmed = Set<(Text, Name?)>()
    for line in account.outstanding {
      holder = (line.server, line.holder)
      if line.reason.starts_with("the server accepted a removal") { accepted.add(holder) }
      if line.reason.starts_with("the removal wasn't confirmed") { unconfirmed.add(holder) }
    }

    unlisted = with_unlisted_removals(account)
    expect accepted.union(unconfirmed).has_all(unlisted) and unlisted.has_all(accepted)
  })
}
