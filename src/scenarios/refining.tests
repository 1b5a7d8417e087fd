// What's refined wholly from traced units is recalled, even if it stands for no copies.
import tasks
import server/scenarios { CommandResult, Peers, run_command }
import /src/events { craft, gain, move, receive, refine }
import /src/fake_game { FakeGame }
import /src/lines { Ending, Unexplained }
import /src/main { with_game }
import /src/world { World }
import ./games { ingots_traded, planks_received, planks_sent }
import ./helpers { belongings, list_only, run_recall, totals }

with scenarios
with Peers = FakeGame {}

// The copies, units, item and holder of each line.
fn briefly(lines: [Ending]) -> List<Text> {
  lines.map(line => "{line.copies} {line.units} {line.item} {line.holder}")
}

test "refined units are recalled from whoever has them, and a partly honest one is left" {
  with_game(ingots_traded(), () => {
    account = run_recall()
    expect account.consumed
      == [Ending { server: "eu", event: 2, holder: "ann", item: "ore", copies: 1, units: 1 }]
    expect briefly(account.removed).sorted() == ["2 1 ingot bob", "4 2 ingot ann"]
    expect account.is_settled()
    expect belongings("eu", "ann").is_empty() and belongings("eu", "bob") == ["2 ingot"]
  })
}

test "traced units that stand for no copies are outstanding, and are recalled" {
  var game = planks_received()
  game.play("us", gain("bob/s", 1, "string"))
  game.play("us", craft("bob/b", "bow", [("bob/p", 2), ("bob/s", 1)]))
  with_game(game, () => {
    expect run_command("servers copies --dry-run") == CommandResult {
      exit_code: 1,
      stdout: """
        Duplicated   1
        Removed      0
        Consumed     1
        Outstanding  0

        Consumed
        copies  units  in     server  holder  event
        1       1      plank  eu      ann     4

        Outstanding
        copies  units  in     server  holder  why
        0       1      plank  us      bob     not yet recalled
        0       1      bow    us      bob     not yet recalled

        No inventory was left frozen.

        """,
    }

    account = run_recall()
    expect briefly(account.removed) == ["0 1 plank bob", "0 1 bow bob"] and account.is_settled()
    expect belongings("us", "bob") == ["1 string"]
  })
}

test "a transfer of traced units that stand for no copies is outstanding until it arrives" {
  with_game(planks_sent(), () => {
    expect run_recall("--rounds 1").outstanding.map(line => (line.copies, line.units, line.reason))
      == [(0, 3, "sent to us in event 3, and not seen to arrive")]

    (account, _) = tasks.all(
      () => run_recall(),
      () => {
        _ = tasks.sleep(5s)
        Peers.world.play("us", receive("bob/p", 3, "plank", "eu", 3))
      },
    )
    expect briefly(account.removed) == ["0 3 plank bob"] and account.is_settled()
  })
}

test "traced units that stand for no copies are chased, and taking some is progress" {
  Peers.dodges = [refine("bob/p", 2, "cy/s", 6, "stick"), move("cy/s", 6, "dee/s")]
  with_game(planks_received(), () => {
    began = Clock.now()
    account = run_recall("--pause 1m")
    expect briefly(account.removed) == ["0 1 plank bob", "0 6 stick dee"] and account.is_settled()

    // Only the second round takes nothing.
    expect 1m <= Clock.now() - began < 2m
  })
}

test "a longer list finds more refined units, and a shorter one can't explain their removal" {
  var game = World {}
  for (count, copies) in [(3, 3), (3, 3), (2, 0)] {
    game.play("eu", gain("ann/a", count, "ore"), copies)
  }

  game.play("eu", refine("ann/a", 8, "ann/i", 4, "ingot"))
  with_game(game, () => {
    list_only(0, 1)
    first = run_recall()
    expect totals(first) == (2, 1, 0)
      and first.removed.map(line => (line.event, line.units)) == [(5, 1)]

    list_only(0, 0)
    unexplained = [Unexplained { server: "eu", event: 5, holder: "ann", item: "ingot" }]
    expect totals(run_recall(unexplained: unexplained)) == (0, 0, 0)

    list_only(0, 2)
    last = run_recall()
    expect totals(last) == (6, 0, 0) and last.is_settled()
    expect briefly(last.removed) == ["2 1 ingot ann", "4 2 ingot ann"]
    expect belongings("eu", "ann") == ["1 ingot"]
  })
}
