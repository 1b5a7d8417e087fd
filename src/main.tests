// These tests run the real main against fake game servers, on a simulated network and clock.
import server/scenarios { CommandResult, Peers, peer_address, run_command, set_peer, write_file }
import ./account { Account }
import ./events { craft, gain, move, receive, send, use_up }
import ./fake_game { FakeGame }
import ./history
import ./players
import ./world { World }

with scenarios
with Peers = FakeGame {}

fn with_game(take game: World, scene: fn()) {
  entries = game.duplications.map(
    ((id, item, copies)) => json.object()
      .put("server", id.server)
      .put("event", id.event)
      .put("item", item)
      .put("copies", copies)
      .finish()
  )
  addresses = Map.of(players.servers, name => (name, peer_address(name)))
  Peers.world = game
  scenarios.run(
    main,
    autostart: false,
    settings: ["RECALL_TOKEN=placeholder-token"],
    files: [("servers", json.encode(addresses)), ("copies", "[{entries.join(",")}]")],
    scene,
  )
}

fn run_recall(options: Str = "") -> Account {
  run = run_command("servers copies --json {options}")
  account = json.decode<Account>(run.stdout)
  expect run.exit_code == if account.is_settled() { 0 } else { 1 }
  account
}

fn Account.totals(self) -> (Int, Int, Int) {
  (@removed_copies(), @consumed_copies(), @outstanding_copies())
}

// Ann makes 12 copies of ore. She keeps 2, and Bob mixes 4 with his own. Cy, on another server,
// gets 6: one is used up, and the other five end up in a blade, which is then made into a sword.
fn incident() -> World {
  var game = World {}
  game.play("eu", gain("ann/a", 12, "ore"), copies: 12)
  for action in [gain("bob/b", 3, "ore"), move("ann/a", 4, "bob/b"), send("ann/a", 6, "us")] {
    game.play("eu", action)
  }

  for action in [
    receive("cy/a", 6, "ore", "eu", 4),
    use_up("cy/a", 1),
    gain("cy/a", 2, "ore"),
    gain("cy/l", 1, "leather"),
    craft("cy/h", "hilt", [("cy/l", 1)]),
    craft("cy/b", "blade", [("cy/a", 7)]),
    craft("cy/s", "sword", [("cy/b", 1), ("cy/h", 1)]),
  ] {
    game.play("us", action)
  }

  game
}

test "a dry run finds every holder, and freezes nobody" {
  with_game(incident(), () => {
    expect run_command("servers copies --dry-run") == CommandResult {
      exit_code: 1,
      stdout: """
        Duplicated   12
        Removed       0
        Consumed      1
        Outstanding  11

        Consumed
        copies  in   server  holder  event
        1       ore  us      cy      2

        Outstanding
        copies  in     server  holder  why
        2       ore    eu      ann     not yet recalled
        4       ore    eu      bob     not yet recalled
        5       sword  us      cy      not yet recalled

        No inventory was left frozen.

        """,
    }

    expect Peers.leases.is_empty()
  })
}

fn belongings(server: Str, holder: Str) -> List<Text> {
  Peers.world.stacks
    .filter_map(((home, slot), units) => {
      if home == server and slot.holder == holder { "{units.size} {units[0].item}" } else { none }
    })
    .sorted()
}

fn is_everyone_released() -> Bool { Peers.leases.all((id, _) => Peers.released.has(id)) }

test "the copies are removed, and honest units are kept or returned" {
  with_game(incident(), () => {
    expect run_recall().totals() == (11, 1, 0)
    expect belongings("eu", "ann").is_empty()
    expect belongings("eu", "bob") == ["3 ore"]
    expect belongings("us", "cy") == ["1 hilt", "2 ore"]
    expect Peers.leases.size == 3 and is_everyone_released()

    // The histories now have the removals, so a second run has nothing to do.
    expect run_recall().totals() == (11, 1, 0) and Peers.leases.size == 3
  })
}

test "holders are visited together, up to the limit" {
  var crowd = World {}
  for i in 0..7 { crowd.play("eu", gain("player{i}/a", 1, "ore"), copies: 1) }
  with_game(crowd, () => {
    set_peer("eu", :slow(100ms))
    expect run_recall("--at-once 3").totals() == (7, 0, 0) and Peers.most_frozen == 3
  })
}

test "an inventory that doesn't match the history is left alone" {
  var tampered = incident()
  tampered.stacks[("eu", events.slot("bob/b"))].pop()
  with_game(tampered, () => {
    account = run_recall()
    expect account.totals() == (7, 1, 4) and belongings("eu", "bob") == ["6 ore"]
    expect account.outstanding[0].reason.contains("doesn't match") and is_everyone_released()
  })
}

test "nobody is frozen on a server whose history contradicts the list" {
  var mislisted = incident()
  mislisted.duplications.push((history.EventId { server: "eu", event: 2 }, "gem", 1))
  with_game(mislisted, () => {
    account = run_recall()
    expect account.totals() == (0, 0, 13) and Peers.leases.is_empty()
    expect account.server_problems["eu"].contains("event 2 is impossible")
  })
}

test "copies that went to a server that's down are out of reach" {
  with_game(incident(), () => {
    set_peer("us", :down)
    account = run_recall()
    expect account.totals() == (6, 0, 6) and account.server_problems.keys() == ["us"]
    expect account.outstanding[0].reason == "sent to us in event 4, and not seen to arrive"
  })
}

test "bad input is refused" {
  entry = `{"server":"eu","event":1,"item":"ore","copies":9223372036854775807}`
  (file, contents, message) = each(
    ("copies", "[{entry},{entry}]", "event 1 of eu is listed twice"),
    ("copies", "[{entry},{entry.replace(":1,", ":2,")}]", "too many copies"),
    ("copies", "[{entry.replace("eu", "mars")}]", "no server named mars"),
    ("copies", "[{entry.replace(":1,", ":0,")}]", "event"),
    ("servers", "\{\"eu\": \"nowhere\"\}", "the address of eu isn't a URL"),
  )
  with_game(incident(), () => {
    write_file(file, contents)
    run = run_command("servers copies")
    expect run.exit_code == 2 and run.stderr.contains(message) and run.stdout == ""
  })
}
