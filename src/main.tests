// These tests run the real main against fake game servers, on a simulated network and clock.
import server/scenarios { CommandResult, Peers, peer_address, run_command, set_peer, write_file }
import ./account { Account }
import ./events { craft, gain, move, receive, send, use_up }
import ./fake_game { FakeGame }
import ./players
import ./world { World }

with scenarios
with Peers = FakeGame {}

fn with_game(take game: World, scene: fn()) {
  entries = game.duplications.map(
    ((id, item, copies)) => json.object()
      .put("server", id.server)
      .put("event", id.event)
      .put("item", item)
      .put("copies", copies)
      .finish()
  )
  addresses = Map.of(players.servers, name => (name, peer_address(name)))
  Peers.world = game
  scenarios.run(
    main,
    autostart: false,
    settings: ["RECALL_TOKEN=placeholder-token"],
    files: [("servers", json.encode(addresses)), ("copies", "[{entries.join(",")}]")],
    scene,
  )
}

fn run_recall(options: Str = "") -> Account {
  run = run_command("servers copies --json {options}")
  account = json.decode<Account>(run.stdout)
  expect run.exit_code == if account.is_settled() { 0 } else { 1 }
  account
}

fn Account.totals(self) -> (Int, Int, Int) {
  (@removed_copies(), @consumed_copies(), @outstanding_copies())
}

// Ann makes 12 copies of ore. She keeps 2, and Bob mixes 4 with his own. Cy, on another server,
// gets 6: one is used up, and the other five end up in a blade, which is then made into a sword.
fn incident() -> World {
  var game = World {}
  game.play("eu", gain("ann/a", 12, "ore"), copies: 12)
  for action in [gain("bob/b", 3, "ore"), move("ann/a", 4, "bob/b"), send("ann/a", 6, "us")] {
    game.play("eu", action)
  }

  for action in [
    receive("cy/a", 6, "ore", "eu", 4),
    use_up("cy/a", 1),
    gain("cy/a", 2, "ore"),
    gain("cy/l", 1, "leather"),
    craft("cy/h", "hilt", [("cy/l", 1)]),
    craft("cy/b", "blade", [("cy/a", 7)]),
    craft("cy/s", "sword", [("cy/b", 1), ("cy/h", 1)]),
  ] {
    game.play("us", action)
  }

  game
}

test "the trace finds every holder" {
  with_game(incident(), () => {
    expect run_command("servers copies") == CommandResult {
      exit_code: 1,
      stdout: """
        Duplicated   12
        Removed       0
        Consumed      1
        Outstanding  11

        Consumed
        copies  in   server  holder  event
        1       ore  us      cy      2

        Outstanding
        copies  in     server  holder  why
        2       ore    eu      ann     not yet recalled
        4       ore    eu      bob     not yet recalled
        5       sword  us      cy      not yet recalled

        No inventory was left frozen.

        """,
    }
  })
}

test "copies that went to a server that's down are out of reach" {
  with_game(incident(), () => {
    set_peer("us", :down)
    account = run_recall()
    expect account.totals() == (0, 0, 12) and account.server_problems.keys() == ["us"]
    expect account.outstanding[2].reason == "sent to us in event 4, and not seen to arrive"
  })
}

test "bad input is refused" {
  entry = `{"server":"eu","event":1,"item":"ore","copies":9223372036854775807}`
  (file, contents, message) = each(
    ("copies", "[{entry},{entry}]", "event 1 of eu is listed twice"),
    ("copies", "[{entry},{entry.replace(":1,", ":2,")}]", "too many copies"),
    ("copies", "[{entry.replace("eu", "mars")}]", "no server named mars"),
    ("copies", "[{entry.replace(":1,", ":0,")}]", "event"),
    ("servers", "\{\"eu\": \"nowhere\"\}", "the address of eu isn't a URL"),
  )
  with_game(incident(), () => {
    write_file(file, contents)
    run = run_command("servers copies")
    expect run.exit_code == 2 and run.stderr.contains(message) and run.stdout == ""
  })
}
