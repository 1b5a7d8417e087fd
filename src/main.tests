// The command line and the two files. The tests of each rule are in scenarios/. All of them run the
// real main against fake game servers, on a simulated network and clock.
import server/scenarios { CommandResult, Peers, peer_address, run_command, write_file }
import ./fake_game { FakeGame }
import ./players
import ./world { World }
import ./scenarios/games { incident }

with scenarios
with Peers = FakeGame {}

// Plays the scene on a machine that has the command and its two files, with this game's servers.
pub fn with_game(take game: World, scene: fn()) {
  listed = json.encode(game.duplications)
  addresses = Map.of(players.servers, name => (name, peer_address(name)))
  Peers.world = game
  scenarios.run(
    main,
    autostart: false,
    settings: ["RECALL_TOKEN=placeholder-token"],
    files: [("servers", json.encode(addresses)), ("copies", listed)],
    scene,
  )
}

test "an empty list is accounted for, and the JSON ends with the unexplained" {
  with_game(World {}, () => {
    write_file("servers", "\{\}")
    options = each("--json", "--dry-run --json", "--json --at-once 3 --rounds 2 --pause 10ms")
    expect run_command("servers copies {options}") == CommandResult {
      stdout: """
        \{
          "duplicated": 0,
          "removed": [],
          "consumed": [],
          "outstanding": [],
          "still_frozen": [],
          "server_problems": \{\},
          "unexplained": []
        \}

        """,
    }

    expect run_command("servers copies {each("", "--dry-run")}") == CommandResult {
      stdout: """
        Duplicated   0
        Removed      0
        Consumed     0
        Outstanding  0

        No inventory was left frozen.

        """,
    }

    write_file("copies", `[{"server": "mars", "event": 1, "item": "star", "copies": 3}]`)
    run = run_command("servers copies --json")
    expect run.exit_code == 2 and run.stdout == "" and run.stderr.contains("mars")
  })
}

test "a bad command line is refused" {
  (arguments, message) = each(
    ("servers copies --at-once 0", "least"),
    ("servers copies --pause soon", "time"),
    ("servers missing", "missing"),
  )
  with_game(World {}, () => {
    run = run_command(arguments)
    expect run.exit_code == 2 and run.stderr.contains(message) and run.stdout == ""
  })
}

test "--by-holder with --json is refused before any server is asked" {
  with_game(incident(), () => {
    run = run_command("servers copies {each("--by-holder --json", "--json --dry-run --by-holder")}")
    expect run.exit_code == 2 and run.stdout == ""
    expect run.stderr.contains("--by-holder can't be used with --json")
    expect Peers.respond never called
  })
}

test "bad input is refused" {
  entry = `{"server":"eu","event":1,"item":"ore","copies":9223372036854775807}`
  (file, contents, message) = each(
    ("copies", "[{entry},{entry}]", "event 1 of eu is listed twice"),
    ("copies", "[{entry},{entry.replace(":1,", ":2,")}]", "too many copies"),
    ("copies", "[{entry.replace("eu", "mars")}]", "no server named mars"),
    ("copies", "[{entry.replace(":1,", ":0,")}]", "event"),
    ("copies", `[{"server": "eu", "event": 1, "item": "ore", "copies": 4, "units": 2}]`, "allowed"),
    ("copies", `[{"server": "eu", "event": 1, "copies": 2}]`, "item"),
    ("copies", `[{"server": "eu", "event": 1, "item": "ore", "copies": 0}]`, "least"),
    ("copies", `[{"server": "eu", "event": 1, "item": "ore", "copies": 0.25}]`, "whole"),
    ("copies", `[{"server": "mars", "event": 1, "item": "ore\ud83d", "copies": 2}]`, "half"),
    ("copies", `[{"server": "mars", "event": 1, "item": "ore\ud83d\ude00", "copies": 2}]`, "mars"),
    ("copies", `[{"server": "\u006dars", "event": 1, "item": "ore\\ud83d", "copies": 2}]`, "mars"),
    ("servers", `{"eu\ud83d": "http://127.0.0.1:1"}`, "half"),
    ("servers", "\{\"eu\": \"nowhere\"\}", "the address of eu isn't a URL"),
  )
  with_game(incident(), () => {
    write_file(file, contents)
    run = run_command("servers copies")
    expect run.exit_code == 2 and run.stderr.contains(message) and run.stdout == ""
  })
}
