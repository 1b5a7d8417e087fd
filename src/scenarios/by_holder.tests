// The table by holder shows the same account, and calls nobody clear who may have a traced unit.
import json
import random
import server/scenarios { CommandResult, Peers, peer_address, run_command, set_peer, write_file }
import /src/account { Account }
import /src/events { craft, gain, move, receive, send, use_up }
import /src/fake_game { FakeGame, Fault }
import /src/main { with_game }
import /src/names { Name }
import /src/players
import /src/report { lines_under }
import /src/world { World }
import ./games { crowd, ingots_traded, one_holder, planks_received }
import ./helpers { belongings, list_only, run_recall }

with scenarios
with Peers = FakeGame {}

// What a run with `--by-holder` shows. Each row has one space between its cells.
data Summary { rows: List<Text>, is_finished: Bool, exit_code: Int }

fn summary_of(run: CommandResult) -> Summary {
  is_finished = run.stdout.ends_with("\n\nThe recall is finished.\n")
  expect is_finished or run.stdout.ends_with("\n\nThe recall isn't finished.\n")
  Summary { rows: lines_under("By holder", run.stdout), is_finished, exit_code: run.exit_code }
}

fn run_by_holder(options: Str = "") -> Summary {
  summary_of(run_command("servers copies --by-holder {options}"))
}

// Bob gains two copies on eu.
fn bobs_copies() -> World {
  var game = World {}
  game.play("eu", gain("bob/b", 2, "ore"), copies: 2)
  game
}

test "by holder, a dry run shows who's pending, and a real run leaves them clear" {
  with_game(ingots_traded(), () => {
    expect run_by_holder("--dry-run") == Summary {
      rows: ["eu ann 0 1 4 pending", "eu bob 0 0 2 pending"],
      is_finished: false,
      exit_code: 1,
    }

    expect Peers.asked.is_empty()

    run = run_command("servers copies --by-holder")
    expect run.exit_code == 0
    expect run.stdout == """
      Duplicated   7
      Removed      6
      Consumed     1
      Outstanding  0

      By holder
      server  holder  removed  consumed  outstanding  status
      eu      ann     4        1         0            clear
      eu      bob     2        0         0            clear

      No inventory was left frozen.

      The recall is finished.

      """
  })
}

test "by holder, a name on two servers is two holders, and a transfer counts for its sender" {
  var game = World {}
  game.play("eu", gain("ann/a", 5, "ore"), copies: 5)
  game.play("eu", send("ann/a", 2, "us"))
  game.play("us", gain("ann/a", 5, "ore"), copies: 5)
  game.play("us", use_up("ann/a", 5))
  with_game(game, () => {
    expect run_by_holder() == Summary {
      rows: ["eu ann 3 0 2 pending", "us ann 0 5 0 clear"],
      is_finished: false,
      exit_code: 1,
    }
  })
}

test "by holder, a server's copies that were never reached share a row" {
  var game = World {}
  game.play("eu", gain("bob/b", 2, "ore"), copies: 2)
  game.play("us", gain("cy/c", 3, "ore"), copies: 3)
  game.play("us", gain("dee/d", 1, "ore"), copies: 1)
  with_game(game, () => {
    set_peer("us", :down)
    run = run_command("servers copies --by-holder")
    expect summary_of(run) == Summary {
      rows: ["us ? 0 0 4 pending", "eu bob 2 0 0 unsure"],
      is_finished: false,
      exit_code: 1,
    }

    expect run.stdout.contains("unsure\n\nServers with problems\nserver  problem\nus ")
  })
}

test "by holder, someone who has received copies from a server that's down is unsure" {
  var game = bobs_copies()
  game.play("us", gain("cy/c", 5, "ore"), copies: 5)
  game.play("us", send("cy/c", 5, "eu"))
  game.play("eu", receive("bob/b", 5, "ore", "us", 2))
  with_game(game, () => {
    set_peer("us", :down)
    expect run_by_holder() == Summary {
      rows: ["us ? 0 0 5 pending", "eu bob 2 0 0 unsure"],
      is_finished: false,
      exit_code: 1,
    }

    expect belongings("eu", "bob") == ["5 ore"]
  })
}

test "by holder, a server that's down leaves no doubt once nothing is outstanding" {
  with_game(bobs_copies(), () => {
    set_peer("us", :down)
    expect run_by_holder()
      == Summary { rows: ["eu bob 2 0 0 clear"], is_finished: true, exit_code: 0 }
  })
}

test "by holder, copies that went to a server that isn't listed raise doubt once units come back" {
  var game = World {}
  game.play("eu", gain("ann/a", 5, "ore"), copies: 5)
  game.play("eu", send("ann/a", 3, "old"))
  game.play("old", receive("ann/a", 3, "ore", "eu", 2))
  game.play("old", send("ann/a", 3, "eu"))
  (has_arrived, status) = each((true, "unsure"), (false, "clear"))
  if has_arrived { game.play("eu", receive("bob/b", 3, "ore", "old", 2)) }
  game.play("eu", gain("bob/b", 1, "ore"), copies: 1)
  with_game(game, () => {
    expect run_by_holder() == Summary {
      rows: ["eu ann 2 0 3 pending", "eu bob 1 0 0 {status}"],
      is_finished: false,
      exit_code: 1,
    }
  })
}

test "by holder, a server whose freezes time out raises no doubt about the others" {
  var game = crowd("us", 3, each(Fault.hang, :ahead))
  game.play("eu", gain("bob/b", 2, "ore"), copies: 2)
  with_game(game, () => {
    run = run_command("servers copies --by-holder --rounds 1")
    expect run.stdout.contains("Servers with problems")
    expect summary_of(run).rows[0] == "eu bob 2 0 0 clear"
  })
}

test "by holder, nested equipment counts once, and an honest player has no row" {
  var game = World {}
  game.play("eu", gain("cy/a", 3, "ore"), copies: 3)
  game.play("eu", gain("cy/i", 2, "iron"))
  game.play("eu", craft("cy/b", "blade", [("cy/a", 3)]))
  game.play("eu", craft("cy/s", "sword", [("cy/b", 1), ("cy/i", 2)]))
  game.play("eu", gain("bob/a", 3, "ore"), copies: 3)
  game.play("eu", use_up("bob/a", 1))
  game.play("eu", gain("dee/a", 4, "ore"))
  with_game(game, () => {
    expect run_by_holder() == Summary {
      rows: ["eu bob 2 1 0 clear", "eu cy 3 0 0 clear"],
      is_finished: true,
      exit_code: 0,
    }
  })
}

test "by holder, all isn't well while a traced unit that stands for no copies remains" {
  var game = planks_received()
  game.play("us", move("bob/p", 1, "cy/p"))
  game.play("us", gain("cy/a", 2, "ore"), copies: 2)
  game.play("us", use_up("cy/a", 2))
  with_game(game, () => {
    expect run_by_holder("--dry-run") == Summary {
      rows: ["us cy 0 2 0 pending", "eu ann 0 1 0 clear", "us bob 0 0 0 pending"],
      is_finished: false,
      exit_code: 1,
    }

    expect run_by_holder() == Summary {
      rows: ["us cy 0 2 0 clear", "eu ann 0 1 0 clear"],
      is_finished: true,
      exit_code: 0,
    }
  })
}

test "by holder, the recall isn't finished if the list leaves out copies recalled before" {
  with_game(one_holder(), () => {
    expect run_by_holder().is_finished

    list_only(0, 0)
    expect run_by_holder(each("", "--dry-run"))
      == Summary { rows: [], is_finished: false, exit_code: 1 }
  })
}

test "by holder, someone who may be frozen is named above the verdict, and the run fails" {
  Peers.failing_releases = 1000
  with_game(one_holder(), () => {
    run = run_command("servers copies --by-holder")
    expect summary_of(run)
      == Summary { rows: ["eu ann 6 0 0 clear"], is_finished: true, exit_code: 1 }
    expect run.stdout.contains("eu      ann     {Peers.asked[0].id}\n\nThe recall")
  })
}

test "by holder, an empty list has no table" {
  with_game(World {}, () => {
    write_file("servers", "\{\}")
    options = each("", "--dry-run", "--at-once 1 --rounds 1")
    expect run_command("servers copies --by-holder {options}") == CommandResult {
      stdout: """
        Duplicated   0
        Removed      0
        Consumed     0
        Outstanding  0

        No inventory was left frozen.

        The recall is finished.

        """,
    }

    write_file("copies", `[{"server": "mars", "event": 1, "item": "ore", "copies": 2}]`)
    run = run_command("servers copies --by-holder")
    expect run.exit_code == 2 and run.stdout == "" and run.stderr.contains("mars")
  })
}

// The table's rows, added up by hand from the account's lines.
fn rows_by_hand(account: Account, has_server_down: Bool) -> List<Text> {
  var rows = List<(Int, Text)>()
  for server in players.servers.sorted() {
    for holder in ["ann", "bob", "cy", "?"].map(names.of) {
      removed = account.removed.filter(line => line.server == server and line.holder == holder)
      consumed = account.consumed.filter(line => line.server == server and line.holder == holder)
      left = account.outstanding.filter(
        line => line.server == server and (line.holder else "?") == holder
      )
      sums = [
        removed.sum(line => line.copies),
        consumed.sum(line => line.copies),
        left.sum(line => line.copies),
      ]
      if sums.sum() == 0 and left.is_empty() { continue }

      is_unsure = has_server_down and not account.outstanding.is_empty()
      status = if not left.is_empty() { "pending" } else if is_unsure { "unsure" } else { "clear" }
      rows.push((sums.sum(), "{server} {holder} {sums[0]} {sums[1]} {sums[2]} {status}"))
    }
  }

  rows.sorted_by(row => -row.0).map(row => row.1)
}

// Whose freezes were asked for, and what's left in the game. The ids of freezes and refunds are
// random.
fn effects() -> (List<Name>, List<List<Text>>) {
  left = players.servers.flat_map(
    server => ["ann", "bob", "cy"].map(holder => belongings(server, names.of(holder)))
  )
  (Peers.asked.map(freeze => freeze.holder).sorted(), left)
}

test "--by-holder freezes and takes the same, and its table adds up the same account" (seed: u64) {
  set_time_limit(120s)
  game = players.played_world(seed, 60)
  with_game(game, () => {
    var rng = random.new(seed ^ 1)
    has_server_down = rng.below(3) == 0
    if has_server_down {
      set_peer(players.servers[rng.below(3)], :down, optional: true)
    }

    if rng.below(3) == 0 { Peers.faults["bob"] = :status(500) }
    options = ["--dry-run", "--rounds 1", "--rounds 2"][rng.below(3)]
    account = run_recall(options)
    without_option = effects()

    Peers.world = game
    Peers.asked.clear()
    is_finished = account.outstanding.is_empty()
    expect run_by_holder(options) == Summary {
      rows: rows_by_hand(account, has_server_down),
      is_finished,
      exit_code: if is_finished { 0 } else { 1 },
    }

    expect effects() == without_option
  })
}

test "whichever history is missing, nobody who has a traced unit is called clear" (seed: u64) {
  set_time_limit(120s)
  var rng = random.new(seed), game = World {}
  (missed, how) = (players.servers[rng.below(3)], each("down", "impossible", "unlisted"))
  for _ in 0..150 {
    (server, action, copies) = players.choose(game, edit rng, may_duplicate: true) else continue
    game.play(server, action, if how == "unlisted" and server == missed { 0 } else { copies })
  }

  with_game(game, () => {
    match how {
      "down" => set_peer(missed, :down)
      "impossible" => {
        at = rng.below(game.history(missed).size + 1)
        Peers.world.histories.get_or_insert(missed, []).insert(at, use_up("nobody/a", 1))
      }
      else => {
        others = players.servers.filter(name => name != missed)
        write_file("servers", json.encode(Map.of(others, name => (name, peer_address(name)))))
      }
    }

    rows = run_by_holder("--rounds 1").rows
    for (server, slot), units in Peers.world.stacks {
      row = rows.first_where(row => row.starts_with("{server} {slot.holder} ")) else continue
      expect not (row.ends_with(" clear") and world.traced_among(units) > 0)
    }
  })
}
