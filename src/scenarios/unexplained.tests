// A list that leaves out copies recalled before is noticed, and a full one raises no false alarm.
import json
import random
import server/scenarios { Peers, run_command, set_peer, write_file }
import /src/account { Account }
import /src/events { Listed, craft, gain, receive, send, use_up }
import /src/fake_game { FakeGame }
import /src/lines { Unexplained }
import /src/main { with_game }
import /src/players
import /src/world { World }
import ./games { one_holder }
import ./helpers { belongings, list_only, run_recall, totals }

with scenarios
with Peers = FakeGame {}

// Ann gains 3, 2 and 4 star into one stack, and only the last four are honest.
fn two_duplications() -> World {
  var game = World {}
  game.play("eu", gain("ann/a", 3, "star"), copies: 3)
  game.play("eu", gain("ann/a", 2, "star"), copies: 2)
  game.play("eu", gain("ann/a", 4, "star"))
  game
}

test "a list that leaves out copies recalled before doesn't succeed" {
  with_game(two_duplications(), () => {
    list_only(0, 1)
    expect run_recall().is_settled()

    list_only(1, 2)
    unexplained = [Unexplained { server: "eu", event: 4, holder: "ann", item: "star" }]
    expect totals(run_recall(each("", "--dry-run"), unexplained)) == (2, 0, 0)
    expect Peers.leases.size == 1 and belongings("eu", "ann") == ["6 star"]

    list_only(0, 2)
    expect totals(run_recall()) == (5, 0, 0) and belongings("eu", "ann") == ["4 star"]
  })
}

test "a list that doesn't explain an earlier dismantling still gets its own copies recalled" {
  var game = World {}
  game.play("eu", gain("ann/a", 2, "star"), copies: 2)
  game.play("eu", gain("ann/i", 3, "iron"))
  game.play("eu", craft("ann/s", "sword", [("ann/a", 2), ("ann/i", 3)]))
  with_game(game, () => {
    expect run_recall().is_settled() and belongings("eu", "ann") == ["3 iron"]

    Peers.world.play("eu", gain("bob/b", 1, "star"), copies: 1)
    list_only(1, 2)
    unexplained = [Unexplained { server: "eu", event: 4, holder: "ann", item: "sword" }]
    account = run_recall(unexplained: unexplained)
    expect account.duplicated == 1 and totals(account) == (1, 0, 0)
    expect belongings("eu", "bob").is_empty()
  })
}

test "a later run with a longer list finds copies that were refunded as honest" {
  var game = one_holder()
  game.play("eu", gain("ann/g", 2, "gem"), copies: 2)
  game.play("eu", craft("ann/r", "ring", [("ann/g", 2)]))
  game.play("eu", craft("ann/s", "sword", [("ann/a", 10), ("ann/r", 1)]))
  with_game(game, () => {
    whole_list = scenarios.read_file("copies") else panic("the list is there")
    write_file("copies", `[{"server":"eu","event":1,"item":"ore","copies":6}]`)
    expect totals(run_recall()) == (6, 0, 0) and belongings("eu", "ann") == ["1 ring", "4 ore"]

    write_file("copies", whole_list)
    expect totals(run_recall()) == (8, 0, 0) and belongings("eu", "ann") == ["4 ore"]
  })
}

test "a removal isn't called unexplained while its copies' server is down" {
  var game = World {}
  game.play("us", gain("cy/c", 4, "star"), copies: 4)
  game.play("us", send("cy/c", 4, "eu"))
  game.play("eu", receive("ann/a", 4, "star", "us", 2))
  with_game(game, () => {
    expect totals(run_recall()) == (4, 0, 0)
    set_peer("us", :down)
    expect totals(run_recall()) == (0, 0, 4)
  })
}

test "no removal is named while any history is unreadable, impossible or not listed" {
  with_game(two_duplications(), () => {
    Peers.world.play("eu", events.remove("ann/a", 3))
    list_only(1, 2)
    match each(0..3) {
      0 => set_peer("us", :down)
      1 => Peers.world.histories["us"] = [use_up("cy/c", 1)]
      else => Peers.world.histories["us"] = [receive("cy/c", 1, "ore", "mars", 1)]
    }

    expect run_recall().is_settled()
  })
}

test "a transfer that's only seen to arrive neither hides a removal nor raises a false one" {
  var game = two_duplications()
  game.play("eu", events.remove("ann/a", 3))
  game.play("us", gain("cy/c", 4, "star"), copies: 4)

  // These come after the last read of us, and the removal is another run's.
  Peers.holdbacks["us"] = :stuck_at(1)
  game.play("us", send("cy/c", 4, "eu"))
  game.play("eu", receive("bob/b", 4, "star", "us", 2))
  game.play("eu", events.remove("bob/b", 4))
  with_game(game, () => {
    list_only(1, 3)
    unexplained = [Unexplained { server: "eu", event: 4, holder: "ann", item: "star" }]
    expect totals(run_recall("--dry-run", unexplained)) == (2, 0, 4)
    list_only(0, 3)
    expect totals(run_recall("--dry-run")) == (3, 0, 6)
  })
}

// Each run has its own part of the list, and the players keep playing, across servers too.
test "a run succeeds just if nothing is left and its list explains every removal" (seed: u64) {
  set_time_limit(120s)
  with_game(players.played_world(seed, 50), () => {
    var rng = random.new(seed ^ 1)
    Peers.rng = random.new(seed ^ 2)
    for options in ["--rounds 2", "--rounds 2", "--dry-run"] {
      var listed = List<Listed>()
      for entry in copy Peers.world.duplications {
        copies = [0, entry.copies, 1 + rng.below(entry.copies)][rng.below(3)]
        if copies > 0 { listed.push(Listed { ..entry, copies }) }
      }

      write_file("copies", json.encode(listed))
      Peers.turns_left = rng.below(40)
      run = run_command("servers copies --json {options}")
      account = json.decode<Account>(run.stdout)
      unexplained = Peers.world.unexplained_by(listed)
      expect account.unexplained == unexplained

      is_done = account.outstanding.is_empty() and unexplained.is_empty()
      expect run.exit_code == if is_done { 0 } else { 1 }
    }
  })
}
