// Nobody loses an honest unit, and the account stays true, whatever the players do and whatever
// fails. The model itself fails a test if a recall ever destroys an honest unit.
import json
import random
import tasks
import server/scenarios { Peers, run_command, set_peer, write_file }
import /src/account { Account }
import /src/fake_game { FakeGame }
import /src/main { with_game }
import /src/players
import /src/world
import ./games { incident }
import ./helpers { is_everyone_released, run_recall, totals }

with scenarios
with Peers = FakeGame {}

test "while players keep playing, the account matches what really happened" (seed: u64) {
  set_time_limit(120s)
  with_game(players.played_world(seed, 60), () => {
    (Peers.rng, Peers.turns_left) = (random.new(seed ^ 1), 60)
    _ = tasks.map_index(1 + Int(seed % 2), _ => run_recall("--rounds 3"))

    Peers.turns_left = 0
    account = run_recall("--rounds 2")
    game = Peers.world
    expect totals(account) == (game.removed, game.consumed, game.copies_left())
    expect account.duplicated == game.duplicated() and is_everyone_released()
    expect game.stacks.all((_, units) => world.traced_among(units) == 0)
  })
}

test "whatever fails, only copies are removed, and a second run finishes the job" {
  set_time_limit(120s)
  with_game(incident(), () => {
    run = simulate(() => run_command("servers copies --json --rounds 2"))
    if json.try_decode<Account>(run.stdout) is some(account) {
      expect is_everyone_released(except: account.still_frozen)
      expect account.removed_copies() <= Peers.world.removed
    } else {
      match run.exit_code {
        2 => expect Peers.leases.is_empty()  // It couldn't read its files.
        3 | 143 => {  // The report was lost. After SIGTERM, it still ends by that signal.
          expect run.stderr.contains("the report was lost")
          expect Peers.leases.all((id, _) => Peers.released.has(id) or run.stderr.contains(id))
        }
        else => expect run.exit_code == 137  // It was killed, so its freezes have to run out.
      }
    }

    expect totals(run_recall()) == (11, 1, 0) and Peers.world.copies_left() == 0
  })
}

test "two runs at once on flaky servers remove each copy once" (seed: u64) {
  set_time_limit(120s)
  with_game(players.played_world(seed, 40), () => {
    (Peers.rng, Peers.turns_left) = (random.new(seed ^ 1), 60)
    for server in players.servers { set_peer(server, :flaky(40), optional: true) }
    accounts = tasks.map_index(2, _ => run_recall("--rounds 3"))
    expect is_everyone_released(except: accounts.flat_map(account => account.still_frozen))

    for server in players.servers { set_peer(server, :ok) }
    _ = tasks.sleep(1m)
    Peers.turns_left = 0
    account = run_recall("--rounds 2")
    expect totals(account) == (Peers.world.removed, Peers.world.consumed, Peers.world.copies_left())
  })
}

// Each run follows removals that were planned from more, or less, than it knows itself.
test "runs that each miss a server and part of the list take no honest unit" (seed: u64) {
  set_time_limit(120s)
  with_game(players.played_world(seed, 60), () => {
    Peers.rng = random.new(seed ^ 1)
    all = copy Peers.world.duplications
    for at, missed in players.servers {
      write_file("copies", json.encode(all[..all.size * (at + 2) / 4]))
      set_peer(missed, :down, optional: true)
      Peers.turns_left = 15
      expect run_recall("--rounds 1").server_problems.keys() == [missed]
      set_peer(missed, :ok)
    }

    Peers.turns_left = 0
    account = run_recall("--rounds 2")
    game = Peers.world
    expect totals(account) == (game.removed, game.consumed, game.copies_left())
    expect game.stacks.all((_, units) => world.traced_among(units) == 0) and is_everyone_released()
  })
}
