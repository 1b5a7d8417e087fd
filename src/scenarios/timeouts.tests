// After three timeouts in a row, a server gets no more freezes in that round.
import random
import tasks
import server/scenarios { Peers }
import /src/events { gain, move }
import /src/fake_game { FakeGame, Fault }
import /src/main { with_game }
import /src/names
import ./games { crowd, planks_received, player }
import ./helpers { is_everyone_released, run_recall, totals }

with scenarios
with Peers = FakeGame {}

test "a server whose freezes hang doesn't hold up the chase on another" {
  var game = crowd("us", 80, :hang)
  game.play("eu", gain("ann/a", 4, "ore"), copies: 4)
  Peers.dodges = [move("ann/a", 4, "bob/b")]
  with_game(game, () => {
    (account, _) = tasks.all(
      () => run_recall("--rounds 2"),
      () => {
        expect scenarios.becomes_true(30s, () => Peers.world.removed == 4)
      },
    )
    tried = Peers.asked
      .map(freeze => freeze.holder)
      .filter(holder => holder.shown().starts_with("player"))
    expect tried.size <= 20 and Set.of(tried).size == tried.size and is_everyone_released()
    expect totals(account) == (4, 0, 80) and account.still_frozen.is_empty()
    expect account.server_problems == Map.of_pairs([("us", "its freezes aren't being answered")])
  })
}

test "a server that refuses every freeze has all its holders tried in each round" {
  refusal: Fault = each(:status(404), :status(408), :status(504), :disconnect)
  with_game(crowd("us", 80, refusal), () => {
    expect run_recall("--rounds 2").server_problems.is_empty()
    expect Peers.asked.size == 160 and is_everyone_released()
  })
}

test "a freeze that's under way when the round is given up finishes, and doesn't revive it" {
  for i in 0..3 { Peers.faults[player(i)] = :hang }
  for i in 3..23 { Peers.delays[player(i)] = 1800ms }
  with_game(crowd("us", 23), () => {
    // The three time out during the fourth of the slow visits, and the first two may each be
    // followed by another.
    account = run_recall("--rounds 1 --at-once 4")
    expect 4 <= account.removed_copies() <= 6 and Peers.asked.size == 3 + account.removed_copies()
    expect is_everyone_released() and account.server_problems.has("us")
    expect account.outstanding.last()?.reason == "not yet recalled"
  })
}

test "a server whose freezes come back has no problem in the report" {
  with_game(crowd("us", 4, :hang), () => {
    Peers.faults[player(3)] = :status(404)
    (account, _) = tasks.all(
      () => run_recall("--rounds 2 --at-once 1"),
      () => {
        expect scenarios.becomes_true(30s, () => Peers.released.size == 3)
        Peers.faults.retain((_, fault) => fault is not :hang)
      },
    )
    expect totals(account) == (3, 0, 1) and account.server_problems.is_empty()
  })
}

test "unanswered freezes are still reported when the releases fail too" {
  Peers.failing_releases = 1000
  with_game(crowd("us", 8, :hang), () => {
    account = run_recall("--rounds 2")
    expect account.still_frozen.size == 8 and Peers.asked.size == 8
    expect account.server_problems.has("us")
  })
}

test "unanswered freezes are reported where the traced units stand for no copies" {
  var game = planks_received()
  for holder in ["cy", "dee"] { game.play("us", move("bob/p", 1, "{holder}/p")) }
  for holder in ["bob", "cy", "dee"] { Peers.faults[names.of(holder)] = :hang }
  with_game(game, () => {
    expect run_recall("--rounds 1").server_problems
      == Map.of_pairs([("us", "its freezes aren't being answered")])
  })
}

fn times_out(fault: Fault?) -> Bool { fault is some(:hang | :ahead) }

// Returns the faults of up to 30 players, and gives them to the fake. A few, most or all of them
// have freezes that time out, and the others' work or are refused.
fn draw_faults(edit rng: random.Rng) -> List<Fault?> {
  percent = [20, 50, 80, 100][rng.below(4)]
  var faults = List<Fault?>()
  for i in 0..=rng.below(30) {
    others: List<Fault?> = [none, none, some(:status(404)), some(:status(504))]
    timeout: Fault = if rng.below(2) == 0 { :hang } else { :ahead }
    faults.push(if rng.below(100) < percent { some(timeout) } else { others[rng.below(4)] })
    if faults[i] is some(fault) { Peers.faults[player(i)] = fault }
  }

  faults
}

test "one at a time, each round tries the least timed out first, until three in a row" (seed: u64) {
  set_time_limit(120s)
  var rng = random.new(seed)
  (faults, rounds) = (draw_faults(edit rng), 1 + rng.below(4))

  var left = List.filled_by(faults.size, i => i), tried = List<Int>(), in_a_row = 0
  for _ in 0..rounds {
    in_a_row = 0
    for i in left.sorted_by(i => if times_out(faults[i]) { tried.count(j => j == i) } else { 0 }) {
      tried.push(i)
      in_a_row = if times_out(faults[i]) { in_a_row + 1 } else { 0 }
      if faults[i] is none { left.retain(j => j != i) }
      if in_a_row == 3 { break }
    }
  }

  with_game(crowd("us", faults.size), () => {
    account = run_recall("--at-once 1 --rounds {rounds}")
    expect Peers.asked.map(freeze => freeze.holder) == tried.map(player) and is_everyone_released()
    expect account.outstanding_copies() == left.size
    expect account.server_problems.has("us") == (in_a_row == 3)
    if in_a_row == 3 {
      expect account.server_problems["us"]
        == if faults[tried[tried.size - 1]] is some(:ahead) {
          "its history lags"
        } else {
          "its freezes aren't being answered"
        }
    }
  })
}

test "whoever hangs, a round is short if all do, and they never shield the rest" (seed: u64) {
  set_time_limit(120s)
  var rng = random.new(seed)
  (faults, at_once) = (draw_faults(edit rng), 1 + rng.below(9))
  hanging = faults.count(times_out)
  rounds = 1 + hanging / 3

  with_game(crowd("us", faults.size), () => {
    account = run_recall("--at-once {at_once} --rounds {rounds}")
    expect account.removed_copies() == faults.count(fault => fault is none)
    expect account.still_frozen.is_empty() and is_everyone_released()
    if hanging == faults.size { expect Peers.asked.size <= rounds * (at_once + 2) }
  })
}
