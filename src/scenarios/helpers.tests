// Ways to run the command, and to see what it did to the fake game.
import json
import server/scenarios { Peers, run_command, write_file }
import /src/account { Account }
import /src/fake_game { FakeGame }
import /src/game { Freeze }
import /src/lines { Unexplained }
import /src/names { Name }

with scenarios
with Peers = FakeGame {}

// The run has to name just these removals as unexplained.
pub fn run_recall(options: Str = "", unexplained: [Unexplained] = []) -> Account {
  run = run_command("servers copies --json {options}")
  account = json.decode<Account>(run.stdout)
  expect account.unexplained == unexplained
  is_done =
    account.outstanding.is_empty() and account.still_frozen.is_empty() and unexplained.is_empty()
  expect run.exit_code == if is_done { 0 } else { 1 }
  account
}

// The copies that were removed, were consumed and are outstanding.
pub fn totals(account: Account) -> (Int, Int, Int) {
  (account.removed_copies(), account.consumed_copies(), account.outstanding_copies())
}

// Makes the list of copies from just these of the game's duplications.
pub fn list_only(from: Int, to: Int) {
  write_file("copies", json.encode(copy Peers.world.duplications[from..to]))
}

// What the holder really has, with a line such as "3 ore" for each stack.
pub fn belongings(server: Str, holder: Name) -> List<Text> {
  Peers.world.stacks
    .filter_map(((home, slot), units) => {
      if home == server and slot.holder == holder { "{units.size} {units[0].item}" } else { none }
    })
    .sorted()
}

// Whether every freeze that was asked for has been released, even one that never took effect.
pub fn is_everyone_released(except: [Freeze] = []) -> Bool {
  Peers.asked.all(freeze => Peers.released.has(freeze.id) or except.has(freeze))
}
