// Runs a recall on all the servers at once.
import tasks
import ./account { Account }
import ./game { Server }
import ./ledger { KnownCopies }
import ./lots { Count }
import ./progress { Desk, Progress }
import ./reading { survey }
import ./visit { visit }

pub data Policy { is_dry_run: Bool, at_once: Count, rounds: Count, pause: Duration }

pub fn run(servers: [Server], known: KnownCopies, policy: Policy) -> Account {
  with Desk = Progress(servers.map(server => server.name), known) {
    survey(servers)
    if not policy.is_dry_run { chase(servers, policy) }
    Desk.account()
  }
}

// Each round goes after whatever slipped away from the one before.
fn chase(servers: [Server], policy: Policy) {
  for round in 1..=policy.rounds {
    outstanding = Desk.outstanding()
    if outstanding == 0 { return }
    Log.line("round {round}: {outstanding} outstanding")

    tasks.each_index(servers.size, i => sweep(servers[i], policy.at_once))
    survey(servers)

    // If nothing could be done, give transfers time to arrive and servers time to come back.
    if Desk.outstanding() >= outstanding and round < policy.rounds {
      _ = tasks.sleep(policy.pause)
      survey(servers)
    }
  }
}

// Visits everyone on the server who had copies at the last trace, and still seems to.
fn sweep(server: Server, at_once: Count) {
  holders = Desk.holders_to_visit(server.name)
  tasks.each_index(holders.size, max_tasks: at_once, i => {
    if Desk.has_copies(holders[i]) { _ = visit(server, holders[i]) }
  })
}
