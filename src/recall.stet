// Runs a recall on all the servers at once.
import tasks
import ./account { Account }
import ./copies { KnownCopies }
import ./game { Server }
import ./lots { Count }
import ./progress { Desk, Progress }
import ./reading { catch_up, survey }
import ./visit { freeze_and_remove, release, visit }

// How long an interrupted run goes on reading histories before it reports.
const last_look = 10s

pub data Policy { is_dry_run: Bool, at_once: Count, rounds: Count, pause: Duration }

// If the task is canceled, this stops early, and still releases everyone and returns an account.
pub fn run(servers: [Server], known: KnownCopies, policy: Policy) -> Account {
  // The run keeps one set of books, for the whole list of copies, and returns their final account.
  claim Progress.new.calls.size == 1
  claim before Progress.new(_, listed) { identical(listed, known) }
  claim last Progress.account returned drawn_up and identical(drawn_up, result)
  claim before Progress.admit_freeze(_, _) { not Progress.account called }

  claim if policy.is_dry_run { Server.freeze never called and Server.remove never called }

  // These leave no way around the claims in visit.stet and reading.stet.
  claim never uses Server.history except [reading.read_page]
  claim never uses Server.freeze except [visit]
  claim never uses Server.remove except [freeze_and_remove]
  claim never uses freeze_and_remove except [visit]
  claim never uses Server.release except [release]
  claim never uses Desk.note_release except [release]

  with Desk = Progress(servers.map(server => server.name), known) {
    survey(servers)
    if not policy.is_dry_run and not tasks.is_canceled() {
      chase(servers, policy)
      wrap_up(servers)
    }

    Desk.account()
  }
}

// Each round goes after whatever slipped away from the one before.
fn chase(servers: [Server], policy: Policy) {
  for round in 1..=policy.rounds {
    before = Desk.tally()
    if before.outstanding_lines == 0 or tasks.is_canceled() { return }
    Log.line("round {round}: {before.outstanding_copies} outstanding")

    tasks.each_index(servers.size, i => sweep(servers[i], policy.at_once))
    survey(servers)

    // If nothing could be done, give transfers time to arrive and servers time to come back.
    if not Desk.tally().is_ahead_of(before) and round < policy.rounds {
      _ = tasks.sleep(policy.pause)
      survey(servers)
    }
  }
}

type ServerFailing {}

// Visits everyone on the server who had traced units at the last trace, and still seems to. It
// gives up for this round if a release fails or the history can no longer be read, so that
// thousands of players aren't frozen on a failing server. If its freezes keep timing out, the rest
// aren't admitted, by the rule in timeouts.stet.
fn sweep(server: Server, at_once: Count) {
  release_again(server)
  holders = Desk.holders_to_visit(server.name)
  if holders.is_empty() { return }

  Desk.begin_round(server.name)
  tasks.each_index(holders.size, max_tasks: at_once, i => {
    if tasks.is_canceled() or not Desk.has_traced_units(holders[i]) { return }

    // A visit reads in a hurry, so the history gets another chance before the next one.
    if Desk.has_outage(server.name) and not catch_up(server) { fail ServerFailing {} }
    if not visit(server, holders[i]) { fail ServerFailing {} }
  }) catch ServerFailing {} {}
}

fn release_again(server: Server) {
  _ = tasks.map(Desk.still_frozen(server.name), freeze => release(server, freeze))
}

fn wrap_up(servers: [Server]) {
  was_interrupted = tasks.is_canceled()
  tasks.uncanceled(forever, () => tasks.each_index(servers.size, i => release_again(servers[i])))

  // A round that was cut short hasn't read its own removals yet.
  if was_interrupted { tasks.uncanceled(last_look, () => survey(servers)) }
}
