// recall SERVERS COPIES
//
// Traces duplicated items through the game servers' histories, removes them from whoever holds them
// now, and prints an account of every copy.
import cli
import error
import io
import json { Json }
import settings
import sockets
import system
import tasks
import ./account { Account }
import ./copies
import ./game { Server }
import ./lots { Count }
import ./recall
import ./report

// How long the command may take to stop after a signal. Its releases and last reads need at most
// half of this.
const grace = 60s

// Traces duplicated items and removes them. RECALL_TOKEN is the token for the game's servers.
data Options {
  servers: cli.File,     // JSON with each server's name and URL
  copies: cli.File,      // JSON that lists the known copies
  dry_run: Bool,         // only trace, and freeze nobody
  at_once: Count = 8,    // freeze at most N holders at a time on each server
  rounds: Count = 10,    // chase what's left at most N times
  pause: Duration = 2s,  // wait this long after a round that gets nowhere
  json: Bool,            // print the account as JSON
  by_holder: Bool,       // show the account by holder, and not by event
} where not (by_holder and json), "--by-holder can't be used with --json"

Options is cli.Cli { servers as "SERVERS", copies as "COPIES" }

fn connect() -> List<Server> {
  addresses = settings.load(
    () => settings.read_json<Map<Text, system.Setting>>(cli.given<Options>().servers.path())
  )

  var servers = List<Server>()
  for name, address in addresses {
    url = settings.parse_url(address) else fail error.other("the address of {name} isn't a URL")
    servers.push(Server(name, url))
  }

  servers
}

type View = by_event | by_holder | json

fn Options.view(self) -> View {
  if @json { :json } else if @by_holder { :by_holder } else { :by_event }
}

fn layout(account: Account, view: View) -> Text {
  match view {
    :by_event => report.text(account)
    :by_holder => report.by_holder(account)
    :json => json.pretty(json.encode(account)) + "\n"
  }
}

// Returns the exit code.
fn publish(account: Account, view: View) -> u8 {
  // Success means that the whole account was printed, no traced unit is left, nobody may be frozen
  // and no removal is unexplained.
  claim if result == 0 {
    account.outstanding.is_empty()
      and account.still_frozen.is_empty()
      and account.unexplained.is_empty()
  }

  claim if result != 3 {
    io.printed() is some(printed) and printed == layout(account, view).bytes
  }

  // Writing the report may never end, so anyone who may be frozen has been named by then.
  claim before io.write_stdout(_) {
    account.still_frozen.is_empty()
      or any io.print_error(warning) returned _ { warning == report.freezes(account).trim() }
  }

  // A dry run can rebuild the rest of the account, but not this part.
  freezes = report.freezes(account)
  if not account.still_frozen.is_empty() { io.print_error(freezes.trim()) }

  io.write_stdout(layout(account, view)) catch e {
    if account.still_frozen.is_empty() { io.print_error(freezes.trim()) }
    return io.report(3, "recall: the report was lost: {e}")
  }

  if account.is_settled() { 0 } else { 1 }
}

fn main() -> u8 {
  // The recall gets the list that was read, and the account that it returns is the one published.
  claim before recall.run(_, listed, _) {
    last copies.parse returned parsed and identical(parsed, listed)
  }

  claim before publish(account, _) { last recall.run returned final and identical(final, account) }
  claim after recall.run returned _ { publish called }
  claim recall.run.calls.size <= 1
  claim if result == 0 { not recall.run called or last publish returned 0 }

  // Nothing is changed on a server except by the recall, and nothing at all in a dry run.
  claim never uses Server.freeze except [recall.run]
  claim never uses Server.remove except [recall.run]
  claim before recall.run(_, _, policy) {
    last cli.read<Options> returned given and policy.is_dry_run == given.dry_run
  }

  // How the account is shown has no bearing on the recall's policy.
  claim before recall.run(_, _, policy) {
    last cli.read<Options> returned given
      and policy.at_once == given.at_once
      and policy.rounds == given.rounds
      and policy.pause == given.pause
  }

  claim never uses network except [Server.history, Server.freeze, Server.remove, Server.release]

  options = cli.read<Options>("recall") catch e { return cli.report(e) }
  servers = connect() catch e { return io.report(2, "recall: {e}") }
  known = copies.parse(io.read(options.copies.path()), servers.map(server => server.name)) catch e {
    return io.report(2, "recall: the list of copies can't be used: {e}")
  }

  policy = recall.Policy {
    is_dry_run: options.dry_run,
    at_once: options.at_once,
    rounds: options.rounds,
    pause: options.pause,
  }

  (exit_code, received) = sockets.until_signal([:int, :term, :hup], grace, () => {
    account = recall.run(servers, known, policy)
    tasks.uncanceled(forever, () => publish(account, options.view()))
  })

  if received is some(signal) { Signals.exit_with_signal(signal) }
  exit_code
}
