// Runs a recall on all the servers at once.
import tasks
import ./account { Account, Setbacks }
import ./game { Server }
import ./ledger { KnownCopies }
import ./progress { Desk, Progress }

pub fn run(servers: [Server], known: KnownCopies) -> Account {
  with Desk = Progress(servers.map(server => server.name), known) {
    survey(servers)
    Desk.account()
  }
}

// Reads every history to its end, and works out where the copies are.
fn survey(servers: [Server]) {
  tasks.each_index(servers.size, i => {
    catch_up(servers[i]) catch e {
      return Desk.note_outage(servers[i].name, e.operator_message())
    }

    Desk.note_caught_up(servers[i].name)
  })

  Desk.retrace()
}

// Reads as far as the history reached when this was called, since a busy server's never ends.
fn catch_up(server: Server) {
  head = read_page(server)
  while Desk.events_read(server.name) < head and not Desk.is_flawed(server.name) {
    _ = read_page(server)
  }
}

// Returns the number of the server's latest event.
fn read_page(server: Server) -> Int {
  after = Desk.events_read(server.name)
  page = server.history(after)
  head = page.head
  Desk.add_page(server.name, after, page)
  head
}
