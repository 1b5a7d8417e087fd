// All that a run's tasks share.
import ./account { Account, Setbacks }
import ./history { Page }
import ./ledger { KnownCopies }
import ./lots { Amount }
import ./trail { Trail }

pub shared port Desk = Progress {
  events_read,
  is_flawed,
  add_page,
  note_outage,
  note_caught_up,
  retrace,
  account,
}

pub type Progress { trail: Trail, setbacks: Setbacks = Setbacks {} }

pub fn Progress.new(servers: [Text], known: KnownCopies) -> Progress {
  Progress { trail: Trail(servers, known) }
}

fn Progress.events_read(self, server: Str) -> Amount { @trail.events_read(server) }
fn Progress.is_flawed(self, server: Str) -> Bool { @trail.flaws.has(server) }

fn Progress.add_page(edit self, server: Str, after: Amount, take page: Page) {
  @trail.add(server, after, page)
}

fn Progress.note_outage(edit self, server: Str, reason: Str) {
  @setbacks.outages[server] = "its history couldn't be read: {reason}"
}

fn Progress.note_caught_up(edit self, server: Str) { @setbacks.outages.swap_remove(server) }
fn Progress.retrace(edit self) { @trail.retrace() }
fn Progress.account(self) -> Account { Account.of(@trail, @setbacks) }
