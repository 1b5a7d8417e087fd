// The rule of three timeouts. Once three freezes in a row have timed out on a server, it's given up
// on for the rest of the round, so that the other servers' next round doesn't wait for all of its
// holders.
import ./ledger { Holder }
import ./lots { Amount }

const max_in_a_row = 3

// The ways in which a freeze can time out, and the problem of a server that's given up on for one.
pub table Timeout | problem: Str {
  unanswered      | "its freezes aren't being answered"
  lagging         | "its history lags"
}

pub type Timeouts {
  // For each server, how many freezes in a row have timed out in its latest round.
  in_a_row: Map<Text, Amount> = Map(),
  // The servers whose latest round was given up, and how the third of those freezes timed out.
  pub readonly given_up: Map<Text, Timeout> = Map(),
  // How often each holder's freezes have timed out in this run.
  by_holder: Map<Holder, Amount> = Map(),
}

pub fn Timeouts.new() -> Timeouts { Timeouts {} }

// Whether the server gets no more freezes in its latest round.
pub fn Timeouts.has_given_up_on(self, server: Str) -> Bool { @given_up.has(server) }

// Each round begins with the holders who have the fewest, so that a few who always hang don't
// shield the rest.
pub fn Timeouts.count_for(self, holder: Holder) -> Amount { @by_holder.get(holder) else 0 }

pub fn Timeouts.begin_round(edit self, server: Str) {
  claim not @has_given_up_on(server)

  @in_a_row[server] = 0
  @given_up.swap_remove(server)
}

// Counts a freeze as it ends. If it didn't time out, the server's count starts again.
pub fn Timeouts.note_freeze(edit self, holder: Holder, timeout: Timeout?) {
  claim @gave_up_only_at_the_third(old self, holder.server, timeout)

  if timeout is not none { @by_holder.get_or_insert(holder, 0) += 1 }

  if @has_given_up_on(holder.server) { return }
  edit in_a_row = @in_a_row.get_or_insert(holder.server, 0)
  in_a_row = if timeout is none { 0 } else { in_a_row + 1 }
  if in_a_row == max_in_a_row and timeout is some(third) { @given_up[holder.server] = third }
}

// Nothing but its own third timeout in a row ends a server's round, and that one gives the reason.
pub spec fn Timeouts.gave_up_only_at_the_third(
  self,
  before: Timeouts,
  frozen_on: Text,
  timeout: Timeout?,
) -> Bool {
  every server: Text {
    earlier = before.given_up.get(server)
    is_third = server == frozen_on and before.in_a_row.get(server) == 2
    @given_up.get(server) == if earlier is none and is_third { timeout } else { earlier }
  }
}
