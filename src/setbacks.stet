// What a run remembers of the things that got in its way.
import ./game { Freeze }
import ./ledger { Holder }
import ./lots { Amount }

// How a visit to a holder ended. It's `unchecked` if it didn't get as far as comparing the
// inventory with the history.
pub type Visit = sent(SentRemoval) | differs | unchecked(reason: Text)

// If it was carried out, its steps are the holder's first removals after the event `after`. There's
// a `problem` if the server didn't confirm it.
pub data SentRemoval { after: Amount, steps: Amount, problem: Text? = none }

// The ways in which a freeze can time out, and the problem of a server that's given up on for one.
pub table Timeout | problem: Str {
  unanswered      | "its freezes aren't being answered"
  lagging         | "its history lags"
}

pub data Setbacks {
  // The servers whose history couldn't be read at the last try, and why.
  outages: Map<Text, Text> = Map(),
  visits: Map<Holder, Visit> = Map(),
  // Each freeze is listed from before it's asked for until its release is confirmed.
  still_frozen: List<Freeze> = [],
  // For each server, how many freezes in a row have timed out in its latest round.
  timeouts_in_a_row: Map<Text, Amount> = Map(),
  // The servers whose latest round was given up, and how the third of those freezes timed out.
  given_up: Map<Text, Timeout> = Map(),
  // How often each holder's freezes have timed out in this run.
  timeouts: Map<Holder, Amount> = Map(),
}

// Whether the server gets no more freezes in its latest round, as they keep timing out.
pub fn Setbacks.has_given_up_on(self, server: Str) -> Bool { @given_up.has(server) }
