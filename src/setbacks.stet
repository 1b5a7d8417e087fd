// What a run remembers of the things that got in its way.
import ./game { Freeze }
import ./ledger { Holder }
import ./lines { Ending }
import ./lots { Amount }
import ./timeouts { Timeouts }

// How a visit to a holder ended. It's `unchecked` if it didn't get as far as comparing the
// inventory with the history.
pub type Visit = sent(SentRemoval) | differs | unchecked(reason: Text)

// If it was carried out, its steps are the holder's first removals after the event `after`. There's
// a `problem` if the server didn't confirm it.
pub data SentRemoval { after: Amount, steps: Amount, problem: Text? = none }

pub data Setbacks {
  // The servers whose history couldn't be read at the last try, and why.
  outages: Map<Text, Text> = Map(),
  visits: Map<Holder, Visit> = Map(),
  // Each freeze is listed from before it's asked for until its release is confirmed.
  still_frozen: List<Freeze> = [],
  timeouts: Timeouts = Timeouts(),
}

// Drops the note of each removal whose steps are all among those that the trace has followed.
pub fn Setbacks.forget_followed_removals(edit self, removed: [Ending]) {
  var steps_seen = Map<Holder, Int>()
  for ending in removed {
    holder = Holder { server: ending.server, name: ending.holder }
    if @visits.get(holder) is some(:sent(sent)) and ending.event > sent.after {
      steps_seen.increment(holder)
    }
  }

  @visits.retain(
    (holder, visit) => not (visit is :sent(sent) and (steps_seen.get(holder) else 0) >= sent.steps)
  )
}
