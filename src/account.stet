// What the operators are told: what became of every copy, and who may still be frozen.
import json { Json }
import ./copies { duplicated }
import ./game { Freeze }
import ./inventory { Inventory }
import ./ledger { Holder, Ledger }
import ./lines { Ending, Outstanding, Unexplained }
import ./setbacks { Setbacks, Visit }
import ./trail { Trail }

// Only this module can make or change an account, so nothing is dropped on its way to the report.
pub type Account {
  pub readonly duplicated: Int,
  pub readonly removed: List<Ending>,
  pub readonly consumed: List<Ending>,
  pub readonly outstanding: List<Outstanding>,
  pub readonly still_frozen: List<Freeze>,
  pub readonly server_problems: Map<Text, Text>,
  pub readonly unexplained: List<Unexplained>,
  // Whether a history is unreadable or impossible, or units have come from one that isn't listed.
  pub readonly lacks_a_history: Bool = false,
}
  claim @removed.sum(line => line.copies)
      + @consumed.sum(line => line.copies)
      + @outstanding.sum(line => line.copies)
    == @duplicated

pub Account is Json { skip lacks_a_history }

pub spec fn has_complete_histories(trail: Trail, setbacks: Setbacks) -> Bool {
  setbacks.outages.is_empty() and trail.flaws.is_empty() and not trail.has_unlisted_origin()
}

// With complete histories, it names exactly the removals that the trace couldn't explain. Otherwise
// it names none.
pub spec fn Account.names_the_unexplained(self, trail: Trail, setbacks: Setbacks) -> Bool {
  if has_complete_histories(trail, setbacks) {
    is_permutation(@unexplained, trail.ledger.unexplained)
  } else {
    @unexplained.is_empty()
  }
}

pub fn Account.of(trail: Trail, setbacks: Setbacks) -> Account {
  claim result.duplicated == duplicated(trail.known)
  claim result.removed == trail.ledger.removed and result.consumed == trail.ledger.consumed
  claim result.still_frozen == setbacks.still_frozen
  claim result.names_the_unexplained(trail, setbacks)
  claim result.lacks_a_history == not has_complete_histories(trail, setbacks)

  // Something is outstanding for as long as a traced unit remains, whatever it stands for.
  claim result.outstanding.is_empty() == not trail.ledger.has_traced_units()

  var history_problems = setbacks.outages
  for server, flaw in trail.flaws {
    history_problems[server] = "its history can't be used: {flaw}"
  }

  var server_problems = history_problems
  for holder, bag in trail.ledger.inventories {
    if setbacks.timeouts.given_up.get(holder.server) is some(timeout)
        and not server_problems.has(holder.server)
        and bag.has_traced_units() {
      server_problems[holder.server] = timeout.problem
    }
  }

  lacks_a_history =
    not setbacks.outages.is_empty() or not trail.flaws.is_empty() or trail.has_unlisted_origin()

  // A missing history can make a sound removal look unexplained, so then none is named.
  unexplained = if lacks_a_history {
    List<Unexplained>()
  } else {
    trail.ledger.unexplained.sorted_by(line => (line.server[..], line.event))
  }

  Account {
    duplicated: trail.known.values().sum(each => each.copies),
    removed: trail.ledger.removed,
    consumed: trail.ledger.consumed,
    outstanding: held(trail.ledger, setbacks.visits, history_problems)
      + in_transit(trail.ledger)
      + unseen(trail.ledger),
    still_frozen: setbacks.still_frozen,
    server_problems,
    unexplained,
    lacks_a_history,
  }
}

pub fn Account.removed_copies(self) -> Int { @removed.sum(line => line.copies) }
pub fn Account.consumed_copies(self) -> Int { @consumed.sum(line => line.copies) }
pub fn Account.outstanding_copies(self) -> Int { @outstanding.sum(line => line.copies) }

// The totals that a report shows add up too.
pub proof fn totals_add_up(account: Account) {
  claim account.removed_copies() + account.consumed_copies() + account.outstanding_copies()
    == account.duplicated
}

// No outstanding copies isn't enough. A traced unit may stand for none, and an unexplained removal
// means that copies may remain which the list doesn't have.
pub fn Account.is_finished(self) -> Bool { @outstanding.is_empty() and @unexplained.is_empty() }

pub fn Account.is_settled(self) -> Bool { @is_finished() and @still_frozen.is_empty() }

spec fn copies_in(lines: [Outstanding]) -> Int { lines.sum(line => line.copies) }

fn held(
  ledger: Ledger,
  visits: Map<Holder, Visit>,
  problems: Map<Text, Text>,
) -> List<Outstanding> {
  claim copies_in(result) == ledger.inventories.values().sum(bag => bag.copies)
  claim result.is_empty() == every _, bag in ledger.inventories { not bag.has_traced_units() }

  var lines = List<Outstanding>()
  for holder, bag in ledger.inventories {
    reason: Str = match visits.get(holder) {
      some(:unchecked(setback)) => setback
      some(:differs) => "the inventory doesn't match the history, so it was left alone"
      some(:sent(removal)) =>
        removal.problem else "the server accepted a removal, but its history doesn't show that yet"
      none if problems.has(holder.server) => "last seen here, before the server's problem"
      none => "not yet recalled"
    }

    lines.append(held_by(holder, bag, reason))
  }

  lines
}

fn held_by(holder: Holder, bag: Inventory, reason: Str) -> List<Outstanding> {
  claim copies_in(result) == bag.copies
  claim result.sum(line => line.units) == bag.stacks.values().sum(lot => lot.traced)
  claim result.is_empty() == not bag.has_traced_units()

  bag.stacks.values().filter(lot => lot.traced > 0).map(lot => Outstanding {
    server: holder.server,
    holder: holder.name,
    item: lot.item,
    copies: lot.copies,
    units: lot.traced,
    reason,
  })
}

fn in_transit(ledger: Ledger) -> List<Outstanding> {
  claim copies_in(result) == ledger.in_transit.values().sum(parcel => parcel.lot.copies)
  claim result.is_empty() == every _, parcel in ledger.in_transit { parcel.lot.traced == 0 }

  var lines = List<Outstanding>()
  for id, parcel in ledger.in_transit {
    if parcel.lot.traced > 0 {
      reason = "sent to {parcel.to_server} in event {id.event}, and not seen to arrive"
      lines.push(Outstanding {
        server: id.server,
        holder: parcel.sender,
        item: parcel.lot.item,
        copies: parcel.lot.copies,
        units: parcel.lot.traced,
        reason,
      })
    }
  }

  lines
}

fn unseen(ledger: Ledger) -> List<Outstanding> {
  claim copies_in(result) == duplicated(ledger.unseen) and result.size == ledger.unseen.size

  var lines = List<Outstanding>()
  for id, known in ledger.unseen {
    reason = "the history couldn't be followed as far as event {id.event}"
    lines.push(Outstanding {
      server: id.server,
      holder: none,
      item: known.item,
      copies: known.copies,
      units: known.copies,
      reason,
    })
  }

  lines
}
