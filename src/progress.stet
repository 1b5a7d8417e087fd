// All that a run's tasks share.
import ./account { Account, has_complete_histories }
import ./copies { KnownCopies, duplicated }
import ./game { Freeze, FrozenInventory }
import ./history { Action, Page }
import ./ledger { Holder }
import ./lots { Amount }
import ./removal
import ./setbacks { Setbacks, Visit }
import ./timeouts { Timeout }
import ./trail { Trail }

pub shared port Desk = Progress {
  events_read,
  is_flawed,
  has_outage,
  add_page,
  note_outage,
  note_caught_up,
  end_survey,
  holders_to_visit,
  has_traced_units,
  begin_round,
  admit_freeze,
  note_freeze_result,
  judge,
  note_visit,
  note_release,
  still_frozen,
  tally,
  account,
}

pub type Progress { trail: Trail, setbacks: Setbacks = Setbacks {} }
  claim every method { identical(@trail.known, old @trail.known) }
  claim every method except [admit_freeze, note_release] {
    @setbacks.still_frozen == old @setbacks.still_frozen
  }

  // Every freeze is listed first, so nobody is frozen where the history is known to be of no use.
  claim every method {
    every freeze in @setbacks.still_frozen {
      (old @setbacks.still_frozen).has(freeze)
        or not (@trail.flaws.has(freeze.server) or @setbacks.outages.has(freeze.server))
    }
  }

  // Only a new round undoes giving up on a server, and until then no freeze is begun there.
  claim every method except [begin_round] {
    every server: Text {
      if (old self).has_given_up_on(server) { @has_given_up_on(server) }
    }
  }

  claim every method {
    every freeze in @setbacks.still_frozen {
      (old @setbacks.still_frozen).has(freeze) or not @has_given_up_on(freeze.server)
    }
  }

pub fn Progress.new(servers: [Text], known: KnownCopies) -> Progress {
  claim identical(result.trail.known, known) and result.setbacks.still_frozen.is_empty()

  Progress { trail: Trail(servers, known) }
}

fn Progress.events_read(self, server: Str) -> Amount { @trail.events_read(server) }
fn Progress.is_flawed(self, server: Str) -> Bool { @trail.flaws.has(server) }
fn Progress.has_outage(self, server: Str) -> Bool { @setbacks.outages.has(server) }

fn Progress.has_given_up_on(self, server: Str) -> Bool {
  @setbacks.timeouts.has_given_up_on(server)
}

fn Progress.add_page(edit self, server: Str, after: Amount, take page: Page) {
  @trail.add(server, after, page)
}

fn Progress.note_outage(edit self, server: Str, reason: Str) {
  claim @setbacks.outages.has(server)

  @setbacks.outages[server] = "its history couldn't be read: {reason}"
}

fn Progress.note_caught_up(edit self, server: Str) { @setbacks.outages.swap_remove(server) }

fn Progress.end_survey(edit self) {
  @trail.retrace()
  @setbacks.forget_followed_removals(@trail.ledger.removed)
}

// Nobody is frozen on a server whose history can't be read, since nothing could be checked there.
// Nor is anyone frozen on one that has yet to confirm a release. Those whose freezes have timed out
// least often come first.
fn Progress.holders_to_visit(self, server: Str) -> List<Holder> {
  spec is_usable = not @trail.flaws.has(server)
    and not @setbacks.outages.has(server)
    and every freeze in @setbacks.still_frozen { freeze.server != server }
  claim every holder: Holder {
    result.has(holder)
      == (is_usable
        and holder.server == server
        and @trail.ledger.inventories.get(holder) is some(bag)
        and bag.has_traced_units())
  }

  claim every i in 1..result.size { @timeouts_of(result[i - 1]) <= @timeouts_of(result[i]) }

  if @is_flawed(server) or @has_outage(server) { return [] }
  if not @still_frozen(server).is_empty() { return [] }
  @trail.ledger.inventories.keys()
    .filter(holder => holder.server == server and @has_traced_units(holder))
    .sorted_by(holder => @timeouts_of(holder))
}

fn Progress.timeouts_of(self, holder: Holder) -> Amount { @setbacks.timeouts.count_for(holder) }

fn Progress.has_traced_units(self, holder: Holder) -> Bool {
  @trail.ledger.inventories.get(holder) is some(bag) and bag.has_traced_units()
}

fn Progress.begin_round(edit self, server: Str) {
  claim not @has_given_up_on(server)

  @setbacks.timeouts.begin_round(server)
}

// Lists a freeze that's about to be asked for. Returns false, and doesn't, if its server's history
// has gone bad since the round began, or the round has been given up there.
fn Progress.admit_freeze(edit self, freeze: Freeze) -> Bool {
  claim result
    == not (@trail.flaws.has(freeze.server)
      or @setbacks.outages.has(freeze.server)
      or @has_given_up_on(freeze.server))
  claim if result {
    @setbacks.still_frozen == old @setbacks.still_frozen + [freeze]
  }

  claim if not result { identical(self, old self) }

  if @is_flawed(freeze.server) or @has_outage(freeze.server) { return false }
  if @has_given_up_on(freeze.server) { return false }
  @setbacks.still_frozen.push(freeze)
  true
}

fn Progress.note_freeze_result(edit self, freeze: Freeze, timeout: Timeout?) {
  claim @setbacks.timeouts.gave_up_only_at_the_third(old @setbacks.timeouts, freeze.server, timeout)

  @setbacks.timeouts.note_freeze(Holder { server: freeze.server, name: freeze.holder }, timeout)
}

fn Progress.note_release(edit self, freeze: Freeze) {
  claim @setbacks.still_frozen == (old @setbacks.still_frozen).filter(other => other != freeze)

  @setbacks.still_frozen.retain(other => other != freeze)
}

fn Progress.still_frozen(self, server: Str) -> List<Freeze> {
  claim every freeze in result { freeze.server == server }

  @setbacks.still_frozen.filter(freeze => freeze.server == server)
}

pub type Decision = remove(List<Action>) | slipped_away | history_is_behind | differs

// Follows whatever has been read since the last trace, and decides what to do with a frozen holder.
fn Progress.judge(edit self, freeze: Freeze, frozen: FrozenInventory) -> Decision {
  claim if result is :remove(steps) {
    @trail.ledger.last_event(freeze.server) >= frozen.last_event
      and not @trail.flaws.has(freeze.server)
      and @trail.ledger.inventories.get(Holder { server: freeze.server, name: freeze.holder })
        is some(bag)
      and removal.is_as_traced(bag, frozen.stacks)
      and steps == removal.plan(freeze.holder, bag, freeze.id)
  }

  // A holder who passes those checks, and has traced units, is never let off.
  claim if result is not :remove(_) {
    @trail.ledger.last_event(freeze.server) < frozen.last_event
      or @trail.flaws.has(freeze.server)
      or not (@trail.ledger.inventories.get(Holder { server: freeze.server, name: freeze.holder })
          is some(bag)
        and bag.has_traced_units()
        and removal.is_as_traced(bag, frozen.stacks))
  }

  @trail.follow()
  if @is_flawed(freeze.server) or @trail.ledger.last_event(freeze.server) < frozen.last_event {
    return :history_is_behind
  }

  holder = Holder { server: freeze.server, name: freeze.holder }
  bag = @trail.ledger.inventories.get(holder) else return :slipped_away
  if not bag.has_traced_units() { return :slipped_away }
  if not removal.is_as_traced(bag, frozen.stacks) { return :differs }
  :remove(removal.plan(holder.name, bag, freeze.id))
}

fn Progress.note_visit(edit self, holder: Holder, visit: Visit?) {
  // Once a visit has checked the inventory, no older note is left to mislead the report.
  claim if visit is not some(:unchecked(_)) { @setbacks.visits.get(holder) == visit }

  // An unchecked visit has learned nothing of an earlier removal, so that note stays.
  if visit is some(:unchecked(_)) and @setbacks.visits.get(holder) is some(:sent(_)) { return }

  if visit is some(ended) {
    @setbacks.visits[holder] = ended
  } else {
    @setbacks.visits.swap_remove(holder)
  }
}

// How far the chase has got. Copies alone don't show that, as a traced unit may stand for none.
pub data Tally { outstanding_copies: Int, outstanding_lines: Int, ended_lines: Int }

pub fn Tally.is_ahead_of(self, earlier: Tally) -> Bool {
  @outstanding_copies < earlier.outstanding_copies or @ended_lines > earlier.ended_lines
}

fn Progress.tally(self) -> Tally {
  account = Account.of(@trail, @setbacks)
  Tally {
    outstanding_copies: account.outstanding_copies(),
    outstanding_lines: account.outstanding.size,
    ended_lines: account.removed.size + account.consumed.size,
  }
}

fn Progress.account(self) -> Account {
  claim result.duplicated == duplicated(@trail.known)
  claim result.removed == @trail.ledger.removed and result.consumed == @trail.ledger.consumed
  claim result.still_frozen == @setbacks.still_frozen
  claim result.names_the_unexplained(@trail, @setbacks)
  claim result.lacks_a_history == not has_complete_histories(@trail, @setbacks)
  claim result.outstanding.is_empty() == not @trail.ledger.has_traced_units()

  Account.of(@trail, @setbacks)
}
