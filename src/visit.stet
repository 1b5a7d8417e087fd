// One holder's turn: freeze, check, remove and release.
import tasks
import uuid
import ./game { Freeze, FreezeFailure, FrozenInventory, Server }
import ./ledger { Holder }
import ./progress { Desk }
import ./reading { Wait }
import ./setbacks { SentRemoval, Visit }
import ./timeouts { Timeout }

// Returns false if the holder may still be frozen.
pub fn visit(server: Server, holder: Holder) -> Bool {
  // A freeze is put on the list for the report before it's asked for, and a release always follows.
  claim before Server.freeze(_, asked) { Desk.admit_freeze(asked) returned true }
  claim after Server.freeze(_, asked) returned _ { Server.release(_, asked) called }
  claim after Server.freeze(_, asked) failed _ { Server.release(_, asked) called }

  // A holder is only passed over if their freeze isn't admitted.
  claim freeze_and_remove called or Desk.admit_freeze returned false

  // It's this holder who is frozen, and the release doesn't come before the removal.
  claim before Server.freeze(_, asked) { asked.holder == holder.name }
  claim before Server.remove(_, _, _) { not Server.release called }

  freeze = Freeze { server: server.name, holder: holder.name, id: "{uuid.v4(Random.bytes(16))}" }
  if not Desk.admit_freeze(freeze) { return true }
  Desk.note_visit(
    holder,
    tasks.limit_waits(game.freeze_limit, () => freeze_and_remove(server, freeze)),
  )

  // Even a freeze that failed is released, since it may have taken effect, or may yet.
  release(server, freeze)
}

// Returns none if the traced units have left this holder.
pub fn freeze_and_remove(server: Server, freeze: Freeze) -> Visit? {
  proved require freeze.server == server.name

  claim Server.freeze(_, freeze) called

  // However the freeze ends, that's counted, and only once.
  claim Desk.note_freeze_result.calls.size == 1
  claim after Server.freeze failed failure {
    Desk.note_freeze_result(freeze, if failure.has_timed_out { :unanswered } else { none }) called
  }

  claim after Server.freeze returned shown { reading.wait_for(_, shown.last_event) called }
  claim after reading.wait_for failed _ { Desk.note_freeze_result(freeze, none) called }
  claim after reading.wait_for returned wait {
    Desk.note_freeze_result(freeze, if wait is :lagging { :lagging } else { none }) called
  }

  // A removal is sent only under a freeze, and only as judged from what that freeze showed.
  claim before Server.remove(_, under, sent) {
    last Server.freeze(_, under) returned shown
      and last Desk.judge(under, shown) returned :remove(judged)
      and judged == sent
  }

  // A holder who's frozen is judged, unless the history can't be read. What's judged is sent, and
  // only once.
  claim after Server.freeze returned _ { Desk.judge called or reading.wait_for failed _ }
  claim after Desk.judge returned :remove(_) { Server.remove called }
  claim Server.remove.calls.size <= 1

  outcome = freeze_and_wait(server, freeze)
  Desk.note_freeze_result(freeze, outcome.timeout())
  match outcome {
    :failed(failure) => :unchecked("couldn't be frozen: {failure.reason}")
    :unreadable(reason) => :unchecked("the holder's latest moves couldn't be read: {reason}")
    :frozen(frozen, _) => check_and_remove(server, freeze, frozen)
  }
}

// What came of asking for a freeze, and then of waiting for the history to reach it.
type FreezeResult = failed(FreezeFailure) | unreadable(reason: Text) | frozen(FrozenInventory, Wait)

fn FreezeResult.timeout(self) -> Timeout? {
  match self {
    :failed(failure) if failure.has_timed_out => :unanswered
    :frozen(_, :lagging) => :lagging
    :failed(_) | :unreadable(_) | :frozen(_, :reached | :flawed) => none
  }
}

fn freeze_and_wait(server: Server, freeze: Freeze) -> FreezeResult {
  proved require freeze.server == server.name

  frozen = server.freeze(freeze) catch failure { return :failed(failure) }

  // If the holder has done anything since the trace, follow that now. Trying again later would
  // never catch someone who's always busy.
  wait = reading.wait_for(server, frozen.last_event) catch e {
    return :unreadable(e.operator_message())
  }

  :frozen(frozen, wait)
}

fn check_and_remove(server: Server, freeze: Freeze, frozen: FrozenInventory) -> Visit? {
  proved require freeze.server == server.name

  match Desk.judge(freeze, frozen) {
    :slipped_away => none
    :history_is_behind =>
      :unchecked("the history couldn't be followed as far as the holder's latest move")
    :differs => :differs
    :remove(steps) => {
      var removal = SentRemoval { after: frozen.last_event, steps: steps.size }
      server.remove(freeze, steps) catch e {
        removal.problem = "the removal wasn't confirmed: {e.operator_message()}"
      }

      :sent(removal)
    }
  }
}

// Returns whether the server confirmed it. This goes ahead even after Ctrl-C.
pub fn release(server: Server, freeze: Freeze) -> Bool {
  proved require freeze.server == server.name
  claim before Desk.note_release(ended) { Server.release(_, ended) returned _ }
  claim result == Server.release(_, freeze) returned _

  tasks.uncanceled(game.freeze_limit, () => server.release(freeze)) catch _ { return false }
  Desk.note_release(freeze)
  true
}
