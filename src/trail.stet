// The histories that have been read so far, followed in an order in which every transfer is sent
// before it arrives. The servers' clocks play no part.
import ./copies { KnownCopies, duplicated }
import ./history { Action, Contradiction, Page, Receive }
import ./ledger { Ledger }
import ./lots { Amount }

pub type Trail {
  pub readonly known: KnownCopies,
  pub readonly ledger: Ledger,
  histories: Map<Text, List<Action>>,
  // For each server, the number of its last event in the list of copies.
  last_listed: Map<Text, Amount>,
  // For each server whose history can't be trusted any further, the reason.
  pub readonly flaws: Map<Text, Text> = Map(),
}
  // However much has been read, and whatever was in it, every copy is in exactly one place.
  claim @ledger.accounted_for() == duplicated(@known)
  claim every method { identical(@known, old @known) }

pub fn Trail.new(servers: [Text], known: KnownCopies) -> Trail {
  claim identical(result.known, known)

  var last_listed = Map<Text, Amount>()
  for id, _ in known {
    last_listed[id.server] = max(id.event, last_listed.get(id.server) else 0)
  }

  histories = Map.of(servers, name => (name, List<Action>()))
  Trail { known, ledger: Ledger(known), histories, last_listed }
}

pub fn Trail.events_read(self, server: Str) -> Amount { @histories.get(server)?.size else 0 }

pub fn Trail.has_unlisted_origin(self) -> Bool {
  @ledger.unread_origins.any(server => not @histories.has(server))
}

// Keeps the new events of a page that was asked for with `after`, but doesn't follow them yet.
// Several tasks read at once, so pages may overlap.
pub fn Trail.add(edit self, server: Str, after: Amount, take page: Page) {
  require after <= @events_read(server) or @flaws.has(server)

  if @flaws.has(server) { return }
  if @page_flaw(server, after, page) is some(flaw) {
    @flaws[server] = flaw
    return
  }

  edit actions = @histories.get_or_insert(server, [])
  for event in take page.events {
    if event.number > actions.size { actions.push(event.action.value) }
  }
}

fn Trail.page_flaw(self, server: Str, after: Amount, page: Page) -> Text? {
  if page.server != server { return "its address serves the history of {page.server}" }
  if page.head < after { return "it has gone back to event {page.head}" }
  if page.head > after and page.events.is_empty() { return "it skips event {after + 1}" }
  for at, event in page.events {
    if event.number != after + at + 1 { return "it skips event {after + at + 1}" }
  }

  // If this were let through, a player's honest loot could later be given that number.
  if @last_listed.get(server) is some(listed) and listed > page.head {
    return "it has no event {listed}, which is in the list of copies"
  }

  none
}

// Applies every event that has been read and not yet followed.
pub fn Trail.follow(edit self) {
  servers = @histories.keys()
  loop {
    if servers.first_where(server => @is_ready(server)) is some(server) {
      while @is_ready(server) { @step(server) }
    } else {
      causes = @causes_of_deadlock()
      if causes.is_empty() { return }
      for stuck in causes { @cut_short(stuck, @ledger.last_event(stuck), :not_yet_sent) }
    }
  }
}

// Like `follow`, but starts over if any units were taken for honest, as their origin may have been
// read since.
pub fn Trail.retrace(edit self) {
  if not @ledger.unread_origins.is_empty() { @ledger = Ledger(@known) }
  @follow()
}

fn Trail.next_action(self, server: Str) -> read Action? {
  (try @histories.get(server)).get(@ledger.last_event(server))
}

// An arrival waits for its `send`, unless that hasn't been read. So one server that's down doesn't
// hold up the others.
fn Trail.is_ready(self, server: Str) -> Bool {
  action = @next_action(server) else return false
  :receive(receive) = action else return true
  @ledger.has_followed(receive.sent) or receive.sent.event > @events_read(receive.sent.server)
}

// When no server is ready, each one with events left is waiting for another, most of them through
// no fault of their own. Returns those that are holding the rest up.
fn Trail.causes_of_deadlock(self) -> List<Text> {
  waiting = @histories.keys().filter(server => @next_action(server) is not none)
  mistaken = waiting.filter(server => not @was_sent(@awaited(server)))
  if waiting.is_empty() or not mistaken.is_empty() { return mistaken }

  // This many steps from any of them lead into a circle of servers that wait for each other.
  var server = copy waiting[0]
  for _ in waiting { server = copy @awaited(server).sent.server }
  [server]
}

fn Trail.awaited(self, server: Str) -> read Receive {
  some(:receive(receive)) = @next_action(server) else panic("only an arrival waits")
  receive
}

fn Trail.was_sent(self, receive: Receive) -> Bool {
  @histories[receive.sent.server][receive.sent.event - 1] is :send(send)
    and send.count == receive.count
}

fn Trail.step(edit self, server: Str) {
  actions = @histories.get(server) else panic("only a server with a history is ready")
  followed = @ledger.last_event(server)
  @ledger.apply(server, actions[followed]) catch contradiction {
    @ledger = Ledger(@known)  // The event is half applied, so start over and stop just before it.
    @cut_short(server, followed, contradiction)
  }
}

fn Trail.cut_short(edit self, server: Str, events_kept: Amount, reason: Contradiction) {
  edit actions = @histories.get(server) else panic("only a history has contradictions")
  actions.truncate(events_kept)
  @flaws[server] = "event {events_kept + 1} is impossible, as {reason.message}"
}
