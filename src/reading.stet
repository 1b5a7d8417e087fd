// Reads the servers' histories.
import tasks
import ./game { Pace, Server }
import ./progress { Desk }

// How long a frozen player waits for a history that lags, and how often it's asked meanwhile.
const max_lag = 2s
const poll_interval = 100ms

// Reads every history to its end, and works out where the copies are.
pub fn survey(servers: [Server]) {
  _ = tasks.map(servers, server => catch_up(server))
  Desk.end_survey()
}

// Reads as far as the history reached when this was called, since a busy server's never ends.
// Returns false if it couldn't be read.
pub fn catch_up(server: Server) -> Bool {
  read_as_far_as(server, read_page(server, :patient), :patient) catch _ { return false }
  Desk.note_caught_up(server.name)
  true
}

// How a wait for an event ended. A `flawed` history will never be read any further, and a `lagging`
// one still ended before the event after `max_lag`.
pub type Wait = reached | flawed | lagging

// Reads as far as the event while a player is frozen. A history that has the event may take longer
// than `max_lag` to read.
pub fn wait_for(server: Server, event: Int) -> Wait {
  deadline = Clock.monotonic() + max_lag
  loop {
    read_as_far_as(server, event, :hurried)
    if Desk.events_read(server.name) >= event { return :reached }
    if Desk.is_flawed(server.name) { return :flawed }

    left = deadline - Clock.monotonic()
    if left <= 0s or tasks.sleep(min(left, poll_interval)) is :timed_out { return :lagging }
  }
}

// Stops short if the history is flawed, or ends before that event.
fn read_as_far_as(server: Server, event: Int, pace: Pace) {
  while Desk.events_read(server.name) < event and not Desk.is_flawed(server.name) {
    if read_page(server, pace) < event { return }
  }
}

// Returns the number of the server's latest event.
fn read_page(server: Server, pace: Pace) -> Int {
  // Whoever wanted the page, the whole run learns that the history couldn't be read.
  claim if fails { Desk.note_outage(server.name, _) called }

  after = Desk.events_read(server.name)
  page = server.history(after, pace) catch e {
    Desk.note_outage(server.name, e.operator_message())
    fail e
  }

  head = page.head
  Desk.add_page(server.name, after, page)
  head
}
