// Game servers that keep to PROTOCOL.md, over the model of the game.
import json
import random
import server/scenarios { FakeResponse, PeerRequest, Peers }
import ./events
import ./game { Freeze, FreezeRequest, FrozenInventory, RemovalRequest }
import ./history { Page }
import ./names { Name }
import ./players
import ./removal { Stack }
import ./world { World }

const page_size = 4

pub data Lease { server: Text, holder: Name, ends: Moment, has_removed: Bool = false }

// What a server does in place of a sound freeze.
pub type Fault =
  | hang         // It never answers.
  | disconnect   // It closes the connection at once, with no answer.
  | status(Int)  // It refuses, with this status.
  | ahead        // It freezes the holder, but gives a `last_event` that its history never reaches.

// How a history falls behind its game, as a replica would.
pub type Holdback =
  | stuck_at(Int)  // It shows no more than this many events.
  | lag(Duration)  // It shows each event of the run only this long after it happened.

// A `FakeResponse` with this status ends the call without a response.
const no_response = 0

pub shared type FakeGame {
  pub world: World = World {},
  pub leases: Map<Text, Lease> = Map(),
  pub released: Set<Text> = Set(),
  // Every freeze that was asked for, whatever came of it.
  pub asked: List<Freeze> = [],
  // These holders' freezes never work.
  pub faults: Map<Name, Fault> = Map(),
  // These holders' freezes work, but each answer takes this long.
  pub delays: Map<Name, Duration> = Map(),
  pub most_frozen: Int = 0,
  // How long each freeze had lasted when it was released.
  pub held_for: List<Duration> = [],
  // This many releases will fail.
  pub failing_releases: Int = 0,
  // Once anyone has been frozen, this many requests for a history will fail.
  pub failing_reads: Int = 0,
  // Just before each new freeze takes effect, the first of these happens on that server.
  pub dodges: List<history.Action> = [],
  // The same, but these only go into the history, and never really happen.
  pub false_entries: List<history.Action> = [],
  // These servers' histories are behind.
  pub holdbacks: Map<Text, Holdback> = Map(),
  // The server of each event of the run, and when it happened.
  pub played_at: List<(Text, Moment)> = [],
  // A bystander finds something just before each freeze, which gives that as its `last_event`.
  pub is_busy: Bool = false,
  // Each page ends with this many spaces.
  pub padding: Int = 0,
  // The players get a few turns before each request, until these run out.
  pub turns_left: Int = 0,
  pub rng: random.Rng = random.new(1),
}

pub FakeGame is Peers {
  fn respond(edit self, request: PeerRequest) -> FakeResponse {
    if request.header("authorization") != "Bearer placeholder-token" {
      return FakeResponse { status: 401 }
    }

    for _ in 0..min(@turns_left, 3) { @take_turn(request.at) }
    match request.route {
      ["GET", "history"] if @failing_reads > 0 and not @leases.is_empty() => {
        @failing_reads -= 1
        FakeResponse { status: 500 }
      }
      ["GET", "history"] =>
        @history(request.peer, request.query["after"].to_int() else panic("after"), request.at)
      ["PUT", "freezes", id] => @freeze(id, request)
      ["PUT", "freezes", id, "removal"] => @remove(id, request)
      ["DELETE", "freezes", _] if @failing_releases > 0 => {
        @failing_releases -= 1
        FakeResponse { status: 500 }
      }
      ["DELETE", "freezes", id] => {
        expect not (@leases.get(id) is some(lease) and lease.server != request.peer)
        if @released.add(id) and @leases.get(id) is some(lease) {
          @held_for.push(request.at - (lease.ends - game.freeze_limit))
        }

        FakeResponse { status: 204 }
      }
      else => FakeResponse { status: 404 }
    }
  }
}

fn FakeGame.play(edit self, server: Str, action: history.Action, now: Moment) {
  @world.play(server, action)
  @played_at.push((server, now))
}

fn FakeGame.take_turn(edit self, now: Moment) {
  @turns_left -= 1
  (server, action, _) = players.choose(@world, edit @rng, may_duplicate: false) else return
  frozen = @frozen_on(server, now)
  if not holders_in(action).any(holder => frozen.has(holder)) { @play(server, action, now) }
}

fn FakeGame.events_shown(self, server: Str, now: Moment) -> Int {
  all = @world.histories.get(server)?.size else 0
  match @holdbacks.get(server) {
    none => all
    some(:stuck_at(limit)) => min(limit, all)
    some(:lag(lag)) => all - @played_at.count(((home, at)) => home == server and at + lag > now)
  }
}

fn FakeGame.history(self, server: Str, after: Int, now: Moment) -> FakeResponse {
  actions = copy @world.history(server).first_items(@events_shown(server, now))
  page = events.page(server, actions[after..].first_items(page_size), after)
  FakeResponse { body: json.encode(Page { ..page, head: actions.size }) + " ".repeat(@padding) }
}

fn FakeGame.is_in_force(self, id: Str, now: Moment) -> Bool {
  @leases.get(id) is some(lease) and now < lease.ends and not @released.has(id)
}

fn FakeGame.frozen_on(self, server: Str, now: Moment) -> List<Name> {
  @leases.filter_map((id, lease) => if lease.server == server and @is_in_force(id, now) {
    copy lease.holder
  } else {
    none
  })
}

fn FakeGame.freeze(edit self, id: Str, request: PeerRequest) -> FakeResponse {
  asked = json.try_decode<FreezeRequest>(request.body) else panic("a freeze is well formed")
  expect asked.seconds <= 10  // README.md promises this, even if the command is killed.
  @asked.push_unique(Freeze { server: request.peer, holder: asked.holder, id })
  match @faults.get(asked.holder) {
    some(:hang) => return FakeResponse { status: no_response, delay_ms: 1h.ms() }
    some(:disconnect) => return FakeResponse { status: no_response }
    some(:status(status)) => return FakeResponse { status }
    some(:ahead) | none => {}
  }

  server = request.peer
  if not @leases.has(id) and not @frozen_on(server, request.at).has(asked.holder) {
    if not @dodges.is_empty() { @play(server, @dodges.remove(0), request.at) }
    if @is_busy {
      @play(server, events.gain("bystander/a", 1, "sand"), request.at)
    }

    if not @false_entries.is_empty() { @world.histories[server].push(@false_entries.remove(0)) }
    @leases[id] = Lease { server, holder: asked.holder, ends: request.at + 1s * asked.seconds }
    @most_frozen = max(@most_frozen, @frozen_on(server, request.at).size)
  }

  if not @is_in_force(id, request.at) { return FakeResponse { status: 409 } }

  var stacks = List<Stack>()
  for (home, slot), units in @world.stacks {
    if home == server and slot.holder == asked.holder {
      stacks.push(Stack { stack: slot.stack, item: units[0].item, count: units.size })
    }
  }

  before = @world.history(server)
      .find_last_where(action => @is_busy or holders_in(action).has(asked.holder))
    else -1
  last_event = if @faults.get(asked.holder) is some(:ahead) { 1_000_000 } else { before + 1 }
  FakeResponse {
    body: json.encode(FrozenInventory { last_event, stacks }),
    delay_ms: (@delays.get(asked.holder) else 0s).ms(),
  }
}

fn FakeGame.remove(edit self, id: Str, request: PeerRequest) -> FakeResponse {
  lease = @leases.get(id) else panic("nothing is removed without a freeze")
  expect lease.server == request.peer
  if lease.has_removed { return FakeResponse { status: 204 } }
  if not @is_in_force(id, request.at) { return FakeResponse { status: 409 } }

  asked = json.try_decode<RemovalRequest>(request.body) else panic("a removal is well formed")
  for step in asked.steps {
    expect step is :remove(_) | :dismantle(_)
    expect holders_in(step).all(holder => holder == lease.holder)
    @play(request.peer, step, request.at)
  }

  @leases[id].has_removed = true
  FakeResponse { status: 204 }
}

fn holders_in(action: history.Action) -> List<Name> {
  match action {
    :gain(gain) => [gain.to.holder]
    :move(move) => [move.from.holder, move.to.holder]
    :use(units) | :remove(units) => [units.from.holder]
    :craft(craft) => craft.ingredients.map(units => units.from.holder) + [craft.to.holder]
    :refine(refine) => [refine.from.holder, refine.to.holder]
    :send(send) => [send.from.holder]
    :receive(receive) => [receive.to.holder]
    :dismantle(dismantle) =>
      dismantle.refunds.map(refund => refund.to.holder) + [dismantle.from.holder]
  }
}
