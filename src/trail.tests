import random
import ./account { Account }
import ./events { Listed, copied_ore, craft, gain, known_copies, move, page, receive, send }
import ./ledger { Holder }
import ./lots
import ./names { Name }
import ./players { played_world, servers }
import ./removal
import ./setbacks { Setbacks }
import ./world { World, copies_among, traced_among }

fn new_trail() -> Trail { Trail(["us", "eu"], copied_ore(6)) }
fn trail_for(listed: [Listed]) -> Trail { Trail(servers, known_copies(listed)) }
fn trail_of(game: World) -> Trail { trail_for(game.duplications) }

fn Trail.held_by(self, server: Str, name: Name) -> Int {
  @ledger.inventories.get(Holder { server, name })?.copies else 0
}

// Ann sends all her ore to Cy, who sends half of it back to Bob.
fn eu_page() -> Page {
  page("eu", [
    gain("ann/a", 10, "ore"),
    send("ann/a", 10, "us"),
    receive("bob/b", 5, "ore", "us", 2),
  ])
}

fn us_page() -> Page {
  page("us", [receive("cy/c", 10, "ore", "eu", 2), send("cy/c", 5, "eu")])
}

test "copies are followed there and back" {
  var trail = new_trail()
  trail.add("us", 0, us_page())
  trail.add("eu", 0, eu_page())
  trail.follow()
  expect trail.held_by("us", "cy") == 5 and trail.held_by("eu", "bob") == 1
}

test "a history that's read late changes what was assumed" {
  var trail = new_trail()
  trail.add("eu", 0, eu_page())
  trail.follow()
  expect trail.ledger.last_event("eu") == 3 and trail.held_by("eu", "bob") == 0

  trail.add("us", 0, us_page())
  trail.retrace()
  expect trail.held_by("eu", "bob") == 1 and trail.ledger.in_transit.is_empty()
}

test "pages may overlap" {
  var trail = new_trail()
  trail.add("eu", 0, page("eu", [gain("ann/a", 10, "ore")]))
  trail.add("eu", 0, eu_page())
  trail.add("eu", 0, page("eu", [gain("ann/a", 10, "ore")]))
  expect trail.events_read("eu") == 3 and trail.flaws.is_empty()
}

test "a history is followed up to its first impossible event, and no further" {
  var trail = new_trail()
  bad_craft = craft("ann/b", "blade", [("ann/a", 8), ("ann/x", 1)])
  trail.add("eu", 0, page("eu", [gain("ann/a", 10, "ore"), bad_craft, move("ann/a", 2, "bob/b")]))
  trail.follow()
  expect trail.flaws["eu"] == "event 2 is impossible, as it takes more units than the stack holds"

  trail.add("eu", 3, page("eu", [], after: 3))  // This was asked for before the flaw was found.
  trail.add("eu", 1, page("eu", [move("ann/a", 10, "bob/b")], after: 1))
  trail.follow()
  expect trail.held_by("eu", "ann") == 6
}

test "transfers that wait for each other don't hang the trace" {
  var trail = new_trail()
  trail.add("us", 0, page("us", [receive("cy/c", 1, "ore", "us", 2), send("cy/c", 1, "us")]))
  trail.follow()
  expect trail.flaws["us"].starts_with("event 1 is impossible")
}

test "a server that only waits for an impossible history carries on" {
  var trail = new_trail()
  trail.add("eu", 0, page("eu", [
    gain("ann/a", 10, "ore"),
    receive("bob/b", 1, "ore", "eu", 3),
    send("bob/b", 1, "us"),
  ]))
  trail.add("us", 0, page("us", [receive("cy/c", 1, "ore", "eu", 3)]))
  trail.follow()
  expect trail.flaws.keys() == ["eu"] and trail.ledger.last_event("us") == 1
}

test "of two servers that wait for each other, only one is stopped, and not a third" {
  var trail = Trail(each(["asia", "eu", "us"], ["eu", "us", "asia"]), KnownCopies())
  for (server, other) in [("eu", "us"), ("us", "eu")] {
    trail.add(server, 0, page(server, [
      receive("ann/a", 2, "ore", other, 2),
      send("ann/a", 2, other),
      gain("ann/a", 1, "ore"),
      send("ann/a", 1, "asia"),
    ]))
  }

  trail.add("asia", 0, page("asia", [receive("cy/c", 1, "ore", "eu", 4)]))
  trail.follow()
  expect trail.flaws.size == 1 and trail.ledger.last_event("asia") == 1
  expect trail.ledger.last_event("eu") + trail.ledger.last_event("us") == 4
}

test "two histories that each contradict the other's arrival are both stopped" {
  var trail = Trail(each(["eu", "us"], ["us", "eu"]), KnownCopies())
  trail.add("eu", 0, page("eu", [receive("ann/a", 3, "gem", "us", 1), gain("ann/b", 1, "ore")]))
  trail.add("us", 0, page("us", [receive("cy/c", 9999, "ore", "eu", 2)]))
  trail.follow()
  expect trail.flaws.keys().sorted() == ["eu", "us"]
}

test "a page that doesn't continue the history is refused" {
  ore = gain("ann/a", 10, "ore")
  trail = new_trail()
  expect trail.page_flaw("eu", 0, page("us", [ore])) == "its address serves the history of us"
  expect trail.page_flaw("eu", 2, page("eu", [ore])) == "it has gone back to event 1"
  expect trail.page_flaw("eu", 0, page("eu", [ore], after: 1)) == "it skips event 1"
  expect trail.page_flaw("eu", 0, page("eu", [], after: 1)) == "it skips event 1"
  expect trail.page_flaw("eu", 0, page("eu", []))
    == "it has no event 1, which is in the list of copies"
}

test "a history has to reach its own last listed event, in whatever order the list is" {
  trail = trail_for([
    Listed { server: "eu", event: 1, copies: 1 },
    Listed { server: "eu", event: 3, copies: 1 },
    Listed { server: "us", event: 9, copies: 1 },
    Listed { server: "eu", event: 2, copies: 1 },
  ])
  ore = gain("ann/a", 1, "ore")
  expect trail.page_flaw("eu", 0, page("eu", [ore, ore]))
    == "it has no event 3, which is in the list of copies"
  expect trail.page_flaw("eu", 0, page("eu", [ore, ore, ore])) is none
}

fn Trail.copies_at(self, server: Str, slot: history.Slot) -> Int {
  bag = @ledger.inventories.get(Holder { server, name: slot.holder }) else return 0
  bag.stacks.get(slot.stack)?.copies else 0
}

// This includes those that were crafted into equipment.
fn all_traced_units(lot: lots.Lot) -> Int {
  if lot.is_traced_equipment() {
    lot.ingredients.sum(part => all_traced_units(part))
  } else {
    lot.traced
  }
}

fn Trail.all_traced_units_at(self, server: Str, slot: history.Slot) -> Int {
  bag = @ledger.inventories.get(Holder { server, name: slot.holder }) else return 0
  all_traced_units(bag.stacks.get(slot.stack) else return 0)
}

test "the trace matches a model of every unit, and with histories missing blames no more" (
  seed: u64,
  turns: u8,
) {
  game = played_world(seed, turns)
  var trail = trail_of(game)
  for server in servers {
    trail.add(server, 0, page(server, game.history(server)))
    trail.follow()
    for (home, slot), units in game.stacks {
      expect trail.all_traced_units_at(home, slot) <= traced_among(units)
    }
  }

  trail.retrace()
  expect trail.flaws.is_empty()
  expect trail.ledger.consumed.sum(ending => ending.copies) == game.consumed
  for (home, slot), units in game.stacks {
    expect trail.copies_at(home, slot) == copies_among(units)
    expect trail.all_traced_units_at(home, slot) == traced_among(units)
  }
}

// One event is replaced by one that can't have happened. An arrival may name any event of any
// server, and no transfer is as large as it is.
test "one server's impossible event stops that history there, and no other" (seed: u64) {
  set_time_limit(120s)
  game = played_world(seed, 150)
  var rng = random.new(seed ^ 1)
  (liar, origin) = (each(servers), each(servers))
  (size, origin_size) = (game.history(liar).size, game.history(origin).size)
  if size == 0 or origin_size == 0 { return }

  at = rng.below(size)
  var told = game.history(liar)
  told[at] = each(
    receive("ann/x", 9999, "ore", origin, 1 + rng.below(origin_size)),
    move("ann/x", 1, "bob/x"),
  )

  var trail = trail_of(game)
  for server in servers {
    trail.add(server, 0, page(server, if server == liar { told } else { game.history(server) }))
  }

  trail.follow()
  expect trail.flaws.has(liar) and trail.ledger.last_event(liar) == at
  for server in servers.filter(server => server != liar) {
    left = copy game.history(server)[trail.ledger.last_event(server)..]
    expect trail.flaws.has(server) == not left.is_empty()

    // If the false event took the place of a `send`, that transfer's arrival is impossible too.
    if left.first() is some(next) {
      expect next is :receive(arrival)
        and arrival.sent == history.EventId { server: liar, event: at + 1 }
    }
  }

  for (home, slot), units in game.stacks {
    if not trail.flaws.has(home) {
      expect trail.all_traced_units_at(home, slot) <= traced_among(units)
    }
  }
}

// Follows each history as it stood when the game had had that many events in all.
fn Trail.read_at(edit self, game: World, moments: [Int]) {
  for at, server in servers {
    size = game.log[..moments[at]].count(((home, _)) => home == server)
    whole = game.history(server)
    if size > 0 {
      @add(server, 0, Page { ..page(server, whole[..size]), head: whole.size })
    }
  }

  @follow()
}

// The players play, and now and then one of them has all their traced units recalled.
fn world_with_recalls(edit rng: random.Rng) -> World {
  var game = World {}
  for turn in 0..200 {
    (server, action, copies) = players.choose(game, edit rng, may_duplicate: true) else continue
    game.play(server, action, copies)
    if action is :receive(_) | :craft(_) and rng.below(3) == 0 {
      var trail = trail_of(game)
      trail.read_at(game, servers.map(_ => game.log.size))
      holder = rng.choice(trail.ledger.inventories.keys()) else continue
      for step in removal.plan(holder.name, trail.ledger.inventories[holder], "f{turn}") {
        game.play(holder.server, step)
      }
    }
  }

  game
}

// The run begins in mid-game, and reads each history at some later moment of its own.
test "whenever each history is read, no earlier removal is hidden and no false one raised" (
  seed: u64,
) {
  set_time_limit(120s)
  var rng = random.new(seed)
  game = world_with_recalls(edit rng)
  began = 1 + rng.below(game.log.size)
  moments = servers.map(_ => [began, game.log.size][rng.below(2)])
  for listed in [game.duplications, game.duplications.filter(_ => rng.below(2) == 0)] {
    var trail = trail_for(listed)
    trail.read_at(game, moments)
    expect trail.flaws.is_empty() and not trail.has_unlisted_origin()

    named = trail.ledger.unexplained
    unexplained = game.unexplained_by(listed)
    earlier = unexplained.filter(
      line => line.event <= game.log[..began].count(((home, _)) => home == line.server)
    )
    expect Set.of(named).has_all(Set.of(earlier)) and Set.of(unexplained).has_all(Set.of(named))
  }
}

// The game is short, so that it often ends with few traced units or none.
test "however little has been read, something is outstanding while a traced unit remains" (
  seed: u64,
) {
  set_time_limit(120s)
  var rng = random.new(seed), game = World {}
  game.play("eu", gain("ann/ore0", 3, "ore"), copies: 2)
  for _ in 0..60 {
    (server, action, _) = players.choose(game, edit rng, may_duplicate: false) else continue
    game.play(server, action)
    remains =
      (game.stacks.values() + game.in_transit.values()).any(units => traced_among(units) > 0)

    var trail = trail_of(game)
    trail.read_at(game, servers.map(_ => rng.below(game.log.size + 1)))
    expect not (remains and Account.of(trail, Setbacks {}).is_settled())

    trail.read_at(game, servers.map(_ => game.log.size))
    trail.retrace()
    expect Account.of(trail, Setbacks {}).is_settled() == not remains
  }
}
