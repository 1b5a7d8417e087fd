// The games that the scenarios of several rules begin with.
import server/scenarios { Peers }
import /src/events { craft, gain, move, receive, refine, send, use_up }
import /src/fake_game { FakeGame, Fault }
import /src/names { Name }
import /src/world { World }

with scenarios
with Peers = FakeGame {}

// Ann has ten ore, of which six are copies.
pub fn one_holder() -> World {
  var game = World {}
  game.play("eu", gain("ann/a", 10, "ore"), copies: 6)
  game
}

// Ann makes 12 copies of ore. She keeps 2, and Bob mixes 4 with his own. Cy, on another server,
// gets 6: one is used up, and the other five end up in a blade, which is then made into a sword.
pub fn incident() -> World {
  var game = World {}
  game.play("eu", gain("ann/a", 12, "ore"), copies: 12)
  for action in [gain("bob/b", 3, "ore"), move("ann/a", 4, "bob/b"), send("ann/a", 6, "us")] {
    game.play("eu", action)
  }

  for action in [
    receive("cy/a", 6, "ore", "eu", 4),
    use_up("cy/a", 1),
    gain("cy/a", 2, "ore"),
    gain("cy/l", 1, "leather"),
    craft("cy/h", "hilt", [("cy/l", 1)]),
    craft("cy/b", "blade", [("cy/a", 7)]),
    craft("cy/s", "sword", [("cy/b", 1), ("cy/h", 1)]),
  ] {
    game.play("us", action)
  }

  game
}

pub fn player(number: Int) -> Name { names.of("player{number}") }

// Each of these many players has one copy, and their freezes have the fault, if there is one.
pub fn crowd(server: Str, size: Int, fault: Fault? = none) -> World {
  var game = World {}
  for i in 0..size {
    game.play(server, gain("{player(i)}/a", 1, "ore"), copies: 1)
    if fault is some(kind) { Peers.faults[player(i)] = kind }
  }

  game
}

// Ann refines ten ore, of which seven are copies, into five ingots, and trades three to Bob.
pub fn ingots_traded() -> World {
  var game = World {}
  game.play("eu", gain("ann/a", 10, "ore"), copies: 7)
  game.play("eu", refine("ann/a", 10, "ann/i", 5, "ingot"))
  game.play("eu", move("ann/i", 3, "bob/i"))
  game
}

// Ann saws a copied log into four planks. She sends three to us, and uses the last, which takes the
// whole copy with it.
pub fn planks_sent() -> World {
  var game = World {}
  game.play("eu", gain("ann/a", 1, "log"), copies: 1)
  for action in [
    refine("ann/a", 1, "ann/a", 4, "plank"),
    send("ann/a", 3, "us"),
    use_up("ann/a", 1),
  ] {
    game.play("eu", action)
  }

  game
}

pub fn planks_received() -> World {
  var game = planks_sent()
  game.play("us", receive("bob/p", 3, "plank", "eu", 3))
  game
}
