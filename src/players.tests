// Generated play. Each choice is turned into an action that's possible in the world as it stands.
import random
import ./history { Action, Craft, Gain, Move, Receive, Refine, Send, Slot, Units }
import ./names { Name }
import ./world { World }

pub const servers: List<Text> = ["eu", "us", "asia"]
const holders: List<Name> = ["ann", "bob", "cy"]
const materials: List<Name> = ["ore", "gem"]

// Returns the server, the action and how many copies it makes, or none if nothing came of it.
pub fn choose(game: World, edit rng: random.Rng, may_duplicate: Bool) -> (Text, Action, Int)? {
  holder = holders[rng.below(holders.size)]
  server = servers[rng.below(servers.size)]
  kind = rng.below(13)
  if kind < 2 {
    item = materials[rng.below(materials.size)]
    count = 1 + rng.below(9)
    copies = if may_duplicate { rng.below(count + 1) } else { 0 }
    return (
      server,
      :gain(Gain { to: slot_for(game, server, holder, item, edit rng), item, count }),
      copies,
    )
  }

  if kind == 2 {
    sent = try rng.choice(game.in_transit.keys())
    (item, count) = (game.in_transit[sent][0].item, game.in_transit[sent].size)
    :send(send) = game.history(sent.server)[sent.event - 1] else panic("a transfer is sent")
    to = slot_for(game, send.server, holder, item, edit rng)
    return (send.server, :receive(Receive { sent, to, item, count }), 0)
  }

  (home, from) = try rng.choice(game.stacks.keys())
  units = game.units(home, from)
  count = 1 + rng.below(units.size)
  action: Action = match kind {
    3 => :send(Send { from, count, server })
    4 => :use(Units { from, count })
    5 | 6 => {
      var ingredients: List<Units> = [Units { from, count }]
      (_, other) = try rng.choice(game.stacks.keys().filter(key => key.0 == home))
      if other != from { ingredients.push(Units { from: other, count: 1 }) }
      :craft(Craft {
        ingredients,
        to: slot_for(game, home, holder, "sword", edit rng),
        item: "sword",
      })
    }
    7 | 8 | 9 => {
      item = materials[rng.below(materials.size)]
      to = if count == units.size and from.stack.shown().starts_with(item.shown()) {
        from
      } else {
        slot_for(game, home, holder, item, edit rng)
      }

      :refine(Refine { from, count, to, item, made: 1 + rng.below(12) })
    }
    else => :move(Move { from, count, to: slot_for(game, home, holder, units[0].item, edit rng) })
  }

  (home, action, 0)
}

// A holder keeps each material in one of two stacks, and each sword in its own.
fn slot_for(game: World, server: Str, holder: Name, item: Name, edit rng: random.Rng) -> Slot {
  number = if item == "sword" { game.history(server).size } else { rng.below(2) }
  Slot { holder, stack: names.of("{item}{number}") }
}

pub fn played_world(seed: u64, turns: Int) -> World {
  var game = World {}, rng = random.new(seed)
  for _ in 0..turns {
    (server, action, copies) = choose(game, edit rng, may_duplicate: true) else continue
    game.play(server, action, copies)
  }

  game
}
