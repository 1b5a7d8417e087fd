import ./events { craft, dismantle, gain, known_copies, refund, remove }
import ./ledger { Holder, Ledger }
import ./lots { crafted, plain }
import ./world { World }

fn holding(stacks: [(Name, Lot)]) -> Inventory {
  var bag = Inventory()
  for (name, lot) in stacks { bag.deposit(name, lot) }
  bag
}

test "only the copies are taken from a mixed stack" {
  bag = holding([("a", plain("ore", 10, copies: 4)), ("b", plain("ore", 3))])
  expect plan("ann", bag, "f") == [remove("ann/a", 4)]
}

test "equipment is taken apart down to its copies, and honest parts come back whole" {
  blade = crafted("blade", [plain("ore", 7, copies: 5)])
  hilt = crafted("hilt", [plain("leather", 1)])
  sword = crafted("sword", [blade, plain("gem", 1, copies: 1), hilt])
  expect plan("cy", holding([("s", sword)]), "f") == [
    dismantle("cy/s", [refund(0, "cy/f.0.0.0", 1, "blade"), refund(2, "cy/f.0.0.2", 1, "hilt")]),
    dismantle("cy/f.0.0.0", [refund(0, "cy/f.0.1.0", 2, "ore")]),
  ]
}

test "a stack with copies has to be just as it was traced" {
  bag = holding([("a", plain("ore", 10, copies: 4)), ("b", plain("ore", 3))])
  stack = Stack { stack: "a", item: "ore", count: 10 }
  expect is_as_traced(bag, [stack])

  changed = each(
    Stack { ..stack, count: 9 },
    Stack { ..stack, count: 11 },
    Stack { ..stack, item: "gem" },
    Stack { ..stack, stack: "b" },
  )
  expect not is_as_traced(bag, [changed])
}

fn refined(take input: Lot, count: Int, item: Name) -> Lot { input.refine(count, item).made }

test "refined units are taken by their number, whatever copies they stand for" {
  var planks = refined(plain("log", 2, copies: 1), 8, "plank")
  bow = crafted("bow", [planks.split_off(5), plain("string", 1)])
  bag = holding([
    ("a", refined(plain("ore", 10, copies: 7), 5, "ingot")),
    ("b", planks.split_off(2)),
    ("c", bow),
  ])
  expect bag.stacks.map((_, lot) => lot.copies) == [6, 0, 0]
  expect plan("ann", bag, "f") == [
    remove("ann/a", 3),
    remove("ann/b", 2),
    dismantle("ann/c", [
      refund(0, "ann/f.2.0.0", 4, "plank"),
      refund(1, "ann/f.2.0.1", 1, "string"),
    ]),
  ]
}

test "a stack whose traced units stand for no copies is checked too" {
  var planks = refined(plain("log", 1, copies: 1), 4, "plank")
  bag = holding([("a", planks.split_off(3))])
  count = each(2, 3, 4)
  expect is_as_traced(bag, [Stack { stack: "a", item: "plank", count }]) == (count == 3)
}

type Few = Int where 0 <= it <= 2
type Part = material(honest: Few, copies: Few) | equipment(List<Part>)

// Gives Ann the part in a new stack, and returns its slot and size, or none if there's nothing to
// it.
fn World.give(edit self, part: Part) -> (Text, Int)? {
  match part {
    :material(0, 0) => none
    :material(honest, copies) => {
      to = "ann/{@history("eu").size}"
      @play("eu", gain(to, honest + copies, "ore"), copies)
      (to, honest + copies)
    }
    :equipment(parts) => {
      var ingredients = List<(Text, Int)>()
      for inner in parts { ingredients.push(@give(inner) else continue) }
      to = "ann/{@history("eu").size}"
      @play("eu", craft(to, "sword", ingredients.map(((from, count)) => (from[..], count))))
      (to, 1)
    }
  }
}

fn has_copies(part: Part) -> Bool {
  match part {
    :material(_, copies) => copies > 0
    :equipment(parts) => parts.any(inner => has_copies(inner))
  }
}

// The stacks that Ann should be left with.
fn honest_remains(part: Part) -> List<Text> {
  match part {
    :material(0, _) => []
    :material(honest, _) => ["{honest} ore"]
    :equipment(parts) if has_copies(part) => parts.flat_map(inner => honest_remains(inner))
    :equipment(_) => ["1 sword"]
  }
}

test "whatever was crafted, a plan leaves no copy and every honest part" (parts: List<Part>) {
  set_time_limit(120s)
  var game = World {}
  for part in parts { _ = game.give(part) }
  var ledger = Ledger(known_copies(game.duplications))
  for action in game.history("eu") { ledger.apply("eu", action) }

  bag = ledger.inventories.get(Holder { server: "eu", name: "ann" }) else Inventory()
  for step in plan("ann", bag, "f") { game.play("eu", step) }
  expect game.copies_left() == 0
  expect game.stacks.map((_, units) => "{units.size} {units[0].item}").sorted()
    == parts.flat_map(part => honest_remains(part)).sorted()
}
