import ./events { dismantle, refund, remove }
import ./lots { crafted, plain }

fn holding(stacks: [(Str, Lot)]) -> Inventory {
  var bag = Inventory()
  for (name, lot) in stacks { bag.deposit(name, lot) }
  bag
}

test "only the copies are taken from a mixed stack" {
  bag = holding([("a", plain("ore", 10, copies: 4)), ("b", plain("ore", 3))])
  expect plan("ann", bag, "f") == [remove("ann/a", 4)]
}

test "equipment is taken apart down to its copies, and honest parts come back whole" {
  blade = crafted("blade", [plain("ore", 7, copies: 5)])
  hilt = crafted("hilt", [plain("leather", 1)])
  sword = crafted("sword", [blade, plain("gem", 1, copies: 1), hilt])
  expect plan("cy", holding([("s", sword)]), "f") == [
    dismantle("cy/s", [refund(0, "cy/f.0.0.0", 1, "blade"), refund(2, "cy/f.0.0.2", 1, "hilt")]),
    dismantle("cy/f.0.0.0", [refund(0, "cy/f.0.1.0", 2, "ore")]),
  ]
}

test "a stack with copies has to be just as it was traced" {
  bag = holding([("a", plain("ore", 10, copies: 4)), ("b", plain("ore", 3))])
  stack = Stack { stack: "a", item: "ore", count: 10 }
  expect is_as_traced(bag, [stack])

  changed = each(
    Stack { ..stack, count: 9 },
    Stack { ..stack, count: 11 },
    Stack { ..stack, item: "gem" },
    Stack { ..stack, stack: "b" },
  )
  expect not is_as_traced(bag, [changed])
}
