test "honest units leave a mixed stack first" {
  var stack = plain("ore", 10, copies: 4)
  expect stack.split_off(5) == plain("ore", 5)
  expect stack.split_off(3) == plain("ore", 3, copies: 2)
  expect stack.split_off(2) == plain("ore", 2, copies: 2)
  expect stack == plain("ore", 0)
}

test "a recall takes the copies first" {
  var stack = plain("ore", 10, copies: 4)
  expect stack.confiscate(3) == plain("ore", 3, copies: 3)
  expect stack.confiscate(2) == plain("ore", 2, copies: 1)
  expect stack == plain("ore", 5)
}

test "equipment carries the copies in its ingredients, however deep" {
  blade = crafted("blade", [plain("ore", 3, copies: 2)])
  var sword = crafted("sword", [blade, plain("gem", 1, copies: 1), plain("leather", 2)])
  expect sword.split_off(1).copies == 3
  expect sword.copies == 0
}

expect crafted("hilt", [plain("leather", 2)]) == plain("hilt", 1)

test "only plain units of one item stack" {
  var stack = plain("ore", 2, copies: 1)
  stack.merge(plain("ore", 3, copies: 2))
  expect stack == plain("ore", 5, copies: 3)

  expect not stack.can_merge(plain("gem", 1))
  expect not stack.can_merge(plain("ore", Int.max_value()))
  expect not plain("blade", 1).can_merge(crafted("blade", [stack]))
}

fn bars(count: Int, traced: Int, copies: Int) -> Lot { Lot { item: "bar", count, traced, copies } }

test "traced units take their share of the copies, rounded down, and the last take the rest" {
  var stack = bars(6, traced: 4, copies: 3)
  expect stack.split_off(3) == bars(3, traced: 1, copies: 0)
  expect stack.confiscate(1) == bars(1, traced: 1, copies: 1)
  stack.merge(bars(2, traced: 1, copies: 5))
  expect stack.confiscate(2) == bars(2, traced: 2, copies: 4)
  expect stack.split_off(1) == bars(1, traced: 0, copies: 0)
  expect stack == bars(1, traced: 1, copies: 3)
}

test "a share is exact, however large the counts" {
  most = Int.max_value()
  var stack = bars(most, traced: most, copies: most - 1)
  expect stack.split_off(most - 1) == bars(most - 1, traced: most - 1, copies: most - 2)
}

test "equipment is traced even if its traced units stand for no copies" {
  bow = crafted("bow", [bars(2, traced: 2, copies: 0)])
  expect bow.is_equipment() and bow.traced == 1 and not bow.has_honest_units()
  expect crafted("bow", [bars(2, traced: 1, copies: 5)]).has_honest_units()
}
