test "honest units leave a mixed stack first" {
  var stack = plain("ore", 10, copies: 4)
  expect stack.split_off(5) == plain("ore", 5)
  expect stack.split_off(3) == plain("ore", 3, copies: 2)
  expect stack.split_off(2) == plain("ore", 2, copies: 2)
  expect stack == plain("ore", 0)
}

test "a recall takes the copies first" {
  var stack = plain("ore", 10, copies: 4)
  expect stack.confiscate(3) == plain("ore", 3, copies: 3)
  expect stack.confiscate(2) == plain("ore", 2, copies: 1)
  expect stack == plain("ore", 5)
}

test "equipment carries the copies in its ingredients, however deep" {
  blade = crafted("blade", [plain("ore", 3, copies: 2)])
  var sword = crafted("sword", [blade, plain("gem", 1, copies: 1), plain("leather", 2)])
  expect sword.split_off(1).copies == 3
  expect sword.copies == 0
}

expect crafted("hilt", [plain("leather", 2)]) == plain("hilt", 1)

test "only plain units of one item stack" {
  var stack = plain("ore", 2, copies: 1)
  stack.merge(plain("ore", 3, copies: 2))
  expect stack == plain("ore", 5, copies: 3)

  expect not stack.can_merge(plain("gem", 1))
  expect not stack.can_merge(plain("ore", Int.max_value()))
  expect not plain("blade", 1).can_merge(crafted("blade", [stack]))
}

fn bars(count: Int, traced: Int, copies: Int) -> Lot { Lot { item: "bar", count, traced, copies } }

test "traced units take their share of the copies, rounded down, and the last take the rest" {
  var stack = bars(6, traced: 4, copies: 3)
  expect stack.split_off(3) == bars(3, traced: 1, copies: 0)
  expect stack.confiscate(1) == bars(1, traced: 1, copies: 1)
  stack.merge(bars(2, traced: 1, copies: 5))
  expect stack.confiscate(2) == bars(2, traced: 2, copies: 4)
  expect stack.split_off(1) == bars(1, traced: 0, copies: 0)
  expect stack == bars(1, traced: 1, copies: 3)
}

test "a share is exact, however large the counts" {
  most = Int.max_value()
  var stack = bars(most, traced: most, copies: most - 1)
  expect stack.split_off(most - 1) == bars(most - 1, traced: most - 1, copies: most - 2)
}

test "equipment is traced even if its traced units stand for no copies" {
  bow = crafted("bow", [bars(2, traced: 2, copies: 0)])
  expect bow.is_traced_equipment() and bow.traced == 1 and not bow.has_honest_units()
  expect crafted("bow", [bars(2, traced: 1, copies: 5)]).has_honest_units()
}

// The traced units and copies in what's made, and then in what's spent.
fn refining(input: Lot, count: Int) -> ((Int, Int), (Int, Int)) {
  Refined { made, spent } = input.refine(count, "ingot")
  expect made.item == "ingot" and made.count == count and spent.item == input.item
  ((made.traced, made.copies), (spent.traced, spent.copies))
}

test "a refined unit is traced only if it's made wholly from traced units" {
  expect refining(plain("ore", 200, copies: 200), 100) == ((100, 200), (0, 0))
  expect refining(plain("ore", 10, copies: 7), 5) == ((3, 6), (1, 1))
  expect refining(plain("ore", 2, copies: 1), 1) == ((0, 0), (1, 1))
  expect refining(plain("ore", 2), 1) == ((0, 0), (0, 0))
  expect refining(plain("log", 2, copies: 1), 8) == ((4, 1), (0, 0))
}

test "the units needed are rounded up, and the copies of the rest are rounded down" {
  expect refining(plain("ore", 3, copies: 2), 2) == ((1, 2), (0, 0))
  expect refining(bars(6, traced: 5, copies: 9), 2) == ((1, 6), (2, 3))
  expect refining(bars(6, traced: 5, copies: 2), 2) == ((1, 2), (2, 0))
  expect refining(bars(6, traced: 5, copies: 0), 2) == ((1, 0), (2, 0))
}

test "refining is exact, however large the counts" {
  most = Int.max_value()
  expect refining(plain("ore", most, copies: most), most) == ((most, most), (0, 0))
  expect refining(plain("ore", most, copies: most - 1), most - 1) == ((most - 2, most - 1), (0, 0))
  expect refining(plain("ore", most, copies: most - 1), 1) == ((0, 0), (most - 1, most - 1))
  expect refining(plain("ore", 1, copies: 1), most) == ((most, 1), (0, 0))
}

expect refining(crafted("sword", [plain("ore", 2, copies: 2)]), 3) == ((0, 0), (1, 2))
