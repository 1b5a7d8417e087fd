// One holder's stacks, as the trace sees them.
import ./history { Contradiction }
import ./lots { Amount, Count, Lot }
import ./names { Name }

pub type Inventory { pub readonly stacks: Map<Name, Lot> = Map(), pub readonly copies: Amount = 0 }
  claim @copies == @stacks.values().sum(lot => lot.copies)

pub fn Inventory.new() -> Inventory { Inventory {} }

pub spec fn Inventory.units_in(self, stack: Name) -> Int { @stacks.get(stack)?.count else 0 }
pub spec fn Inventory.traced_in(self, stack: Name) -> Int { @stacks.get(stack)?.traced else 0 }
pub spec fn Inventory.copies_in(self, stack: Name) -> Int { @stacks.get(stack)?.copies else 0 }

pub fn Inventory.has_traced_units(self) -> Bool {
  claim result == any _, lot in @stacks { lot.traced > 0 }

  @stacks.any((_, lot) => lot.traced > 0)
}

pub type Taker = player | recall

pub fn Inventory.withdraw(edit self, stack: Name, count: Count, taker: Taker) -> Lot {
  claim if succeeds {
    result.count == count and @copies == old @copies - result.copies
  }

  claim succeeds == (count <= (old self).units_in(stack))
  claim if succeeds {
    @units_in(stack) == (old self).units_in(stack) - count
      and @traced_in(stack) == (old self).traced_in(stack) - result.traced
      and @copies_in(stack) == (old self).copies_in(stack) - result.copies
  }

  // A player's traced units stay in the stack for as long as it has room for them.
  claim if succeeds and taker is :player {
    @traced_in(stack) == min((old self).traced_in(stack), @units_in(stack))
  }

  claim if succeeds and taker is :recall {
    result.traced == min(count, (old self).traced_in(stack))
  }

  claim every other: Name {
    other == stack or identical(@stacks.get(other), (old @stacks).get(other))
  }

  edit held = @stacks.get(stack) else fail Contradiction.too_few_units
  if count > held.count { fail Contradiction.too_few_units }
  taken = match taker {
    :player => held.split_off(count)
    :recall => held.confiscate(count)
  }

  if held.count == 0 { @stacks.swap_remove(stack) }
  @copies -= taken.copies
  taken
}

pub fn Inventory.deposit(edit self, stack: Name, take lot: Lot) {
  claim if succeeds { @copies == old @copies + (old lot).copies }
  claim if succeeds {
    @units_in(stack) == (old self).units_in(stack) + (old lot).count
      and @traced_in(stack) == (old self).traced_in(stack) + (old lot).traced
      and @copies_in(stack) == (old self).copies_in(stack) + (old lot).copies
  }

  claim every other: Name {
    other == stack or identical(@stacks.get(other), (old @stacks).get(other))
  }

  copies = lot.copies
  if edit @stacks.get(stack) is some(held) {
    if not held.can_merge(lot) { fail Contradiction.cannot_stack }
    held.merge(lot)
  } else {
    @stacks[stack] = lot
  }

  @copies += copies
}

test "a stack begins with its first units and ends with its last" {
  var bag = Inventory()
  bag.deposit("a", lots.plain("ore", 2))
  bag.deposit("a", lots.plain("ore", 3, copies: 3))
  expect bag.deposit("a", lots.plain("gem", 1)) fails :cannot_stack
  expect bag.withdraw("a", 6, :player) fails :too_few_units

  expect bag.withdraw("a", 1, :recall).copies == 1
  expect bag.withdraw("a", 1, :player).copies == 0
  expect bag.withdraw("a", 3, :player).copies == 2
  expect bag == Inventory()
}
