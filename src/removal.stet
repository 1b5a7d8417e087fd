// Decides what to take from a frozen inventory, and what to give back.
import json { Json }
import ./history { Action, Dismantle, Refund, Slot, Units }
import ./inventory { Inventory }
import ./lots { Count, Lot }

// A stack as its server shows it.
pub data Stack is Json { stack: Text, item: Text, count: Count }

// Whether every stack that has copies is really there, just as it was traced.
pub fn is_as_traced(traced: Inventory, found: [Stack]) -> Bool {
  claim result == every name, lot in traced.stacks {
    lot.copies == 0 or any stack in found {
      stack.stack == name and stack.item == lot.item and stack.count == lot.count
    }
  }

  traced.stacks.all(
    (name, lot) => lot.copies == 0
      or found.has(Stack { stack: name, item: lot.item, count: lot.count })
  )
}

// Returns the steps that remove all of a holder's copies. Refunds go to new stacks, whose names
// begin with `prefix`.
pub fn plan(holder: Str, traced: Inventory, prefix: Str) -> List<Action> {
  // A stack loses exactly the copies in it, and only once.
  claim every step in result {
    if step is :remove(units) {
      units.from.holder == holder and traced.stacks.get(units.from.stack)?.copies == units.count
    }
  }

  claim result.sum(step => if step is :remove(units) { units.count } else { 0 })
    == traced.stacks.values().sum(lot => if lot.is_equipment() { 0 } else { lot.copies })

  var steps = List<Action>()
  for name, lot in traced.stacks {
    if lot.copies == 0 { continue }
    from = Slot { holder, stack: name }
    if lot.is_equipment() {
      steps.extend(
        take_apart(from, lot, "{prefix}.{steps.size}").map(step => Action.dismantle(step))
      )
    } else {
      steps.push(:remove(Units { from, count: lot.copies }))
    }
  }

  steps
}

// Each step undoes one craft. An ingredient that's itself equipment with copies in it is given back
// whole, and taken apart by a later step.
fn take_apart(from: Slot, piece: Lot, prefix: Str) -> List<Dismantle> {
  var steps = List<Dismantle>(), waiting: List<(Slot, read Lot)> = [(from, piece)]
  while waiting.pop() is some((slot, lot)) {
    refunds = refunds_for(lot, slot.holder, "{prefix}.{steps.size}")
    for refund in refunds {
      ingredient = lot.ingredients[refund.ingredient]
      if ingredient.is_equipment() { waiting.push((refund.to, ingredient)) }
    }

    steps.push(Dismantle { from: slot, refunds })
  }

  steps
}

fn refunds_for(piece: Lot, holder: Str, prefix: Str) -> List<Refund> {
  // All that's kept from the holder is the copies that went into this craft as they were.
  claim every at in 0..piece.ingredients.size {
    part = piece.ingredients[at]
    refunded(result, at) == if part.is_equipment() { 1 } else { part.count - part.copies }
  }

  claim every refund in result {
    refund.to.holder == holder
      and refund.ingredient < piece.ingredients.size
      and refund.item == piece.ingredients[refund.ingredient].item
  }

  var refunds = List<Refund>()
  for at, part in piece.ingredients {
    count = if part.is_equipment() { 1 } else { part.count - part.copies }
    if count > 0 {
      refunds.push(Refund {
        ingredient: at,
        to: Slot { holder, stack: "{prefix}.{at}" },
        item: part.item,
        count,
      })
    }
  }

  refunds
}

spec fn refunded(refunds: [Refund], ingredient: Int) -> Int {
  refunds.sum(refund => if refund.ingredient == ingredient { refund.count } else { 0 })
}
