// Decides what to take from a frozen inventory, and what to give back.
import json { Json }
import ./history { Action, Dismantle, Refund, Slot, Units }
import ./inventory { Inventory }
import ./lots { Count, Lot }
import ./names { Name }

// A stack as its server shows it.
pub data Stack is Json { stack: Name, item: Name, count: Count }

// Whether every stack that has traced units is really there, just as it was traced.
pub fn is_as_traced(traced: Inventory, found: [Stack]) -> Bool {
  claim result == every name, lot in traced.stacks {
    lot.traced == 0 or any stack in found {
      stack.stack == name and stack.item == lot.item and stack.count == lot.count
    }
  }

  stacks = Set.of(found)
  traced.stacks.all(
    (name, lot) => lot.traced == 0
      or stacks.has(Stack { stack: name, item: lot.item, count: lot.count })
  )
}

// Returns the steps that remove all of a holder's traced units. Refunds go to new stacks, whose
// names begin with `prefix`.
pub fn plan(holder: Name, traced: Inventory, prefix: Str) -> List<Action> {
  claim every step in result { step is :remove(_) | :dismantle(_) }

  // A stack loses exactly the traced units in it, and only once.
  claim every name, lot in traced.stacks { taken_from(name, result) == loose_traced(lot) }
  claim every step in result {
    if step is :remove(units) {
      units.from.holder == holder and traced.stacks.get(units.from.stack)?.traced == units.count
    }
  }

  claim taken(result) == traced.stacks.values().sum(lot => loose_traced(lot))

  // Every piece with traced units in it is taken apart all the way, with full refunds, and no other
  // is.
  spec pieces = equipment_in(holder, traced, traced.stacks.keys())
  claim left_whole(pieces, result) is some([])

  var steps = List<Action>()
  stacks = traced.stacks.keys()
  for at, name in stacks {
    invariant taken(steps) == traced.stacks.values()[..at].sum(lot => loose_traced(lot))
    invariant every i, other in stacks {
      taken_from(other, steps) == if i < at { loose_traced(traced.stacks[other]) } else { 0 }
    }

    invariant left_whole(pieces, steps) is some(left)
      and identical(left, equipment_in(holder, traced, stacks[at..]))

    lot = traced.stacks[name]
    if lot.traced == 0 { continue }
    from = Slot { holder, stack: name }
    if lot.is_traced_equipment() {
      more = take_apart(from, lot, "{prefix}.{steps.size}")
      proof in_turn(
        pieces,
        steps,
        equipment_in(holder, traced, stacks[at + 1..]),
        (from, lot),
        more,
      )
      steps.append(more)
    } else {
      steps.push(:remove(Units { from, count: lot.traced }))
    }
  }

  steps
}

// Equipment with traced units in it, and where it lies.
type Piece = (Slot, read Lot)

// Each step undoes one craft. An ingredient that's itself equipment with traced units in it is
// given back whole, and taken apart by a later step.
fn take_apart(from: Slot, piece: Lot, prefix: Str) -> List<Action> {
  claim left_whole([(from, piece)], result) is some([])
  claim every step in result { step is :dismantle(_) }

  var steps = List<Action>(), waiting: List<Piece> = [(from, piece)]
  while waiting.pop() is some((slot, lot)) {
    invariant left_whole([(from, piece)], steps) is some(left) and identical(left, waiting)

    refunds = refunds_for(lot, slot.holder, "{prefix}.{steps.size}")
    spec others = waiting
    for at, refund in refunds {
      invariant identical(waiting, others + inner_pieces(lot, refunds[..at]))

      ingredient = lot.ingredients[refund.ingredient]
      if ingredient.is_traced_equipment() { waiting.push((refund.to, ingredient)) }
    }

    steps.push(:dismantle(Dismantle { from: slot, refunds }))
  }

  steps
}

fn refunds_for(piece: Lot, holder: Name, prefix: Str) -> List<Refund> {
  claim is_full_refund(result, piece, holder)

  var refunds = List<Refund>()
  for at, part in piece.ingredients {
    invariant every refund in refunds { refund.ingredient < at }

    count = if part.is_traced_equipment() { 1 } else { part.count - part.traced }
    if count > 0 {
      refunds.push(Refund {
        ingredient: at,
        to: Slot { holder, stack: names.of("{prefix}.{at}") },
        item: part.item,
        count,
      })
    }
  }

  refunds
}

// The traced units in a stack that haven't been crafted into anything.
spec fn loose_traced(lot: Lot) -> Int {
  if lot.is_traced_equipment() { 0 } else { lot.traced }
}

spec fn taken(steps: [Action]) -> Int {
  steps.sum(step => if step is :remove(units) { units.count } else { 0 })
}

spec fn taken_from(stack: Name, steps: [Action]) -> Int {
  steps.sum(step => if step is :remove(units) and units.from.stack == stack {
    units.count
  } else {
    0
  })
}

// All that's kept from the holder is the traced units that went into this craft as they were.
spec fn is_full_refund(refunds: [Refund], piece: Lot, holder: Name) -> Bool {
  (every at in 0..piece.ingredients.size {
    part = piece.ingredients[at]
    refunded(refunds, at) == if part.is_traced_equipment() { 1 } else { part.count - part.traced }
  })
    and (every refund in refunds {
      refund.to.holder == holder
        and refund.ingredient < piece.ingredients.size
        and refund.item == piece.ingredients[refund.ingredient].item
    })
}

spec fn refunded(refunds: [Refund], ingredient: Int) -> Int {
  refunds.sum(refund => if refund.ingredient == ingredient { refund.count } else { 0 })
}

// Carries out the steps on paper, and returns the pieces that are still to be taken apart. It's
// none if a step takes apart anything else, or doesn't give a full refund.
spec fn left_whole(pieces: [Piece], steps: [Action]) -> [Piece]? {
  step = steps.last() else return pieces
  before = try left_whole(pieces, steps[..steps.size - 1])
  :dismantle(undoing) = step else return before
  at = try before.find_last_where(piece => piece.0 == undoing.from)
  if not is_full_refund(undoing.refunds, before[at].1, undoing.from.holder) { return none }
  before.without(at) + inner_pieces(before[at].1, undoing.refunds)
}

// The refunds that still have traced units in them.
spec fn inner_pieces(piece: Lot, refunds: [Refund]) -> [Piece] {
  refund = refunds.last() else return []
  earlier = inner_pieces(piece, refunds[..refunds.size - 1])
  part = piece.ingredients.get(refund.ingredient) else return earlier
  if part.is_traced_equipment() { earlier + [(refund.to, part)] } else { earlier }
}

// The pieces in the stacks that have these names.
spec fn equipment_in(holder: Name, traced: Inventory, stacks: [Name]) -> [Piece] {
  name = stacks.first() else return []
  others = equipment_in(holder, traced, stacks[1..])
  lot = traced.stacks.get(name) else return others
  if lot.is_traced_equipment() { others + [(Slot { holder, stack: name }, lot)] } else { others }
}

// Taking one piece apart has the same effect whatever came before it, and whatever else is waiting.
proof fn in_turn(pieces: [Piece], done: [Action], others: [Piece], piece: Piece, steps: [Action]) {
  require left_whole(pieces, done) is some(before) and identical(before, others + [piece])
  require left_whole([piece], steps) is not none
  claim left_whole([piece], steps) is some(left)
    and left_whole(pieces, done + steps) is some(all)
    and identical(all, others + left)

  if not steps.is_empty() {
    in_turn(pieces, done, others, piece, steps[..steps.size - 1])
  }
}
