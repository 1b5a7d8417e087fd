// Units of one item, some of which may be traced, and the rules for dividing them. A traced unit is
// a copy, or was refined wholly from traced units. The others are honest.
import ./names { Name }

pub type Count = Int where it >= 1
pub type Amount = Int where it >= 0

// A lot is either plain units, or one piece of equipment that has traced units crafted into it.
// Only the second kind has `ingredients`, since honest equipment is never taken apart.
pub type Lot {
  pub readonly item: Name,
  pub readonly count: Amount,
  // A piece of equipment counts as one traced unit, however many went into it.
  pub readonly traced: Amount = 0,
  // How many of the original copies the traced units stand for together, which may be none.
  pub readonly copies: Amount = 0,
  pub readonly ingredients: List<Lot> = [],
  // Whether it's been mixed with units of unknown origin, so that it may have more traced units
  // than this.
  pub readonly is_in_doubt: Bool = false,
}
  claim @traced <= @count and (@traced > 0 or @copies == 0)
  claim if not @ingredients.is_empty() {
    @count == 1 and @traced == 1 and @copies == copies_in(@ingredients)
  }

pub spec fn copies_in(lots: [Lot]) -> Int { lots.sum(lot => lot.copies) }

// Units that haven't been refined, so that each copy is one traced unit.
pub fn plain(item: Name, count: Amount, copies: Amount = 0, is_in_doubt: Bool = false) -> Lot {
  require copies <= count

  Lot { item, count, traced: copies, copies, is_in_doubt }
}

pub fn crafted(item: Name, take ingredients: List<Lot>) -> Lot {
  claim result.count == 1 and result.copies == copies_in(old ingredients)
  claim result.item == item and result.is_traced_equipment() == (result.traced > 0)
  claim result.is_traced_equipment() == any lot in old ingredients { lot.traced > 0 }
  claim if result.is_traced_equipment() { identical(result.ingredients, old ingredients) }

  copies = ingredients.sum(lot => lot.copies)
  is_in_doubt = ingredients.any(lot => lot.is_in_doubt)
  if ingredients.all(lot => lot.traced == 0) { return plain(item, 1, is_in_doubt: is_in_doubt) }
  Lot { item, count: 1, traced: 1, copies, ingredients, is_in_doubt }
}

// Honest equipment is a plain unit, like any other honest one.
pub fn Lot.is_traced_equipment(self) -> Bool { not @ingredients.is_empty() }

// Whether any unit here is honest, or any that was crafted into it, however deep.
pub fn Lot.has_honest_units(self) -> Bool {
  var waiting: List<read Lot> = [self]
  while waiting.pop() is some(lot) {
    if lot.traced < lot.count { return true }
    for ingredient in lot.ingredients { waiting.push(ingredient) }
  }

  false
}

pub fn Lot.into_ingredients(take self) -> List<Lot> { take @ingredients }

// The rule for mixed stacks: honest units leave first. Returns how many of the units that leave are
// traced.
fn traced_leaving(count: Amount, traced: Amount, leaving: Amount) -> Amount {
  require traced <= count and leaving <= count

  max(leaving - (count - traced), 0)
}

// A trace that knows of fewer traced units never finds more of them on either side of a split.
// That's why it's safe to take units of unknown origin for honest.
pub proof fn knowing_less_blames_less(count: Amount, fewer: Amount, more: Amount, leaving: Amount) {
  require fewer <= more <= count and leaving <= count
  claim traced_leaving(count, fewer, leaving) <= traced_leaving(count, more, leaving)
  claim fewer - traced_leaving(count, fewer, leaving) <= more - traced_leaving(count, more, leaving)
}

// Returns `part / whole` of the amount, rounded down.
fn share(amount: Amount, part: Amount, whole: Amount) -> Amount {
  require part <= whole
  claim never panics

  if part == 0 { 0 } else { Int(i128(amount) * part / whole) }
}

// The same goes for what's made by refining, though not for the copies that it stands for.
pub proof fn knowing_less_refines_less(made: Count, count: Count, fewer: Amount, more: Amount) {
  require fewer <= more <= count
  claim share(made, fewer, count) <= share(made, more, count)
}

// Whether the traced units that left took their share of the lot's copies, rounded down.
spec fn Lot.has_share_of(self, whole: Lot) -> Bool {
  @copies == if whole.traced == 0 { 0 } else { whole.copies * @traced / whole.traced }
}

// Takes units out as a player does, by trading, using or crafting with them.
pub fn Lot.split_off(edit self, count: Count) -> Lot {
  require count <= @count
  claim result.count == count and @count == old @count - count
  claim result.traced + @traced == old @traced and result.copies + @copies == old @copies
  claim result.has_share_of(old self)

  // Nobody is handed a traced unit while an honest one stays behind.
  claim result.traced == 0 or @traced == @count

  if count == @count { return replace(edit self, plain(@item, 0)) }
  @divide(count, traced_leaving(@count, @traced, count))
}

// Takes units out as a recall does, which is the one case in which traced units leave first.
pub fn Lot.confiscate(edit self, count: Count) -> Lot {
  require count <= @count
  claim result.count == count and @count == old @count - count
  claim result.traced + @traced == old @traced and result.copies + @copies == old @copies
  claim result.traced == min(count, old @traced) and result.has_share_of(old self)

  if count == @count { return replace(edit self, plain(@item, 0)) }
  @divide(count, min(count, @traced))
}

fn Lot.divide(edit self, count: Count, traced: Amount) -> Lot {
  require count < @count and traced <= min(count, @traced) and @traced - traced <= @count - count

  copies = share(@copies, traced, @traced)
  @count -= count
  @traced -= traced
  @copies -= copies
  Lot { item: @item, count, traced, copies, is_in_doubt: @is_in_doubt }
}

// `spent` is the traced units that went into no traced unit, and so have left the game.
pub data Refined { made: Lot, spent: Lot }

// Turns the whole lot into `count` units of `item`.
pub fn Lot.refine(take self, count: Count, item: Name) -> Refined {
  require @count > 0
  claim never panics
  spec input = old self
  claim result.made.count == count
    and result.made.item == item
    and not result.made.is_traced_equipment()
  claim result.made.copies + result.spent.copies == input.copies
    and result.spent.has_share_of(input)
  claim if input.is_traced_equipment() {
    result.made.traced == 0 and result.spent.traced == 1
  } else {
    result.made.traced == count * input.traced / input.count
      and result.spent.traced == input.traced - (result.made.traced * input.count).ceil_div(count)
  }

  // The traced units that were kept are enough to have made every traced one, with nothing honest.
  claim result.made.traced * input.count <= (input.traced - result.spent.traced) * count

  // Refining doesn't launder a stack that's wholly traced.
  claim if input.traced == input.count and not input.is_traced_equipment() {
    result.made.traced == count and result.made.copies == input.copies
  }

  if @is_traced_equipment() {
    return Refined { made: plain(item, count, is_in_doubt: @is_in_doubt), spent: self }
  }

  traced = share(count, @traced, @count)
  spare = @traced - units_needed(traced, count, @count)
  lost = share(@copies, spare, @traced)
  Refined {
    made: Lot { item, count, traced, copies: @copies - lost, is_in_doubt: @is_in_doubt },
    spent: Lot { item: @item, count: spare, traced: spare, copies: lost },
  }
}

// How many units it took to make `part` of those made, rounded up.
fn units_needed(part: Amount, made: Count, refined: Amount) -> Amount {
  require part <= made

  Int((i128(part) * refined + made - 1) / made)
}

pub fn Lot.can_merge(self, other: Lot) -> Bool {
  @item == other.item
    and not @is_traced_equipment()
    and not other.is_traced_equipment()
    and @count <= Int.max_value() - other.count
}

pub fn Lot.merge(edit self, other: Lot) {
  require @can_merge(other)
  claim @count == old @count + other.count and @copies == old @copies + other.copies
  claim @traced == old @traced + other.traced

  @count += other.count
  @traced += other.traced
  @copies += other.copies
  @is_in_doubt = @is_in_doubt or other.is_in_doubt
}
