// Units of one item, some of which may be copies, and the rule for dividing them.

pub type Count = Int where it >= 1
pub type Amount = Int where it >= 0

// A lot is either plain units, or one piece of equipment that has copies crafted into it. Only the
// second kind has `ingredients`, since honest equipment is never taken apart.
pub type Lot {
  pub readonly item: Text,
  pub readonly count: Amount,
  pub readonly copies: Amount = 0,
  pub readonly ingredients: List<Lot> = [],
  // Whether it's been mixed with units of unknown origin, so that it may have more copies than
  // this.
  pub readonly is_in_doubt: Bool = false,
}
  claim if @ingredients.is_empty() {
    @copies <= @count
  } else {
    @count == 1 and @copies > 0 and @copies == copies_in(@ingredients)
  }

pub spec fn copies_in(lots: [Lot]) -> Int { lots.sum(lot => lot.copies) }

pub fn plain(item: Str, count: Amount, copies: Amount = 0, is_in_doubt: Bool = false) -> Lot {
  require copies <= count

  Lot { item, count, copies, is_in_doubt }
}

pub fn crafted(item: Str, take ingredients: List<Lot>) -> Lot {
  claim result.count == 1 and result.copies == copies_in(old ingredients)
  claim result.item == item and result.is_equipment() == (result.copies > 0)
  claim if result.is_equipment() { identical(result.ingredients, old ingredients) }

  copies = ingredients.sum(lot => lot.copies)
  is_in_doubt = ingredients.any(lot => lot.is_in_doubt)
  if copies == 0 { return plain(item, 1, is_in_doubt: is_in_doubt) }
  Lot { item, count: 1, copies, ingredients, is_in_doubt }
}

pub fn Lot.is_equipment(self) -> Bool { not @ingredients.is_empty() }

// Whether any unit here is honest, or any that was crafted into it, however deep.
pub fn Lot.has_honest_units(self) -> Bool {
  var waiting: List<read Lot> = [self]
  while waiting.pop() is some(lot) {
    if not lot.is_equipment() and lot.copies < lot.count { return true }
    for ingredient in lot.ingredients { waiting.push(ingredient) }
  }

  false
}

pub fn Lot.into_ingredients(take self) -> List<Lot> { take @ingredients }

// The rule for mixed stacks: honest units leave first. Returns how many of the units that leave are
// copies.
fn copies_leaving(count: Amount, copies: Amount, leaving: Amount) -> Amount {
  require copies <= count and leaving <= count

  max(leaving - (count - copies), 0)
}

// A trace that knows of fewer copies never finds more of them on either side of a split. That's why
// it's safe to take units of unknown origin for honest.
pub proof fn knowing_less_blames_less(count: Amount, fewer: Amount, more: Amount, leaving: Amount) {
  require fewer <= more <= count and leaving <= count
  claim copies_leaving(count, fewer, leaving) <= copies_leaving(count, more, leaving)
  claim fewer - copies_leaving(count, fewer, leaving) <= more - copies_leaving(count, more, leaving)
}

// Takes units out as a player does, by trading, using or crafting with them.
pub fn Lot.split_off(edit self, count: Count) -> Lot {
  require count <= @count
  claim result.count == count and @count == old @count - count
  claim result.copies + @copies == old @copies

  // Nobody is handed a copy while an honest unit stays behind.
  claim result.copies == 0 or @copies == @count

  if count == @count { return replace(edit self, plain(@item, 0)) }
  @divide(count, copies_leaving(@count, @copies, count))
}

// Takes units out as a recall does, which is the one case in which copies leave first.
pub fn Lot.confiscate(edit self, count: Count) -> Lot {
  require count <= @count
  claim result.count == count and @count == old @count - count
  claim result.copies + @copies == old @copies
  claim result.copies >= min(count, old @copies)

  if count == @count { return replace(edit self, plain(@item, 0)) }
  @divide(count, min(count, @copies))
}

fn Lot.divide(edit self, count: Count, copies: Amount) -> Lot {
  require count < @count and copies <= min(count, @copies) and @copies - copies <= @count - count

  @count -= count
  @copies -= copies
  plain(@item, count, copies, @is_in_doubt)
}

pub fn Lot.can_merge(self, other: Lot) -> Bool {
  @item == other.item
    and not @is_equipment()
    and not other.is_equipment()
    and @count <= Int.max_value() - other.count
}

pub fn Lot.merge(edit self, other: Lot) {
  require @can_merge(other)
  claim @count == old @count + other.count and @copies == old @copies + other.copies

  @count += other.count
  @copies += other.copies
  @is_in_doubt = @is_in_doubt or other.is_in_doubt
}
