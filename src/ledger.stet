// Where every copy is, after some of each server's history.
part ledger_terms

import ./copies { KnownCopies, duplicated }
import ./history { Action, Contradiction, Craft, Dismantle, EventId, Receive, Refine, Slot, Units }
import ./inventory { Inventory, Taker }
import ./lines { Ending, Returned, Unexplained }
import ./lots { Amount, Count, Lot, Refined }
import ./names { Name }

pub data Holder { server: Text, name: Name }
pub data Parcel { sender: Name, to_server: Text, lot: Lot }

pub type Ledger {
  // The known copies whose events haven't been followed yet.
  pub readonly unseen: KnownCopies,
  pub readonly inventories: Map<Holder, Inventory> = Map(),
  pub readonly in_transit: Map<EventId, Parcel> = Map(),
  pub readonly removed: List<Ending> = [],
  pub readonly consumed: List<Ending> = [],
  // This leaves out removals from a lot that's in doubt, which an unread history may explain.
  pub readonly unexplained: List<Unexplained> = [],
  // The servers that units have arrived from, by a `send` that hadn't been followed.
  pub readonly unread_origins: Set<Text> = Set(),
  last_events: Map<Text, Amount> = Map(),
}

pub fn Ledger.new(known: KnownCopies) -> Ledger {
  claim result.accounted_for() == duplicated(known)

  Ledger { unseen: known }
}

// The number of the last event that has been applied, or 0.
pub fn Ledger.last_event(self, server: Str) -> Amount { @last_events.get(server) else 0 }

pub fn Ledger.has_followed(self, id: EventId) -> Bool { id.event <= @last_event(id.server) }

// Applies the server's next event. After a failure the event is half applied, so the ledger has to
// be thrown away.
pub fn Ledger.apply(edit self, server: Str, action: Action) fails Contradiction {
  claim if succeeds { @accounted_for() == (old self).accounted_for() }
  claim if succeeds and action is not :remove(_) | :dismantle(_) | :refine(_) {
    @honest_units_left_first(old self)
  }

  // A refining may put honest units in the stack that it took from, so it has a claim of its own.
  claim if succeeds and action is :refine(refine) { @has_refined(old self, server, refine) }

  // No history counts as followed any further than it has been.
  claim if succeeds {
    every home: Text {
      @last_event(home) == (old self).last_event(home) + if home == server { 1 } else { 0 }
    }
  }

  // Nobody is blamed for copies by an event that gave them nothing, or by honest loot.
  claim if succeeds { @blames_only(old self, server, action) }
  claim if succeeds and action is :gain(gain) {
    listed = (old @unseen).get(EventId { server, event: @last_event(server) })?.copies else 0
    @traced_at(server, gain.to) - (old self).traced_at(server, gain.to) == listed
      and @copies_at(server, gain.to) - (old self).copies_at(server, gain.to) == listed
  }

  // In a trade, the traced units and copies that arrive are those that left.
  claim if succeeds and action is :move(move) and move.from != move.to {
    @units_at(server, move.from) == (old self).units_at(server, move.from) - move.count
      and @units_at(server, move.to) == (old self).units_at(server, move.to) + move.count
      and @traced_at(server, move.to) - (old self).traced_at(server, move.to)
        == (old self).traced_at(server, move.from) - @traced_at(server, move.from)
      and @copies_at(server, move.to) - (old self).copies_at(server, move.to)
        == (old self).copies_at(server, move.from) - @copies_at(server, move.from)
  }

  // What a recall took counts against the stack's traced units, so no later run takes it again.
  claim if succeeds and action is :remove(units) {
    @traced_at(server, units.from) == max((old self).traced_at(server, units.from) - units.count, 0)
  }

  // A `remove` is unexplained just if it took more than the stack's traced units, and that's
  // beyond doubt.
  claim if succeeds and action is :remove(units) {
    if units.count > (old self).traced_at(server, units.from)
        and not (old self).is_in_doubt_at(server, units.from) {
      @has_flagged_latest(old self, server, units.from)
    } else {
      @unexplained == old @unexplained
    }
  }

  // Taking apart an honest piece is unexplained too, and no event clears an earlier one.
  claim if succeeds and action is :dismantle(undoing) {
    @has_flagged_latest(old self, server, undoing.from)
      or (@unexplained == old @unexplained
        and ((old self).traced_at(server, undoing.from) > 0
          or (old self).is_in_doubt_at(server, undoing.from)))
  }

  claim if action is not :remove(_) | :dismantle(_) { @unexplained == old @unexplained }

  id = EventId { server, event: @last_event(server) + 1 }
  if @unseen.has(id) and action is not :gain(_) { fail Contradiction.not_the_copies }

  match action {
    :gain(gain) => @deposit(server, gain.to, @create(id, gain.item, gain.count))
    :move(move) => @deposit(server, move.to, @withdraw(server, move.from, move.count, :player))
    :use(units) => @consume(id, units)
    :craft(craft) => @craft(server, craft)
    :refine(refine) => @refine(id, refine)
    :send(send) => {
      lot = @withdraw(server, send.from, send.count, :player)
      @dispatch(id, Parcel { sender: send.from.holder, to_server: send.server, lot })
    }
    :receive(receive) => @deposit(server, receive.to, @collect(receive))
    :remove(units) => @remove(id, units)
    :dismantle(dismantle) => @dismantle(id, dismantle)
  }

  @last_events[server] = id.event
}

fn Ledger.withdraw(edit self, server: Str, from: Slot, count: Count, taker: Taker) -> Lot {
  claim if succeeds {
    @accounted_for() == (old self).accounted_for() - result.copies
  }

  claim if succeeds {
    @changed_only(old self, server, from)
      and result.count == count
      and @units_at(server, from) == (old self).units_at(server, from) - count
      and @traced_at(server, from) == (old self).traced_at(server, from) - result.traced
      and @copies_at(server, from) == (old self).copies_at(server, from) - result.copies
  }

  claim if succeeds {
    result.is_in_doubt == (old self).is_in_doubt_at(server, from)
  }

  claim if succeeds and taker is :player {
    @traced_at(server, from) == min((old self).traced_at(server, from), @units_at(server, from))
  }

  claim if succeeds and taker is :recall {
    result.traced == min(count, (old self).traced_at(server, from))
  }

  edit held =
    @inventories.get(Holder { server, name: from.holder }) else fail Contradiction.too_few_units
  held.withdraw(from.stack, count, taker)
}

fn Ledger.deposit(edit self, server: Str, to: Slot, take lot: Lot) {
  claim if succeeds {
    @accounted_for() == (old self).accounted_for() + (old lot).copies
  }

  claim if succeeds {
    @changed_only(old self, server, to)
      and @units_at(server, to) == (old self).units_at(server, to) + (old lot).count
      and @traced_at(server, to) == (old self).traced_at(server, to) + (old lot).traced
      and @copies_at(server, to) == (old self).copies_at(server, to) + (old lot).copies
  }

  edit held = @inventories.get_or_insert(Holder { server, name: to.holder }, Inventory())
  held.deposit(to.stack, lot)
}

fn Ledger.create(edit self, id: EventId, item: Name, count: Count) -> Lot {
  claim if succeeds {
    @accounted_for() == (old self).accounted_for() - result.copies
  }

  known = @unseen.swap_remove(id) else return lots.plain(item, count)
  if known.item != item or known.copies > count { fail Contradiction.not_the_copies }
  lots.plain(item, count, known.copies)
}

fn Ledger.consume(edit self, id: EventId, units: Units) {
  claim if succeeds { @accounted_for() == (old self).accounted_for() }

  lot = @withdraw(id.server, units.from, units.count, :player)
  if lot.traced > 0 { @consumed.push(ending(id, units.from, lot)) }
}

fn Ledger.craft(edit self, server: Str, craft: Craft) {
  claim if succeeds { @accounted_for() == (old self).accounted_for() }
  claim if succeeds { @honest_units_left_first(old self) }
  claim if succeeds { @blames_only(old self, server, :craft(craft)) }

  var ingredients = List<Lot>()
  for units in craft.ingredients {
    // The copies that have left the books so far are in `ingredients`.
    invariant @accounted_for() + lots.copies_in(ingredients) == (old self).accounted_for()
    invariant @honest_units_left_first(old self)
    invariant every home: Text, slot: Slot {
      0 <= (old self).copies_at(home, slot) - @copies_at(home, slot) <= lots.copies_in(ingredients)
        and 0
          <= (old self).traced_at(home, slot) - @traced_at(home, slot)
          <= ingredients.sum(lot => lot.traced)
    }

    ingredients.push(@withdraw(server, units.from, units.count, :player))
  }

  piece = lots.crafted(craft.item, ingredients)
  prove piece.is_traced_equipment()
    or (@traced_at(server, craft.to) == (old self).traced_at(server, craft.to)
      and @copies_at(server, craft.to) == (old self).copies_at(server, craft.to))
  @deposit(server, craft.to, piece)
}

fn Ledger.refine(edit self, id: EventId, refine: Refine) {
  claim if succeeds { @accounted_for() == (old self).accounted_for() }

  input = @withdraw(id.server, refine.from, refine.count, :player)
  Refined { made, spent } = input.refine(refine.made, refine.item)
  if spent.traced > 0 { @consumed.push(ending(id, refine.from, spent)) }
  @deposit(id.server, refine.to, made)
}

fn Ledger.dispatch(edit self, id: EventId, take parcel: Parcel) {
  claim @accounted_for() == (old self).accounted_for() + (old parcel).lot.copies

  if @in_transit.has(id) { panic("each event is applied once") }
  @in_transit[id] = parcel
}

// Units from a part of a history that can't be read yet count as honest. Any traced units among
// them stay on the books where they were last seen, so that they're neither lost nor counted twice.
fn Ledger.collect(edit self, receive: Receive) -> Lot {
  claim if succeeds {
    @accounted_for() == (old self).accounted_for() - result.copies
  }

  if not @has_followed(receive.sent) {
    @unread_origins.add(receive.sent.server)
    return lots.plain(receive.item, receive.count, is_in_doubt: true)
  }

  parcel = @in_transit.swap_remove(receive.sent) else fail Contradiction.not_sent
  if parcel.lot.item != receive.item or parcel.lot.count != receive.count {
    fail Contradiction.not_sent
  }

  parcel.lot
}

fn Ledger.remove(edit self, id: EventId, units: Units) {
  claim if succeeds { @accounted_for() == (old self).accounted_for() }

  lot = @withdraw(id.server, units.from, units.count, :recall)
  if lot.traced < lot.count and not lot.is_in_doubt { @note_unexplained(id, units.from, lot.item) }
  if lot.traced > 0 { @removed.push(ending(id, units.from, lot)) }
}

fn Ledger.dismantle(edit self, id: EventId, dismantle: Dismantle) {
  claim if succeeds { @accounted_for() == (old self).accounted_for() }
  claim if succeeds { @blames_only(old self, id.server, :dismantle(dismantle)) }
  claim if succeeds {
    @has_flagged(old self, id, dismantle.from)
      or (@unexplained == old @unexplained
        and ((old self).traced_at(id.server, dismantle.from) > 0
          or (old self).is_in_doubt_at(id.server, dismantle.from)))
  }

  piece = @withdraw(id.server, dismantle.from, 1, :recall)
  if piece.is_traced_equipment() {
    @dismantle_traced(id, dismantle, piece)
  } else {
    if piece.traced > 0 { fail Contradiction.wrong_refund }  // Materials can't be taken apart.
    @dismantle_honest(id, dismantle, piece)
  }
}

// The piece is honest as far as this run knows, so another run took it apart for copies that aren't
// in this list, or that came from a history that hasn't been read. An honest piece's ingredients
// aren't kept, so the refunds can't be checked, and they count as honest too.
fn Ledger.dismantle_honest(edit self, id: EventId, dismantle: Dismantle, piece: Lot) {
  claim if succeeds { @accounted_for() == (old self).accounted_for() }
  claim if succeeds { @blames_only(old self, id.server, :dismantle(dismantle)) }
  claim if succeeds {
    if piece.is_in_doubt {
      @unexplained == old @unexplained
    } else {
      @has_flagged(old self, id, dismantle.from)
    }
  }

  if not piece.is_in_doubt { @note_unexplained(id, dismantle.from, piece.item) }
  for refund in dismantle.refunds {
    refunded = lots.plain(refund.item, refund.count, is_in_doubt: piece.is_in_doubt)
    @deposit(id.server, refund.to, refunded)
  }
}

// The refunds come out of the piece's ingredients, and the rest are removed. The run that chose
// them may have known of fewer copies than this one does, so a refund can carry traced units back
// into play.
fn Ledger.dismantle_traced(edit self, id: EventId, dismantle: Dismantle, take piece: Lot) {
  require piece.is_traced_equipment()
  claim if succeeds {
    @accounted_for() == (old self).accounted_for() + (old piece).copies
  }

  claim if succeeds { @blames_only(old self, id.server, :dismantle(dismantle)) }
  claim if succeeds {
    @has_flagged(old self, id, dismantle.from) or @unexplained == old @unexplained
  }

  whole = ending(id, dismantle.from, piece)
  var ingredients = piece.into_ingredients()
  for refund in dismantle.refunds {
    invariant @accounted_for() + lots.copies_in(ingredients)
      == (old self).accounted_for() + (old piece).copies

    edit ingredient = ingredients.get(refund.ingredient) else fail Contradiction.wrong_refund
    if ingredient.item != refund.item or ingredient.count < refund.count {
      fail Contradiction.wrong_refund
    }

    @deposit(id.server, refund.to, ingredient.split_off(refund.count))
  }

  if ingredients.any(kept => kept.has_honest_units() and not kept.is_in_doubt) {
    @note_unexplained(id, dismantle.from, whole.item)
  }

  copies = ingredients.sum(lot => lot.copies)
  returned = dismantle.refunds.map(refund => Returned { item: refund.item, count: refund.count })
  @removed.push(Ending { ..whole, copies, returned })
}

fn Ledger.note_unexplained(edit self, id: EventId, from: Slot, item: Name) {
  @unexplained.push(Unexplained { server: id.server, event: id.event, holder: from.holder, item })
}

fn ending(id: EventId, from: Slot, lot: Lot) -> Ending {
  require lot.traced > 0

  Ending {
    server: id.server,
    event: id.event,
    holder: from.holder,
    item: lot.item,
    copies: lot.copies,
    units: lot.traced,
  }
}
