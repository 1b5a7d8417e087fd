// Where every copy is, after some of each server's history.
import json { Json }
import ./history { Action, Contradiction, Craft, Dismantle, EventId, Receive, Slot, Units }
import ./inventory { Inventory, Taker }
import ./lots { Amount, Count, Lot }

pub data Holder { server: Text, name: Text }

// The copies among the units that one `gain` event created.
pub data Duplication { item: Text, copies: Count }
pub type KnownCopies = Map<EventId, Duplication>

pub data Parcel { sender: Text, to_server: Text, lot: Lot }

// Copies that left the game in one event. If `item` is equipment, they were crafted into it.
pub data Ending is Json {
  server: Text,
  event: Count,
  holder: Text,
  item: Text,
  copies: Amount,
  returned: List<Returned> = [],
}

pub data Returned { item: Text, count: Count }

pub type Ledger {
  // The known copies whose events haven't been followed yet.
  pub readonly unseen: KnownCopies,
  pub readonly inventories: Map<Holder, Inventory> = Map(),
  pub readonly in_transit: Map<EventId, Parcel> = Map(),
  pub readonly removed: List<Ending> = [],
  pub readonly consumed: List<Ending> = [],
  // Whether units have arrived from a part of a history that hadn't been followed.
  pub readonly has_assumed_honesty: Bool = false,
  last_events: Map<Text, Amount> = Map(),
}

pub spec fn duplicated(known: KnownCopies) -> Int { known.values().sum(each => each.copies) }

pub spec fn Ledger.accounted_for(self) -> Int {
  duplicated(@unseen)
    + @inventories.values().sum(held => held.copies)
    + @in_transit.values().sum(parcel => parcel.lot.copies)
    + @removed.sum(ending => ending.copies)
    + @consumed.sum(ending => ending.copies)
}

pub fn Ledger.new(known: KnownCopies) -> Ledger {
  claim result.accounted_for() == duplicated(known)

  Ledger { unseen: known }
}

// The number of the last event that has been applied, or 0.
pub fn Ledger.last_event(self, server: Str) -> Amount { @last_events.get(server) else 0 }

pub fn Ledger.has_followed(self, id: EventId) -> Bool { id.event <= @last_event(id.server) }

// Applies the server's next event. After a failure the event is half applied, so the ledger has to
// be thrown away.
pub fn Ledger.apply(edit self, server: Str, action: Action) fails Contradiction {
  claim if succeeds { @accounted_for() == (old self).accounted_for() }

  id = EventId { server, event: @last_event(server) + 1 }
  if @unseen.has(id) and action is not :gain(_) { fail Contradiction.not_the_copies }

  match action {
    :gain(gain) => @deposit(server, gain.to, @create(id, gain.item, gain.count))
    :move(move) => @deposit(server, move.to, @withdraw(server, move.from, move.count, :player))
    :use(units) => @consume(id, units)
    :craft(craft) => @craft(server, craft)
    :send(send) => {
      lot = @withdraw(server, send.from, send.count, :player)
      @dispatch(id, Parcel { sender: send.from.holder, to_server: send.server, lot })
    }
    :receive(receive) => @deposit(server, receive.to, @collect(receive))
    :remove(units) => @remove(id, units)
    :dismantle(dismantle) => @dismantle(id, dismantle)
  }

  @last_events[server] = id.event
}

fn Ledger.withdraw(edit self, server: Str, from: Slot, count: Count, taker: Taker) -> Lot {
  claim if succeeds {
    @accounted_for() == (old self).accounted_for() - result.copies
  }

  edit held =
    @inventories.get(Holder { server, name: from.holder }) else fail Contradiction.too_few_units
  held.withdraw(from.stack, count, taker)
}

fn Ledger.deposit(edit self, server: Str, to: Slot, take lot: Lot) {
  claim if succeeds {
    @accounted_for() == (old self).accounted_for() + (old lot).copies
  }

  edit held = @inventories.get_or_insert(Holder { server, name: to.holder }, Inventory())
  held.deposit(to.stack, lot)
}

fn Ledger.create(edit self, id: EventId, item: Str, count: Count) -> Lot {
  claim if succeeds {
    @accounted_for() == (old self).accounted_for() - result.copies
  }

  known = @unseen.swap_remove(id) else return lots.plain(item, count)
  if known.item != item or known.copies > count { fail Contradiction.not_the_copies }
  lots.plain(item, count, known.copies)
}

fn Ledger.consume(edit self, id: EventId, units: Units) {
  claim if succeeds { @accounted_for() == (old self).accounted_for() }

  lot = @withdraw(id.server, units.from, units.count, :player)
  if lot.copies > 0 { @consumed.push(ending(id, units.from, lot.item, lot.copies)) }
}

fn Ledger.craft(edit self, server: Str, craft: Craft) {
  claim if succeeds { @accounted_for() == (old self).accounted_for() }

  var ingredients = List<Lot>()
  for units in craft.ingredients {
    // The copies that have left the books so far are in `ingredients`.
    invariant @accounted_for() + lots.copies_in(ingredients) == (old self).accounted_for()

    ingredients.push(@withdraw(server, units.from, units.count, :player))
  }

  @deposit(server, craft.to, lots.crafted(craft.item, ingredients))
}

fn Ledger.dispatch(edit self, id: EventId, take parcel: Parcel) {
  claim @accounted_for() == (old self).accounted_for() + (old parcel).lot.copies

  if @in_transit.has(id) { panic("each event is applied once") }
  @in_transit[id] = parcel
}

// Units from a part of a history that can't be read yet count as honest. Any copies among them stay
// on the books where they were last seen, so that they're neither lost nor counted twice.
fn Ledger.collect(edit self, receive: Receive) -> Lot {
  claim if succeeds {
    @accounted_for() == (old self).accounted_for() - result.copies
  }

  if not @has_followed(receive.sent) {
    @has_assumed_honesty = true
    return lots.plain(receive.item, receive.count)
  }

  parcel = @in_transit.swap_remove(receive.sent) else fail Contradiction.not_sent
  if parcel.lot.item != receive.item or parcel.lot.count != receive.count {
    fail Contradiction.not_sent
  }

  parcel.lot
}

fn Ledger.remove(edit self, id: EventId, units: Units) {
  claim if succeeds { @accounted_for() == (old self).accounted_for() }

  lot = @withdraw(id.server, units.from, units.count, :recall)
  if lot.copies > 0 { @removed.push(ending(id, units.from, lot.item, lot.copies)) }
}

// The run that chose the refunds may have known of fewer copies than this one does, so a refund can
// carry copies back into play.
fn Ledger.dismantle(edit self, id: EventId, dismantle: Dismantle) {
  claim if succeeds { @accounted_for() == (old self).accounted_for() }

  piece = @withdraw(id.server, dismantle.from, 1, :recall)
  if not piece.is_equipment() {
    if piece.copies > 0 { fail Contradiction.wrong_refund }
    for refund in dismantle.refunds {
      invariant @accounted_for() == (old self).accounted_for()

      @deposit(id.server, refund.to, lots.plain(refund.item, refund.count))
    }

    return
  }

  item = copy piece.item
  var ingredients = piece.into_ingredients()
  for refund in dismantle.refunds {
    invariant @accounted_for() + lots.copies_in(ingredients) == (old self).accounted_for()

    edit ingredient = ingredients.get(refund.ingredient) else fail Contradiction.wrong_refund
    if ingredient.item != refund.item or ingredient.count < refund.count {
      fail Contradiction.wrong_refund
    }

    @deposit(id.server, refund.to, ingredient.split_off(refund.count))
  }

  copies = ingredients.sum(lot => lot.copies)
  returned = dismantle.refunds.map(refund => Returned { item: refund.item, count: refund.count })
  @removed.push(Ending { ..ending(id, dismantle.from, item, copies), returned })
}

fn ending(id: EventId, from: Slot, item: Str, copies: Amount) -> Ending {
  Ending { server: id.server, event: id.event, holder: from.holder, item, copies }
}
