// The terms in which the ledger's claims are stated. None of this runs.
part of ledger

pub spec fn Ledger.accounted_for(self) -> Int {
  duplicated(@unseen)
    + @inventories.values().sum(held => held.copies)
    + @in_transit.values().sum(parcel => parcel.lot.copies)
    + @removed.sum(ending => ending.copies)
    + @consumed.sum(ending => ending.copies)
}

// Whether any traced unit is in a stack or in transit, or comes from an event not yet followed.
pub spec fn Ledger.has_traced_units(self) -> Bool {
  (any _, held in @inventories { held.has_traced_units() })
    or (any _, parcel in @in_transit { parcel.lot.traced > 0 })
    or not @unseen.is_empty()
}

pub spec fn Ledger.units_at(self, server: Str, slot: Slot) -> Int {
  held = @inventories.get(Holder { server, name: slot.holder }) else return 0
  held.units_in(slot.stack)
}

pub spec fn Ledger.traced_at(self, server: Str, slot: Slot) -> Int {
  held = @inventories.get(Holder { server, name: slot.holder }) else return 0
  held.traced_in(slot.stack)
}

pub spec fn Ledger.copies_at(self, server: Str, slot: Slot) -> Int {
  held = @inventories.get(Holder { server, name: slot.holder }) else return 0
  held.copies_in(slot.stack)
}

spec fn Ledger.is_in_doubt_at(self, server: Str, slot: Slot) -> Bool {
  held = @inventories.get(Holder { server, name: slot.holder }) else return false
  held.stacks.get(slot.stack)?.is_in_doubt else false
}

spec fn Ledger.is_traced_equipment_at(self, server: Str, slot: Slot) -> Bool {
  held = @inventories.get(Holder { server, name: slot.holder }) else return false
  held.stacks.get(slot.stack) is some(lot) and lot.is_traced_equipment()
}

// Whether this event has been added to the unexplained removals, and no other.
spec fn Ledger.has_flagged(self, before: Ledger, id: EventId, from: Slot) -> Bool {
  @unexplained.last() is some(line)
    and @unexplained == before.unexplained + [line]
    and line.server == id.server
    and line.event == id.event
    and line.holder == from.holder
}

spec fn Ledger.has_flagged_latest(self, before: Ledger, server: Str, from: Slot) -> Bool {
  @last_event(server) > 0
    and @has_flagged(before, EventId { server, event: @last_event(server) }, from)
}

// Whether every stack but this one holds what it did before.
spec fn Ledger.changed_only(self, before: Ledger, server: Str, changed: Slot) -> Bool {
  every home: Text, slot: Slot {
    (home == server and slot == changed)
      or (@units_at(home, slot) == before.units_at(home, slot)
        and @traced_at(home, slot) == before.traced_at(home, slot)
        and @copies_at(home, slot) == before.copies_at(home, slot))
  }
}

// The rule for mixed stacks: any stack that has lost traced units or copies has no honest unit
// left.
spec fn Ledger.honest_units_left_first(self, before: Ledger) -> Bool {
  every home: Text, slot: Slot {
    (@traced_at(home, slot) >= before.traced_at(home, slot)
        and @copies_at(home, slot) >= before.copies_at(home, slot))
      or @traced_at(home, slot) == @units_at(home, slot)
  }
}

// Whether just these units have been refined, honest ones first, and as many of those made are
// traced as came wholly from traced units. What's made from equipment is honest.
spec fn Ledger.has_refined(self, before: Ledger, server: Str, refine: Refine) -> Bool {
  honest = before.units_at(server, refine.from) - before.traced_at(server, refine.from)
  taken = max(refine.count - honest, 0)
  made = if before.is_traced_equipment_at(server, refine.from) {
    0
  } else {
    refine.made * taken / refine.count
  }

  every home: Text, slot: Slot {
    is_source = home == server and slot == refine.from
    is_target = home == server and slot == refine.to
    @units_at(home, slot)
        == before.units_at(home, slot)
          - (if is_source { refine.count } else { 0 })
          + (if is_target { refine.made } else { 0 })
      and @traced_at(home, slot)
        == before.traced_at(home, slot)
          - (if is_source { taken } else { 0 })
          + (if is_target { made } else { 0 })
  }
}

// Whether the only stacks with more traced units or copies than before are those that the event
// delivers to.
spec fn Ledger.blames_only(self, before: Ledger, server: Str, action: Action) -> Bool {
  every home: Text, slot: Slot {
    (@traced_at(home, slot) <= before.traced_at(home, slot)
        and @copies_at(home, slot) <= before.copies_at(home, slot))
      or (home == server and delivers_to(action, slot))
  }
}

spec fn delivers_to(action: Action, slot: Slot) -> Bool {
  match action {
    :gain(gain) => gain.to == slot
    :move(move) => move.to == slot
    :craft(craft) => craft.to == slot
    :refine(refine) => refine.to == slot
    :receive(receive) => receive.to == slot
    :dismantle(dismantle) => any refund in dismantle.refunds { refund.to == slot }
    :use(_) | :send(_) | :remove(_) => false
  }
}
