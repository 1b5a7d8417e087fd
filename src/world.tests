// A slow, plain model of the game for tests. It gives every unit its own record, so it knows which
// are really copies without any of the program's arithmetic.
import ./history { Action, EventId, Slot }

pub data Unit { item: Text, is_copy: Bool = false, made_of: List<List<Unit>> = [] }

pub fn copies_among(units: [Unit]) -> Int {
  units.sum(
    unit => (if unit.is_copy { 1 } else { 0 }) + unit.made_of.sum(part => copies_among(part))
  )
}

pub data World {
  stacks: Map<(Text, Slot), List<Unit>> = Map(),
  in_transit: Map<EventId, List<Unit>> = Map(),
  histories: Map<Text, List<Action>> = Map(),
  // The list of known copies: where they were made, the item and how many.
  duplications: List<(EventId, Text, Int)> = [],
  removed: Int = 0,
  consumed: Int = 0,
}

pub fn World.history(self, server: Str) -> List<Action> { copy @histories.get(server) else [] }

pub fn World.units(self, server: Str, slot: Slot) -> List<Unit> {
  copy @stacks.get(("{server}", slot)) else []
}

pub fn World.duplicated(self) -> Int { @duplications.sum(each => each.2) }

pub fn World.copies_left(self) -> Int {
  @stacks.values().sum(units => copies_among(units))
    + @in_transit.values().sum(units => copies_among(units))
}

// Carries out an action and adds it to the history. In a gain, `copies` of the units are copies.
pub fn World.play(edit self, server: Str, action: Action, copies: Int = 0) {
  id = EventId { server, event: @history(server).size + 1 }
  match action {
    :gain(gain) => {
      @put(server, gain.to, List.filled_by(gain.count, i => Unit {
        item: gain.item,
        is_copy: i < copies,
      }))

      if copies > 0 { @duplications.push((id, gain.item, copies)) }
    }
    :move(move) => @put(server, move.to, @pull(server, move.from, move.count))
    :use(units) => @consumed += copies_among(@pull(server, units.from, units.count))
    :craft(craft) => {
      var made_of = List<List<Unit>>()
      for units in craft.ingredients { made_of.push(@pull(server, units.from, units.count)) }
      @put(server, craft.to, [Unit { item: craft.item, made_of }])
    }
    :send(send) => @in_transit[id] = @pull(server, send.from, send.count)
    :receive(receive) =>
      @put(server, receive.to, @in_transit.swap_remove(receive.sent) else panic("not sent"))
    :remove(units) => @destroy(@pull(server, units.from, units.count, copies_first: true))
    :dismantle(dismantle) => {
      var parts = copy @pull(server, dismantle.from, 1)[0].made_of
      expect copies_among(parts.flat_map(part => part)) > 0  // Honest equipment is left alone.
      for refund in dismantle.refunds {
        units = pull_from(edit parts[refund.ingredient], refund.count, copies_first: false)
        expect units.all(unit => unit.item == refund.item)
        expect @units(server, refund.to).is_empty()  // A refund goes to a new stack.
        @put(server, refund.to, units)
      }

      for part in parts { @destroy(part) }
    }
  }

  @histories.get_or_insert(server, []).push(action)
}

fn World.destroy(edit self, units: [Unit]) {
  expect units.all(unit => unit.is_copy)  // A recall never costs anyone an honest unit.
  @removed += units.size
}

fn World.put(edit self, server: Str, slot: Slot, units: [Unit]) {
  @stacks.get_or_insert(("{server}", slot), []).extend(units)
}

fn World.pull(
  edit self,
  server: Str,
  slot: Slot,
  count: Int,
  copies_first: Bool = false,
) -> List<Unit> {
  key = ("{server}", slot)
  units = pull_from(edit @stacks[key], count, copies_first)
  if @stacks[key].is_empty() { @stacks.swap_remove(key) }
  units
}

fn pull_from(edit stack: List<Unit>, count: Int, copies_first: Bool) -> List<Unit> {
  stack.sort_by(unit => unit.is_copy == copies_first)
  stack.split_off(stack.size - count)
}
