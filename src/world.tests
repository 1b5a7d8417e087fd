// A slow, plain model of the game for tests. It gives every unit its own record, so it knows which
// are really traced without any of the program's arithmetic.
import ./events { Listed }
import ./history { Action, EventId, Slot }
import ./lines { Unexplained }
import ./names { Name }

// A stack's traced units stand for their copies together, so it doesn't matter which carries them.
pub data Unit {
  item: Name,
  is_traced: Bool = false,
  copies: Int = 0,
  made_of: List<List<Unit>> = [],
}

pub fn copies_among(units: [Unit]) -> Int {
  units.sum(unit => unit.copies + unit.made_of.sum(part => copies_among(part)))
}

// This includes those that were crafted into equipment.
pub fn traced_among(units: [Unit]) -> Int {
  units.sum(
    unit => (if unit.is_traced { 1 } else { 0 }) + unit.made_of.sum(part => traced_among(part))
  )
}

pub data World {
  stacks: Map<(Text, Slot), List<Unit>> = Map(),
  in_transit: Map<EventId, List<Unit>> = Map(),
  histories: Map<Text, List<Action>> = Map(),
  // Every server's events, in the order in which they happened.
  log: List<(Text, Action)> = [],
  // The true list of copies.
  duplications: List<Listed> = [],
  removed: Int = 0,
  consumed: Int = 0,
}

pub fn World.history(self, server: Str) -> List<Action> { copy @histories.get(server) else [] }

pub fn World.units(self, server: Str, slot: Slot) -> List<Unit> {
  copy @stacks.get(("{server}", slot)) else []
}

pub fn World.duplicated(self) -> Int { @duplications.sum(entry => entry.copies) }

pub fn World.copies_left(self) -> Int {
  @stacks.values().sum(units => copies_among(units))
    + @in_transit.values().sum(units => copies_among(units))
}

// Carries out an action and adds it to the history. In a gain, `copies` of the units are copies.
pub fn World.play(edit self, server: Str, action: Action, copies: Int = 0) {
  // A recall never costs anyone an honest unit, and honest equipment is left alone.
  took_only_traced = @carry_out(server, action, copies)
  expect took_only_traced
}

// The removals that would have taken something honest, had only the listed copies been made.
pub fn World.unexplained_by(self, listed: [Listed]) -> List<Unexplained> {
  var replay = World {}, found = List<Unexplained>()
  for (server, action) in @log {
    event = replay.history(server).size + 1
    from = match action {
      :remove(units) => units.from
      :dismantle(dismantle) => dismantle.from
      else => {
        entry = listed.first_where(entry => entry.server == server and entry.event == event)
        _ = replay.carry_out(server, action, entry?.copies else 0)
        continue
      }
    }

    item = copy replay.units(server, from)[0].item
    if not replay.carry_out(server, action, 0) {
      found.push(Unexplained { server, event, holder: from.holder, item })
    }
  }

  found.sorted_by(line => (line.server[..], line.event))
}

// Returns false if it was a removal that took something honest.
fn World.carry_out(edit self, server: Str, action: Action, copies: Int) -> Bool {
  id = EventId { server, event: @history(server).size + 1 }
  var took_only_traced = true
  match action {
    :gain(gain) => {
      @put(server, gain.to, List.filled_by(gain.count, i => Unit {
        item: gain.item,
        is_traced: i < copies,
        copies: if i < copies { 1 } else { 0 },
      }))

      if copies > 0 {
        @duplications.push(Listed { server, event: id.event, item: gain.item, copies })
      }
    }
    :move(move) => @put(server, move.to, @pull(server, move.from, move.count))
    :use(units) => @consumed += copies_among(@pull(server, units.from, units.count))
    :craft(craft) => {
      var made_of = List<List<Unit>>()
      for units in craft.ingredients { made_of.push(@pull(server, units.from, units.count)) }
      @put(server, craft.to, [Unit { item: craft.item, made_of }])
    }
    :refine(refine) => {
      var input = @pull(server, refine.from, refine.count)
      made = refine_units(edit input, refine.made, refine.item)
      @consumed += copies_among(input)
      @put(server, refine.to, made)
    }
    :send(send) => @in_transit[id] = @pull(server, send.from, send.count)
    :receive(receive) =>
      @put(server, receive.to, @in_transit.swap_remove(receive.sent) else panic("not sent"))
    :remove(units) =>
      took_only_traced = @destroy(@pull(server, units.from, units.count, traced_first: true))
    :dismantle(dismantle) => {
      var parts = copy @pull(server, dismantle.from, 1)[0].made_of
      was_traced = traced_among(parts.flat_map(part => part)) > 0
      for refund in dismantle.refunds {
        units = pull_from(edit parts[refund.ingredient], refund.count, traced_first: false)
        expect units.all(unit => unit.item == refund.item)
        expect @units(server, refund.to).is_empty()  // A refund goes to a new stack.
        @put(server, refund.to, units)
      }

      took_only_traced = @destroy(parts.flat_map(part => part)) and was_traced
    }
  }

  @histories.get_or_insert(server, []).push(action)
  @log.push((server, action))
  took_only_traced
}

// Returns whether they were all traced.
fn World.destroy(edit self, units: [Unit]) -> Bool {
  @removed += copies_among(units)
  units.all(unit => unit.is_traced)
}

fn World.put(edit self, server: Str, slot: Slot, units: [Unit]) {
  @stacks.get_or_insert(("{server}", slot), []).extend(units)
}

fn World.pull(
  edit self,
  server: Str,
  slot: Slot,
  count: Int,
  traced_first: Bool = false,
) -> List<Unit> {
  key = ("{server}", slot)
  units = pull_from(edit @stacks[key], count, traced_first)
  if @stacks[key].is_empty() { @stacks.swap_remove(key) }
  units
}

fn pull_from(edit stack: List<Unit>, count: Int, traced_first: Bool) -> List<Unit> {
  (traced, copies) = (stack.count(unit => unit.is_traced), stack.sum(unit => unit.copies))
  stack.sort_by(unit => unit.is_traced == traced_first)
  var leaving = stack.split_off(stack.size - count)
  if traced > 0 {
    share = copies * leaving.count(unit => unit.is_traced) / traced
    hand_copies(edit leaving, share)
    hand_copies(edit stack, copies - share)
  }

  leaving
}

fn hand_copies(edit units: List<Unit>, copies: Int) {
  for edit unit in units { unit.copies = 0 }
  if copies == 0 { return }
  edit carrier = units.first_where(unit => unit.is_traced) else panic("copies need a traced unit")
  carrier.copies = copies
}

// Cuts each unit of the input into `count` slivers, traced ones first, and fills one new unit after
// another from them. Leaves in `input` the units that went into no traced unit.
fn refine_units(edit input: List<Unit>, count: Int, item: Name) -> List<Unit> {
  input.sort_by(unit => not unit.is_traced)
  slivers = List.filled_by(input.size * count, i => i / count)
  var made = List<Unit>(), needed = Set<Int>()
  for sources in slivers.chunks(input.size) {
    is_traced = sources.all(at => input[at].is_traced)
    if is_traced { needed.extend(sources) }
    made.push(Unit { item, is_traced })
  }

  spent = pull_from(edit input, input.size - needed.size, traced_first: false)
  hand_copies(edit made, copies_among(input))
  input = spent
  made
}
