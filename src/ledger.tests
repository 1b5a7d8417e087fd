import ./events {
  copied_ore, craft, dismantle, gain, move, receive, refine, refund, remove, send, use_up,
}

// Ann gains ten ore, of which six are copies, and then the actions happen on her server.
fn after(actions: [Action]) -> Ledger {
  var ledger = Ledger(copied_ore(6))
  ledger.apply("eu", gain("ann/a", 10, "ore"))
  for action in actions { ledger.apply("eu", action) }
  ledger
}

fn Ledger.held_by(self, name: Name, server: Str = "eu") -> Int {
  @inventories.get(Holder { server, name })?.copies else 0
}

test "copies follow trades into mixed stacks, and are used last" {
  ledger = after([gain("bob/b", 5, "ore"), move("ann/a", 7, "bob/b"), use_up("bob/b", 10)])
  expect ledger.held_by("ann") == 3 and ledger.held_by("bob") == 2
  expect ledger.consumed
    == [Ending { server: "eu", event: 4, holder: "bob", item: "ore", copies: 1, units: 1 }]
}

test "copies travel inside equipment, and are consumed with it" {
  story = [craft("ann/b", "blade", [("ann/a", 6)]), move("ann/b", 1, "bob/b"), use_up("bob/b", 1)]
  expect after(story[..2]).held_by("bob") == 2
  expect after(story).consumed.map(each => (each.item, each.copies)) == [("blade", 2)]
}

// The traced units in a stack on eu, and their copies.
fn Ledger.traced_and_copies(self, holder: Name, stack: Name) -> (Int, Int) {
  lot = @inventories[Holder { server: "eu", name: holder }].stacks[stack]
  (lot.traced, lot.copies)
}

test "honest units are refined first, and traced ones that make nothing traced are consumed" {
  ledger = after([refine("ann/a", 7, "bob/b", 3, "ingot")])
  expect ledger.traced_and_copies("ann", "a") == (3, 3)
    and ledger.traced_and_copies("bob", "b") == (1, 3)
  expect ledger.consumed.is_empty()
  expect after([refine("ann/a", 9, "bob/b", 3, "ingot")]).consumed
    == [Ending { server: "eu", event: 2, holder: "ann", item: "ore", copies: 2, units: 2 }]
}

test "what's refined may go to the slot just emptied, stack with its kind and be refined again" {
  ledger = after([
    refine("ann/a", 10, "ann/a", 5, "ingot"),
    gain("ann/b", 2, "wire"),
    refine("ann/a", 3, "ann/b", 12, "wire"),
  ])
  expect ledger.traced_and_copies("ann", "a") == (2, 4)
    and ledger.traced_and_copies("ann", "b") == (4, 2)
}

test "refining equipment consumes its copies, and makes honest units" {
  ledger =
    after([craft("ann/b", "blade", [("ann/a", 10)]), refine("ann/b", 1, "ann/b", 3, "scrap")])
  expect ledger.traced_and_copies("ann", "b") == (0, 0)
  expect ledger.consumed.map(each => (each.item, each.copies, each.units)) == [("blade", 6, 1)]
}

test "traced units that stand for no copies get their lines when they're used or removed" {
  ledger =
    after([refine("ann/a", 10, "ann/a", 100, "wire"), use_up("ann/a", 43), remove("ann/a", 2)])
  expect ledger.consumed.map(each => (each.copies, each.units)) == [(0, 3)]
  expect ledger.removed.map(each => (each.copies, each.units)) == [(0, 2)]
}

test "a transfer arrives once, as it was sent" {
  var ledger = after([send("ann/a", 5, "us")])
  expect ledger.in_transit.values().map(parcel => parcel.lot.copies) == [1]

  ledger.apply("us", receive("cy/c", 5, "ore", "eu", 2))
  expect ledger.held_by("cy", "us") == 1 and ledger.in_transit.is_empty()
  expect ledger.apply("us", receive("cy/c", 5, "ore", "eu", 2)) fails :not_sent
  expect after([send("ann/a", 5, "us"), receive("cy/c", 6, "ore", "eu", 2)]) fails :not_sent
  expect after([send("ann/a", 5, "us"), receive("cy/c", 5, "gem", "eu", 2)]) fails :not_sent
}

test "units of unknown origin count as honest" {
  var ledger = after([])
  ledger.apply("us", receive("cy/c", 10, "ore", "eu", 2))
  expect ledger.held_by("cy", "us") == 0 and ledger.held_by("ann") == 6
  expect ledger.unread_origins.keys() == ["eu"]
}

test "a recall's own events count as removals" {
  ledger = after([
    craft("ann/b", "blade", [("ann/a", 6)]),
    dismantle("ann/b", [refund(0, "ann/r", 4, "ore")]),
    remove("ann/a", 4),
  ])
  expect ledger.removed.map(each => (each.item, each.copies)) == [("blade", 2), ("ore", 4)]
  expect ledger.held_by("ann") == 0
}

test "copies that an earlier run refunded are still followed" {
  ledger = after([
    craft("ann/b", "blade", [("ann/a", 10)]),
    dismantle("ann/b", [refund(0, "ann/r", 9, "ore")]),
  ])
  expect ledger.removed[0].copies == 1 and ledger.held_by("ann") == 5
}

test "refunds from equipment that only an earlier run knew to have copies can be spent" {
  ledger = after([
    gain("bob/g", 3, "gem"),
    craft("bob/r", "ring", [("bob/g", 3)]),
    dismantle("bob/r", [refund(0, "bob/f", 2, "gem")]),
    use_up("bob/f", 2),
  ])
  expect ledger.removed.is_empty() and ledger.consumed.is_empty() and ledger.held_by("ann") == 6
}

fn unexplained_after(actions: [Action]) -> List<(Int, Name)> {
  after(actions).unexplained.map(line => (Int(line.event), line.item))
}

test "a removal is unexplained if it takes more units than the stack's copies" {
  expect unexplained_after([remove("ann/a", each(1, 6))]).is_empty()
  expect unexplained_after([remove("ann/a", each(7, 10))]) == [(2, "ore")]
  expect unexplained_after([remove("ann/a", 6), remove("ann/a", 1)]) == [(3, "ore")]
}

test "a removal of refined units is judged by the traced units, and not by their copies" {
  (made, traced) = each((5, 3), (100, 60))
  refining = refine("ann/a", 10, "ann/a", made, "ingot")
  expect unexplained_after([refining, remove("ann/a", traced)]).is_empty()
  expect unexplained_after([refining, remove("ann/a", traced + 1)]) == [(3, "ingot")]
}

test "a dismantling is unexplained if the piece has no copies, or an honest unit is kept back" {
  (units, returned, is_explained) =
    each((4, 4, false), (4, 3, false), (6, 3, false), (6, 4, true), (6, 6, true))
  found = unexplained_after([
    craft("ann/b", "blade", [("ann/a", units)]),
    dismantle("ann/b", [refund(0, "ann/r", returned, "ore")]),
  ])
  expect found == if is_explained { [] } else { [(3, "blade")] }
}

test "an inner piece that's kept back is unexplained just if something honest went into it" {
  honest = each(0, 1)
  found = unexplained_after([
    use_up("ann/a", 4 - honest),
    craft("ann/b", "blade", [("ann/a", 6 + honest)]),
    craft("ann/s", "sword", [("ann/b", 1)]),
    dismantle("ann/s", []),
  ])
  expect found == if honest == 0 { [] } else { [(5, "sword")] }
}

test "no removal is unexplained once its units have been mixed with some of unknown origin" {
  arrival = receive("bob/b", 4, "ore", "us", 1)
  removals: List<Action> = each(
    [remove("bob/b", 4)],
    [refine("bob/b", 4, "bob/i", 2, "ingot"), remove("bob/i", 2)],
    [move("bob/b", 2, "ann/a"), remove("ann/a", 8)],
    [move("ann/a", 2, "bob/b"), move("bob/b", 5, "cy/c"), remove("cy/c", 3)],
    [
      craft("bob/s", "blade", [("bob/b", 4), ("ann/a", 10)]),
      dismantle("bob/s", [refund(1, "bob/r", 4, "ore")]),
    ],
    [
      craft("bob/s", "blade", [("bob/b", 4)]),
      dismantle("bob/s", [refund(0, "bob/r", 2, "ore")]),
      remove("bob/r", 2),
    ],
  )
  expect unexplained_after([arrival] + removals).is_empty()

  // A stack that they never reached is still judged.
  expect unexplained_after([arrival, remove("ann/a", 7)]) == [(3, "ore")]
}

test "events that can't have happened are refused" {
  blade = craft("ann/b", "blade", [("ann/a", 6)])
  expect after([move("bob/b", 1, "ann/a")]) fails :too_few_units
  expect after([craft("ann/b", "blade", [("ann/a", 6), ("ann/a", 6)])]) fails :too_few_units
  expect after([blade, gain("ann/b", 1, "blade")]) fails :cannot_stack
  expect after([blade, dismantle("ann/b", [refund(0, "ann/r", 7, "ore")])]) fails :wrong_refund
  expect after([blade, dismantle("ann/b", [refund(1, "ann/r", 1, "ore")])]) fails :wrong_refund
  expect after([blade, dismantle("ann/b", [refund(0, "ann/r", 1, "gem")])]) fails :wrong_refund
  expect after([dismantle("ann/a", [])]) fails :wrong_refund
}

test "a refining is refused if the stack is too small, or what's made doesn't fit" {
  expect after([refine("ann/a", 11, "ann/b", 1, "ingot")]) fails :too_few_units
  expect after([refine("ann/a", 9, "ann/a", 1, "ingot")]) fails :cannot_stack
  expect after([refine("ann/a", 9, "ann/a", Int.max_value(), "ore")]) fails :cannot_stack
  expect after([
    craft("ann/b", "blade", [("ann/a", 6)]),
    refine("ann/a", 1, "ann/b", 1, "blade"),
  ]) fails :cannot_stack
}

test "the list of copies has to match the history" {
  var ledger = Ledger(copied_ore(6))
  action =
    each(gain("ann/a", 5, "ore"), gain("ann/a", 6, "gem"), receive("ann/a", 6, "ore", "us", 1))
  expect ledger.apply("eu", action) fails :not_the_copies
}
