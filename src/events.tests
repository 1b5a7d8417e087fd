// Short ways to write events in tests. A slot is written "holder/stack".
import format
import json { Json }
import ./copies { Duplication, KnownCopies }
import ./history {
  Action, Craft, Dismantle, Event, EventId, Gain, Move, Page, Receive, Refine, Refund, Send, Slot,
  Units,
}
import ./names { Name }

pub fn slot(path: Str) -> Slot {
  (holder, some(stack)) = path.cut('/') else panic("a slot has a slash")
  Slot { holder: names.of(holder), stack: names.of(stack) }
}

pub fn gain(to: Str, count: Int, item: Name) -> Action { :gain(Gain { to: slot(to), item, count }) }

pub fn move(from: Str, count: Int, to: Str) -> Action {
  :move(Move { from: slot(from), to: slot(to), count })
}

pub fn use_up(from: Str, count: Int) -> Action { :use(Units { from: slot(from), count }) }

pub fn craft(to: Str, item: Name, ingredients: [(Str, Int)]) -> Action {
  units = ingredients.map(((from, count)) => Units { from: slot(from), count })
  :craft(Craft { ingredients: units, to: slot(to), item })
}

pub fn refine(from: Str, count: Int, to: Str, made: Int, item: Name) -> Action {
  :refine(Refine { from: slot(from), count, to: slot(to), item, made })
}

pub fn send(from: Str, count: Int, server: Str) -> Action {
  :send(Send { from: slot(from), count, server })
}

pub fn receive(to: Str, count: Int, item: Name, server: Str, event: Int) -> Action {
  :receive(Receive { sent: EventId { server, event }, to: slot(to), item, count })
}

pub fn remove(from: Str, count: Int) -> Action { :remove(Units { from: slot(from), count }) }

pub fn dismantle(from: Str, refunds: [Refund]) -> Action {
  :dismantle(Dismantle { from: slot(from), refunds: copy refunds })
}

pub fn refund(ingredient: Int, to: Str, count: Int, item: Name) -> Refund {
  Refund { ingredient, to: slot(to), item, count }
}

// An entry in the list of copies.
pub data Listed is Json { server: Text, event: Int, item: Name = "ore", copies: Int }

pub fn known_copies(listed: [Listed]) -> KnownCopies {
  Map.of(
    listed,
    entry => (
      EventId { server: entry.server, event: entry.event },
      Duplication { item: entry.item, copies: entry.copies },
    ),
  )
}

// Says that the first event on the server "eu" created this many copies of ore.
pub fn copied_ore(copies: Int) -> KnownCopies {
  known_copies([Listed { server: "eu", event: 1, copies }])
}

// The page that has these events, the first of which comes just after `after`.
pub fn page(server: Str, actions: [Action], after: Int = 0) -> Page {
  events = List.filled_by(actions.size, i => Event {
    number: after + i + 1,
    action: format.Flat(actions[i]),
  })

  Page { server, head: after + actions.size, events }
}
