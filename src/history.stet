// The events in a game server's history, as PROTOCOL.md describes them.
import format
import json { Json }
import ./lots { Amount, Count }
import ./names { Name }

pub data EventId { server: Text, event: Count }
pub data Slot { holder: Name, stack: Name }
pub data Units { from: Slot, count: Count }

pub type Action =
  | gain(Gain)
  | move(Move)
  | use(Units)
  | craft(Craft)
  | refine(Refine)
  | send(Send)
  | receive(Receive)
  | remove(Units)
  | dismantle(Dismantle)

pub data Gain { to: Slot, item: Name, count: Count }
pub data Move { from: Slot, to: Slot, count: Count }
pub data Craft { ingredients: List<Units>, to: Slot, item: Name }
pub data Refine { from: Slot, count: Count, to: Slot, item: Name, made: Count }
pub data Send { from: Slot, count: Count, server: Text }
pub data Receive { sent: EventId, to: Slot, item: Name, count: Count }
pub data Dismantle { from: Slot, refunds: List<Refund> }
pub data Refund { ingredient: Amount, to: Slot, item: Name, count: Count }

pub Action is Json { tag = :member("type") }

pub data Event is Json { number: Count, action: format.Flat<Action> }

// The next part of a history. `head` is the number of the server's latest event.
pub data Page is Json { server: Text, head: Amount, events: List<Event> }

// Why an event can't have happened.
pub table Contradiction | message: Str {
  too_few_units         | "it takes more units than the stack holds"
  cannot_stack          | "it adds units to a stack that can't hold them"
  not_the_copies        | "it doesn't create the copies that the list says it does"
  not_sent              | "it receives something that wasn't sent, or has already arrived"
  wrong_refund          | "it returns something that wasn't an ingredient"
  not_yet_sent          | "it waits for a transfer that can't have come before it"
}

test "an event is one flat object" {
  event =
    json.decode<Event>(`{"number":3,"type":"use","from":{"holder":"ann","stack":"a"},"count":2}`)
  expect event.number == 3
  expect event.action.value == :use(Units { from: Slot { holder: "ann", stack: "a" }, count: 2 })
}

test "a refining takes and makes at least one unit" {
  (count, made) = (each(0, 2), each(0, 1))
  slot = `{"holder":"ann","stack":"a"}`
  fields = `"number":3,"type":"refine","item":"ingot","from":` + slot + `,"to":` + slot
  event = json.try_decode<Event>("\{{fields},\"count\":{count},\"made\":{made}\}")
  expect (event is not none) == (count > 0 and made > 0)
}
