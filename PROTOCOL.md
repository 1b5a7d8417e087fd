# What a game server has to offer
Requests and responses are JSON over HTTP, and each request has the operators' token in `Authorization: Bearer`. Unknown fields are ignored.

## The history
A server's history lists every change to its inventories, from the time when they were empty. Events are numbered from 1 with no gaps, and never change once they can be read.

A **slot**, such as `{"holder": "ann", "stack": "s1"}`, names one stack of one holder. A holder is anything with an inventory, such as a player, a guild bank or an auction house. A stack holds one kind of item, begins when something is put in its slot, and ends when it's empty. Every count is at least 1.

The name of a holder, a stack or an item is any JSON string, even one with half of a surrogate pair, such as `"ann\ud83d"`. Two names are the same just if they have the same UTF-16 code units.

Each event has a `number`, a `type` and that type's fields:

| `type` | Fields | What happened |
|-|-|-|
| `gain` | `to` (a slot), `item`, `count` | New units appeared: loot, an opening balance, or the bug's copies. |
| `move` | `from`, `to`, `count` | Units were traded, split off or stacked, within this server. |
| `use` | `from`, `count` | Units were used up, destroyed or sold to the game. |
| `craft` | `ingredients` (a list of `from`, `count`), `to`, `item` | One piece of equipment was made. Equipment never stacks. |
| `refine` | `from`, `count`, `to`, `item`, `made` | `count` units were taken from one stack, and then `made` units of `item` were put in `to`, which may be the slot just emptied. They stack like any others. Anything else that the recipe needs, such as fuel, is logged as a `use`. |
| `send` | `from`, `count`, `server` | Units left for another server. |
| `receive` | `sent` (`server`, `event`), `to`, `item`, `count` | All the units of that `send` arrived. |
| `remove` | `from`, `count` | A recall removed units. |
| `dismantle` | `from`, `refunds` (a list of `ingredient`, `to`, `item`, `count`) | A recall destroyed a piece of equipment, and gave back these units. `ingredient` is a position in its craft's list, from 0. |

A `refine` is impossible if the stack is too small, or `to` can't hold what's made.

A transfer is followed to wherever it arrives, even if that isn't the `server` that its `send` named.

### `GET /history?after=N`
Responds with `{"server": "eu", "head": 120, "events": […]}`. `head` is the number of the latest event, or 0. `events` begins at N + 1, and may stop short of `head`, but has at least one event if there is one. A response may be up to 16 MiB.

A history may lag behind the game. `head` and `events` then go by what it can show so far, and `head` never goes down. It has to show the events in the list of copies before the command is run. While a holder is frozen, it has 2 seconds to reach that freeze's `last_event`, or they're released with nothing taken.

## Freezes
The command makes up a new id for each freeze. Any of these requests may be sent twice, or arrive late, so a server has to remember the ids that it has seen.

### `PUT /freezes/ID`
With `{"holder": "ann", "seconds": 10}`, this stops anything from entering or leaving the holder's inventory. The freeze ends by itself after that many seconds.

Responds with `{"last_event": 118, "stacks": [{"stack": "s1", "item": "ore", "count": 5}]}`, where `last_event` is the number of the latest event that changed this inventory, or any later one. A repeat gets the same answer, and doesn't extend the freeze. Responds with 409 if the holder is under another freeze, or if this id's has ended.

### `PUT /freezes/ID/removal`
With `{"steps": […]}`, where each step is a `remove` or `dismantle` event without its number, this carries out all of the steps in order, or none, and adds them to the history. A refund goes to a new stack, even if the inventory is full, and a later step may dismantle it.

Responds with 204. Each freeze has at most one removal, so a repeat gets 204 and does nothing. Otherwise it responds with 409 if the freeze has ended, or a step isn't possible.

### `DELETE /freezes/ID`
Ends the freeze, and responds with 204. It does so even for an id that it hasn't seen, so that a freeze that arrives after its release is refused.
