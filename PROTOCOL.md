# What a game server has to offer
Requests and responses are JSON over HTTP. Unknown fields are ignored.

## The history
A server's history lists every change to its inventories, from the time when they were empty. Events are numbered from 1 with no gaps, and never change once they can be read.

A **slot**, such as `{"holder": "ann", "stack": "s1"}`, names one stack of one holder. A holder is anything with an inventory, such as a player, a guild bank or an auction house. A stack holds one kind of item, begins when something is put in its slot, and ends when it's empty. Every count is at least 1.

Each event has a `number`, a `type` and that type's fields:

| `type` | Fields | What happened |
|-|-|-|
| `gain` | `to` (a slot), `item`, `count` | New units appeared: loot, an opening balance, or the bug's copies. |
| `move` | `from`, `to`, `count` | Units were traded, split off or stacked, within this server. |
| `use` | `from`, `count` | Units were used up, destroyed or sold to the game. |
| `craft` | `ingredients` (a list of `from`, `count`), `to`, `item` | One piece of equipment was made. Equipment never stacks. |
| `send` | `from`, `count`, `server` | Units left for another server. |
| `receive` | `sent` (`server`, `event`), `to`, `item`, `count` | All the units of that `send` arrived. |
| `remove` | `from`, `count` | A recall removed units. |
| `dismantle` | `from`, `refunds` (a list of `ingredient`, `to`, `item`, `count`) | A recall destroyed a piece of equipment, and gave back these units. `ingredient` is a position in its craft's list, from 0. |

### `GET /history?after=N`
Responds with `{"server": "eu", "head": 120, "events": […]}`. `head` is the number of the latest event, or 0. `events` begins at N + 1, and may stop short of `head`, but has at least one event if there is one. A response may be up to 16 MiB.
