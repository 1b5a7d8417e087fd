// The operators' list of known copies.
import error
import json { Json }
import ./history { EventId }
import ./lots { Count }
import ./names { Name }

// The copies among the units that one `gain` event created.
pub data Duplication { item: Name, copies: Count }
pub type KnownCopies = Map<EventId, Duplication>

pub spec fn duplicated(known: KnownCopies) -> Int { known.values().sum(each => each.copies) }

data Entry is Json { server: Text, event: Count, item: Text, copies: Count }

pub fn parse(text: [u8], servers: [Text]) -> KnownCopies {
  index(json.decode_strict<List<Entry>>(text), servers)
}

fn index(entries: [Entry], servers: [Text]) -> KnownCopies {
  // Every entry is kept as it was listed, and no copy is added.
  claim if succeeds {
    every entry in entries {
      result.get(EventId { server: entry.server, event: entry.event })
        == Duplication { item: names.of(entry.item), copies: entry.copies }
    }
  }

  claim if succeeds { duplicated(result) == entries.sum(entry => entry.copies) }

  var known = KnownCopies(), total = 0
  for entry in entries {
    id = EventId { server: entry.server, event: entry.event }
    if not servers.has(id.server) { fail error.other("there's no server named {id.server}") }
    if known.has(id) {
      fail error.other("event {id.event} of {id.server} is listed twice")
    }

    total =
      total.checked_add(entry.copies) else fail error.other("there are too many copies to count")
    known[id] = Duplication { item: names.of(entry.item), copies: entry.copies }
  }

  known
}
