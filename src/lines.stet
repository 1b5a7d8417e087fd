// The lines of the account.
import json { Json }
import ./lots { Amount, Count }
import ./names { Name }

// Traced units that left the game in one event. If `item` is equipment, the copies were crafted
// into it, and it counts as one unit.
pub data Ending is Json {
  server: Text,
  event: Count,
  holder: Name,
  item: Name,
  copies: Amount,
  units: Count,
  returned: List<Returned> = [],
}

pub data Returned { item: Name, count: Count }

// Traced units that are still in the game, and where they were last seen.
pub data Outstanding {
  server: Text,
  holder: Name?,
  item: Name,
  copies: Amount,
  units: Count,
  reason: Text,
}

// A removal that took a unit which the list of copies counts as honest. It was probably made for
// copies that aren't listed, so the totals may count it in place of copies that are still there.
pub data Unexplained is Json { server: Text, event: Count, holder: Name, item: Name }
