// An account's copies, added up for each holder.
import ./account { Account }
import ./lots { Amount }

// `holder` is none in the row for a server's listed copies that were never reached.
pub data Row {
  server: Text,
  holder: Text?,
  removed: Amount = 0,
  consumed: Amount = 0,
  outstanding: Amount = 0,
  // Whether any traced unit is outstanding, even one that stands for no copies.
  is_pending: Bool = false,
}

// The rows by their server and holder.
type Rows = Map<(Text, Text?), Row>

fn Row.copies(self) -> Int { @removed + @consumed + @outstanding }

// Returns a row for each holder who has any copies or is pending, those with the most copies first.
pub fn rows(account: Account) -> List<Row> {
  add_up(account)
    .values()
    .filter(row => row.copies() > 0 or row.is_pending)
    .sorted_by(row => (-row.copies(), row.server[..], row.holder is none, row.holder else ""))
}

fn add_up(account: Account) -> Rows {
  var found = Rows()
  for line in account.removed {
    row_for(edit found, line.server, line.holder).removed += line.copies
  }

  for line in account.consumed {
    row_for(edit found, line.server, line.holder).consumed += line.copies
  }

  for line in account.outstanding {
    edit row = row_for(edit found, line.server, line.holder)
    row.outstanding += line.copies
    row.is_pending = true
  }

  found
}

fn row_for(edit found: Rows, server: Text, holder: Text?) -> edit Row {
  found.get_or_insert((server, holder), Row { server, holder })
}
