// An account's copies, added up for each holder.
import ./account { Account }
import ./lines { Ending, Outstanding }
import ./lots { Amount }
import ./names { Name }

// `holder` is none in the row for a server's listed copies that were never reached.
pub data Row {
  server: Text,
  holder: Name?,
  removed: Amount = 0,
  consumed: Amount = 0,
  outstanding: Amount = 0,
  // Whether any traced unit is outstanding, even one that stands for no copies.
  is_pending: Bool = false,
}

// The rows by their server and holder.
type Rows = Map<(Text, Name?), Row>

fn Row.copies(self) -> Int { @removed + @consumed + @outstanding }

pub type Status = pending | unsure | clear

// Units that came by way of a missing history count as honest, so then anyone may have some of
// those that are outstanding.
pub fn Row.status(self, account: Account) -> Status {
  claim (result is :pending) == @is_pending
  claim (result is :clear)
    == (not @is_pending and (account.outstanding.is_empty() or not account.lacks_a_history))

  if @is_pending { return :pending }
  if account.lacks_a_history and not account.outstanding.is_empty() { :unsure } else { :clear }
}

spec fn adds_up(
  rows: [Row],
  removed: [Ending],
  consumed: [Ending],
  outstanding: [Outstanding],
) -> Bool {
  rows.sum(row => row.removed) == removed.sum(line => line.copies)
    and rows.sum(row => row.consumed) == consumed.sum(line => line.copies)
    and rows.sum(row => row.outstanding) == outstanding.sum(line => line.copies)
}

spec fn ended_at(lines: [Ending], server: Text, holder: Name?) -> Int {
  lines.sum(line => if line.server == server and holder == line.holder { line.copies } else { 0 })
}

spec fn left_at(lines: [Outstanding], server: Text, holder: Name?) -> Int {
  lines.sum(line => if line.server == server and holder == line.holder { line.copies } else { 0 })
}

// Whether the row counts just its own holder's lines, and is pending just if one is outstanding.
spec fn Row.counts(
  self,
  removed: [Ending],
  consumed: [Ending],
  outstanding: [Outstanding],
) -> Bool {
  @removed == ended_at(removed, @server, @holder)
    and @consumed == ended_at(consumed, @server, @holder)
    and @outstanding == left_at(outstanding, @server, @holder)
    and @is_pending == any line in outstanding { line.server == @server and line.holder == @holder }
}

// Whether each holder's row counts these lines, where a missing row is as good as an empty one.
spec fn all_count(
  found: Rows,
  removed: [Ending],
  consumed: [Ending],
  outstanding: [Outstanding],
) -> Bool {
  every server: Text, holder: Name? {
    row = found.get((server, holder)) else Row { server, holder }
    row.server == server and row.holder == holder and row.counts(removed, consumed, outstanding)
  }
}

// Returns a row for each holder who has any copies or is pending, those with the most copies first.
pub fn rows(account: Account) -> List<Row> {
  claim adds_up(result, account.removed, account.consumed, account.outstanding)
  claim every row in result {
    row.counts(account.removed, account.consumed, account.outstanding)
  }

  // Nobody is left out while they have a traced unit.
  claim every line in account.outstanding {
    any row in result {
      row.server == line.server and row.holder == line.holder and row.is_pending
    }
  }

  claim every i in 1..result.size { result[i - 1].copies() >= result[i].copies() }

  found = add_up(account)
  prove every key, row in found {
    found.get((key.0, key.1)) == row
      and row.counts(account.removed, account.consumed, account.outstanding)
  }

  prove every line in account.outstanding {
    found.get((line.server, line.holder)) is some(row)
      and row.is_pending
      and row.server == line.server
      and row.holder == line.holder
      and found.values().has(row)
  }

  in_order(worth_showing(found.values()))
}

spec fn have_same_sums(a: [Row], b: [Row]) -> Bool {
  a.sum(row => row.removed) == b.sum(row => row.removed)
    and a.sum(row => row.consumed) == b.sum(row => row.consumed)
    and a.sum(row => row.outstanding) == b.sum(row => row.outstanding)
}

fn worth_showing(all: [Row]) -> List<Row> {
  claim have_same_sums(result, all)
  claim every row in result { all.has(row) }
  claim every row in all {
    if row.is_pending { result.has(row) }
  }

  all.filter(row => row.copies() > 0 or row.is_pending)
}

fn in_order(shown: [Row]) -> List<Row> {
  claim have_same_sums(result, shown) and is_permutation(result, shown)
  claim every i in 1..result.size { result[i - 1].copies() >= result[i].copies() }

  shown.sorted_by(row => (-row.copies(), row.server[..], row.holder is none, row.holder else ""))
}

fn add_up(account: Account) -> Rows {
  claim adds_up(result.values(), account.removed, account.consumed, account.outstanding)
  claim all_count(result, account.removed, account.consumed, account.outstanding)

  var found = Rows()
  for at, line in account.removed {
    invariant adds_up(found.values(), account.removed[..at], [], [])
    invariant all_count(found, account.removed[..at], [], [])

    row_for(edit found, line.server, line.holder).removed += line.copies
  }

  for at, line in account.consumed {
    invariant adds_up(found.values(), account.removed, account.consumed[..at], [])
    invariant all_count(found, account.removed, account.consumed[..at], [])

    row_for(edit found, line.server, line.holder).consumed += line.copies
  }

  for at, line in account.outstanding {
    invariant adds_up(found.values(), account.removed, account.consumed, account.outstanding[..at])
    invariant all_count(found, account.removed, account.consumed, account.outstanding[..at])

    edit row = row_for(edit found, line.server, line.holder)
    row.outstanding += line.copies
    row.is_pending = true
  }

  found
}

fn row_for(edit found: Rows, server: Text, holder: Name?) -> edit Row {
  found.get_or_insert((server, holder), Row { server, holder })
}
