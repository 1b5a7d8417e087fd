// Lays an account out for people to read. Players choose their own names, so all outside text goes
// through `format_table`, which makes control characters harmless.
import unicode
import ./account { Account }
import ./holders
import ./lines { Ending }

pub fn text(account: Account) -> Text {
  totals(account) + copies_by_event(account) + warnings(account)
}

pub fn by_holder(account: Account) -> Text {
  totals(account)
    + section(
      "By holder",
      ["server", "holder", "removed", "consumed", "outstanding", "status"],
      holders.rows(account).map(sums => holder_row(sums, account)),
    )
    + warnings(account)
    + verdict(account)
}

fn verdict(account: Account) -> Str {
  claim (result == "\nThe recall is finished.\n")
    == (account.outstanding.is_empty() and account.unexplained.is_empty())

  if account.is_finished() {
    "\nThe recall is finished.\n"
  } else {
    "\nThe recall isn't finished.\n"
  }
}

fn totals(account: Account) -> Text {
  rows: List<List<Text>> = [
    ["Duplicated", "{account.duplicated}"],
    ["Removed", "{account.removed_copies()}"],
    ["Consumed", "{account.consumed_copies()}"],
    ["Outstanding", "{account.outstanding_copies()}"],
  ]
  unicode.format_table(rows, [:left, :right])
}

fn copies_by_event(account: Account) -> Text {
  outstanding = account.outstanding.map(line => row([
    "{line.copies}",
    "{line.units}",
    line.item.shown(),
    line.server,
    line.holder?.shown() else "?",
    line.reason,
  ]))

  section(
    "Removed",
    ["copies", "units", "from", "server", "holder", "event", "returned"],
    account.removed.map(ending_row),
  )
    + section(
      "Consumed",
      ["copies", "units", "in", "server", "holder", "event"],
      account.consumed.map(ending_row),
    )
    + section("Outstanding", ["copies", "units", "in", "server", "holder", "why"], outstanding)
}

fn warnings(account: Account) -> Text {
  unexplained = account.unexplained.map(line => row([
    line.server,
    "{line.event}",
    line.holder.shown(),
    line.item.shown(),
  ]))
  problems = account.server_problems.map((server, problem) => row([server, problem]))

  section(
    "Removals that the list doesn't explain, so copies may remain",
    ["server", "event", "holder", "item"],
    unexplained,
  )
    + section("Servers with problems", ["server", "problem"], problems)
    + freezes(account)
}

pub fn freezes(account: Account) -> Text {
  if account.still_frozen.is_empty() { return "\nNo inventory was left frozen.\n" }
  rows = account.still_frozen.map(freeze => row([freeze.server, freeze.holder.shown(), freeze.id]))
  section(
    "May still be frozen, as the release wasn't confirmed",
    ["server", "holder", "freeze"],
    rows,
  )
}

fn ending_row(ending: Ending) -> List<Text> {
  var cells = row([
    "{ending.copies}",
    "{ending.units}",
    ending.item.shown(),
    ending.server,
    ending.holder.shown(),
    "{ending.event}",
  ])
  if not ending.returned.is_empty() {
    cells.push(ending.returned.map(units => "{units.count} {units.item.shown()}").join(", "))
  }

  cells
}

fn holder_row(sums: holders.Row, account: Account) -> List<Text> {
  row([
    sums.server,
    sums.holder?.shown() else "?",
    "{sums.removed}",
    "{sums.consumed}",
    "{sums.outstanding}",
    sums.status(account).name,
  ])
}

fn row(cells: [Str]) -> List<Text> { cells.map(cell => "{cell}") }

fn section(title: Str, headings: [Str], take rows: List<List<Text>>) -> Text {
  if rows.is_empty() { return "" }
  rows.insert(0, row(headings))
  "\n{title}\n{unicode.format_table(rows, [])}"
}
